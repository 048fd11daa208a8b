// The forecast for the open draft, from where the listener is now.
import worker
import ./carillon
import ./drafts
import ./editor { Editor }
import ./mud_report { MudReport }
import ./rules/advice { Offer }
import ./rules/draft { Draft }
import ./rules/forecast { Forecast }
import ./rules/takes { Takes }
import ./rules/tower { Time }
import ./words

// This stays on show until the next is ready.
var latest: Forecast? = none

live is_stale = drafts.open is some(kept)
  and not (@latest is some(found)
    and found.draft == kept.draft
    and found.place == carillon.listener)

// A long draft's forecast takes long enough to hold up the batons and the drum, so a worker makes
// it. One that's under way is finished, so that they keep coming during a walk.
task keep_up {
  loop {
    await until @is_stale
    draft = drafts.open?.draft else continue
    place = carillon.listener
    made = await worker.run(() => Forecast.of(draft, place))
    @latest = made else Forecast.of(draft, place)
  }
}

pub view Forecaster() {
  // Nothing in here, which has every control that changes a draft, can touch the instrument.
  claim never uses carillon.strike
  claim never uses Takes.cut
  claim never uses carillon.set_touch
  claim never uses carillon.walk_to
  claim never uses carillon.review_take

  if @latest is some(found) {
    <ForecastView found={found}/>
  } else {
    <p class="hint waiting">"Working out the forecast…"</p>
  }
}

view ForecastView(found: Forecast) {
  strikes = found.draft.score.strikes()

  <section class="forecast" aria-labelledby="forecast" aria-busy={@is_stale}>
    <header>
      <h3 id="forecast">"Forecast"</h3>
      <strong class="worst" role="status">
        "Worst mud {found.first.worst} → {found.now.worst}"
      </strong>
    </header>
    <p class="hint premise">
      "{strikes.size.with_noun("strike", "strikes")} in {words.seconds(found.draft.score.end())}, as this draft would sound from where you're standing now, in a silent tower."
    </p>
    <MudReport
      label="The draft's strikes, and the mud that they would make"
      span={found.span}
      strikes={strikes}
      readings={found.now.outline}
      moments={found.now.moments}
      is_forecast={true}
      first_readings={found.first.outline}
      altered={found.draft.altered()}
      picked={strikes[found.draft.index_near(drafts.picked)]}
      on.pick={drafts.pick(found.draft.origins[value])}
    >
      <ul class="key hint" aria-label="What the timeline's marks mean">
        <li><span class="first"></span>"mud as first copied"</li>
        <li><span class="now"></span>"mud as it is now"</li>
        <li><span class="ring"></span>"another touch or bell"</li>
        <li><span class="box"></span>"picked"</li>
      </ul>
      if drafts.open is some(kept) { <Editor draft={kept.draft}/> }
      view above_table(moment, rank) {
        <Advice draft={found.draft} at={moment.at} offers={found.advice[rank]}/>
        <header class="detail">
          <h4>"What would clash at {words.seconds(moment.at)}"</h4>
          <p class="hint tally">{moment.clashes.size.with_noun("clash", "clashes")}</p>
        </header>
      }
    </MudReport>
  </section>
}

view Advice(draft: Draft, at: Time, offers: List<Offer>) {
  // Until the next forecast comes, an offer may be for a strike that has since moved or gone.
  live is_current = drafts.open?.draft == draft

  <div class="advice" role="group" aria-labelledby="advice" tabindex="-1">
    <h4 id="advice">"What would help at {words.seconds(at)}"</h4>
    if offers.is_empty() {
      <p class="hint">"Making any one strike Soft wouldn't lower the mud at this moment."</p>
    }
    <div class="offers">
      for rank, offer in offers key rank {
        <button
          class="offer"
          aria-disabled={not @is_current}
          on.click={if @is_current { drafts.change_strike(offer.index, :touch(:soft)) }}
        >
          <span>"Soften {words.strike(draft.score.strikes()[offer.index], 0)}"</span>
          <span class="hint">"would leave mud {offer.left}"</span>
        </button>
      }
    </div>
  </div>
}
