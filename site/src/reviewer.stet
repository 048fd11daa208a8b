// The review of a take, as it would have sounded from where the listener is now.
import ./carillon
import ./drum { PlayButton }
import ./mud_report { MudReport }
import ./rules/outline { Span }
import ./rules/review
import ./rules/takes { Take }
import ./sharing { ShareButton, UncopiedLink }
import ./words
import ./workshop { ReworkButton }

pub view Reviewer() {
  <section class="panel" id="review" aria-labelledby="review-title">
    <header>
      <h2 id="review-title">"Review"</h2>
      if carillon.reviewed is some(shown) { <TakePicker shown={shown}/> }
    </header>
    <UncopiedLink subject={:a_take}/>
    if carillon.reviewed is some(shown) {
      <TakeReview key={shown.number} shown={shown}/>
    } else {
      <p class="hint">
        "Play a few notes, and their muddiest moments will be marked here, with the bells that were to blame."
      </p>
    }
  </section>
}

view TakePicker(shown: Take) {
  live strikes = shown.strikes(carillon.tower)
  live is_under_way = carillon.takes.is_under_way(shown.number, carillon.now)

  <div class="tools">
    <select aria-label="Take" value={shown.number} on.change={carillon.review_take(value)}>
      for listed in carillon.takes.all {
        <option value="{listed.number}">"Take {listed.number}: {listed.title}"</option>
      }
    </select>
    <PlayButton
      class="small"
      label="Hear this take"
      piece={:whole_take(shown.number)}
      performance={:replay(@strikes)}
    />
    <ShareButton subject={:a_take} strikes={@strikes}/>
    <ReworkButton/>
    <button class="small" disabled={not @is_under_way} on.click={drum.stop()}>
      "End this take"
    </button>
  </div>
}

view TakeReview(shown: Take) {
  // What's been struck since the take ended is no part of it.
  live tower = carillon.tower.after(shown.first + shown.size)
  live strikes = shown.strikes(@tower)
  live found = review.review(@tower, carillon.listener, @strikes)
  live span = Span.of(shown.from, shown.to)
  live readings = @span.outline(@tower, carillon.listener, @found.readings)

  <p class="hint summary">
    "{@strikes.size.with_noun("strike", "strikes")} in {words.seconds(shown.to - shown.from)}, as heard from where you're standing now."
  </p>
  <MudReport
    label="The take's strikes, and its mud over time"
    span={@span}
    strikes={@strikes}
    readings={@readings}
    moments={@found.moments}
  >
    view above_table(moment, _) {
      <header class="detail">
        <h3>"What clashed at {words.seconds(moment.at - shown.from)}"</h3>
        <PlayButton
          class="small"
          label="Hear this moment"
          piece={:moment(shown.number, moment.at)}
          performance={:replay(review.lead_up(@tower, moment))}
        />
      </header>
    }
  </MudReport>
}
