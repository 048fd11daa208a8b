// The review of a take, as it would have sounded from where the listener is now.
import ./carillon
import ./clash_table { ClashTable }
import ./drum { ReplayButton }
import ./moments { Moments }
import ./rules/outline { Span }
import ./rules/review
import ./rules/takes { Take }
import ./sharing { ShareButton, UncopiedLink }
import ./timeline { Timeline }
import ./words
import ./workshop { ReworkButton }

pub view Reviewer() {
  <section class="panel" id="review" aria-labelledby="review-title">
    <header>
      <h2 id="review-title">"Review"</h2>
      if carillon.reviewed is some(shown) { <TakePicker shown={shown}/> }
    </header>
    <UncopiedLink subject={:a_take}/>
    if carillon.reviewed is some(shown) {
      <TakeReview key={shown.number} shown={shown}/>
    } else {
      <p class="hint">
        "Play a few notes, and their muddiest moments will be marked here, with the bells that were to blame."
      </p>
    }
  </section>
}

view TakePicker(shown: Take) {
  live strikes = shown.strikes(carillon.tower)
  live is_under_way = carillon.takes.is_under_way(shown.number, carillon.now)

  <div class="tools">
    <select aria-label="Take" value={shown.number} on.change={carillon.review_take(value)}>
      for listed in carillon.takes.all {
        <option value="{listed.number}">"Take {listed.number}: {listed.title}"</option>
      }
    </select>
    <ReplayButton label="Hear this take" piece={:whole_take(shown.number)} strikes={@strikes}/>
    <ShareButton subject={:a_take} strikes={@strikes}/>
    <ReworkButton/>
    <button class="small" disabled={not @is_under_way} on.click={drum.stop()}>
      "End this take"
    </button>
  </div>
}

view TakeReview(shown: Take) {
  var wanted_rank = 0

  // What's been struck since the take ended is no part of it.
  live tower = carillon.tower.after(shown.first + shown.size)
  live strikes = shown.strikes(@tower)
  live found = review.review(@tower, carillon.listener, @strikes)
  live span = Span.of(shown.from, shown.to)
  live readings = @span.outline(@tower, carillon.listener, @found.readings)

  // The moment that was chosen may be gone once the listener has moved.
  live rank = if @wanted_rank < @found.moments.size { @wanted_rank } else { 0 }
  live chosen = @found.moments.get(@rank)
  live blamed = @chosen.map(moment => review.strikes_to_blame(moment.clashes)) else []

  <p class="hint summary">
    "{@strikes.size.with_noun("strike", "strikes")} in {words.seconds(shown.to - shown.from)}, as heard from where you're standing now."
  </p>
  <Timeline
    label="The take's strikes, and its mud over time"
    span={@span}
    strikes={@strikes}
    readings={@readings}
    moments={@found.moments}
    chosen={@rank}
    blamed={@blamed}
    on.choose={@wanted_rank = value}
  />
  if @found.moments.is_empty() {
    <p class="verdict">"Not one clash can be heard from here."</p>
  }
  <Moments
    listed={@found.moments}
    from={shown.from}
    chosen={@rank}
    on.choose={@wanted_rank = value}
  />
  if @chosen is some(moment) {
    <header class="detail">
      <h3>"What clashed at {words.seconds(moment.at - shown.from)}"</h3>
      <ReplayButton
        label="Hear this moment"
        piece={:moment(shown.number, moment.at)}
        strikes={review.lead_up(@tower, moment)}
      />
    </header>
    <ClashTable key={moment.at} listed={moment.clashes} from={shown.from}/>
  }
}
