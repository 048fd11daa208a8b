// The review of a take, as it would have sounded from where the listener is now.
import ./carillon
import ./clash_table { ClashTable }
import ./drum { ReplayButton }
import ./rules/bells { note_name }
import ./rules/clashes { mud, mud_score }
import ./rules/review { MuddyMoment }
import ./rules/takes { Take }
import ./sharing { ShareButton, UncopiedLink }
import ./timeline { Timeline }
import ./words

pub view Reviewer() {
  <section class="panel" id="review" aria-labelledby="review-title">
    <header>
      <h2 id="review-title">"Review"</h2>
      if carillon.reviewed is some(shown) { <TakePicker shown={shown}/> }
    </header>
    <UncopiedLink/>
    if carillon.reviewed is some(shown) {
      <TakeReview key={shown.number} shown={shown}/>
    } else {
      <p class="hint">
        "Play a few notes, and their muddiest moments will be marked here, with the bells that were to blame."
      </p>
    }
  </section>
}

view TakePicker(shown: Take) {
  live strikes = shown.strikes(carillon.tower)
  live is_under_way = carillon.takes.is_under_way(shown.number, carillon.now)

  <div class="tools">
    <select aria-label="Take" value={shown.number} on.change={carillon.review_take(value)}>
      for listed in carillon.takes.all {
        <option value="{listed.number}">"Take {listed.number}: {listed.title}"</option>
      }
    </select>
    <ReplayButton label="Hear this take" piece={:whole_take(shown.number)} strikes={@strikes}/>
    <ShareButton strikes={@strikes}/>
    <button class="small" disabled={not @is_under_way} on.click={drum.stop()}>
      "End this take"
    </button>
  </div>
}

view TakeReview(shown: Take) {
  var wanted_rank = 0

  // What's been struck since the take ended is no part of it.
  live tower = carillon.tower.after(shown.first + shown.size)
  live strikes = shown.strikes(@tower)
  live found = review.review(@tower, carillon.listener, @strikes)

  // The moment that was chosen may be gone once the listener has moved.
  live rank = if @wanted_rank < @found.moments.size { @wanted_rank } else { 0 }
  live chosen = @found.moments.get(@rank)
  live blamed = @chosen.map(moment => review.strikes_to_blame(moment.clashes)) else []

  <p class="hint summary">
    "{@strikes.size.with_noun("strike", "strikes")} in {words.seconds(shown.to - shown.from)}, as heard from where you're standing now."
  </p>
  <Timeline
    shown={shown}
    tower={@tower}
    found={@found}
    chosen={@rank}
    blamed={@blamed}
    on.choose={@wanted_rank = value}
  />
  if @found.moments.is_empty() {
    <p class="verdict">"Not one clash can be heard from here."</p>
  }
  <div class="moments">
    for i, moment in @found.moments key i {
      <MomentCard
        shown={shown}
        moment={moment}
        rank={i}
        is_chosen={i == @rank}
        on.choose={@wanted_rank = i}
      />
    }
  </div>
  if @chosen is some(moment) {
    <header class="detail">
      <h3>"What clashed at {words.seconds(moment.at - shown.from)}"</h3>
      <ReplayButton
        label="Hear this moment"
        piece={:moment(shown.number, moment.at)}
        strikes={review.lead_up(@tower, moment)}
      />
    </header>
    <ClashTable key={moment.at} listed={moment.clashes} shown={shown}/>
  }
}

view MomentCard(shown: Take, moment: MuddyMoment, rank: Int, is_chosen: Bool, on.choose) {
  live total = mud(moment.clashes)

  <button class="plain moment" aria-pressed={is_chosen} on.click={on.choose()}>
    <span class="heading">
      <span class="rank">"{rank + 1}"</span>
      <strong>"At {words.seconds(moment.at - shown.from)}"</strong>
      <span class="hint">"mud {mud_score(@total)}"</span>
    </span>
    for culprit in review.culprits(moment.clashes) key culprit.bell {
      percent = (100 * culprit.mud).ceil_div(@total)
      <span class="culprit">
        <strong>{note_name(culprit.bell)}</strong>
        <span class="share"><span style.width="{percent}%"></span></span>
        <span class="hint">"in {percent}% of it"</span>
      </span>
    }
  </button>
}
