// A card for each muddy moment, with the bells to blame.
import ./rules/bells { note_name }
import ./rules/clashes { mud, mud_figure }
import ./rules/review { MuddyMoment }
import ./rules/tower { Time }
import ./words

// Times are counted from `from`, and `chosen` is a moment's rank.
pub view Moments(listed: List<MuddyMoment>, from: Time, chosen: Int, on.choose: Int) {
  <div class="moments">
    for i, moment in listed key i {
      <MomentCard
        from={from}
        moment={moment}
        rank={i}
        is_chosen={i == chosen}
        on.choose={on.choose(i)}
      />
    }
  </div>
}

view MomentCard(from: Time, moment: MuddyMoment, rank: Int, is_chosen: Bool, on.choose) {
  live total = mud(moment.clashes)

  <button class="plain moment" aria-pressed={is_chosen} on.click={on.choose()}>
    <span class="heading">
      <span class="rank">"{rank + 1}"</span>
      <strong>"At {words.seconds(moment.at - from)}"</strong>
      <span class="hint">"mud {mud_figure(@total)}"</span>
    </span>
    for culprit in review.culprits(moment.clashes) key culprit.bell {
      percent = (100 * culprit.mud).ceil_div(@total)
      <span class="culprit">
        <strong>{note_name(culprit.bell)}</strong>
        <span class="share"><span style.width="{percent}%"></span></span>
        <span class="hint">"in {percent}% of it"</span>
      </span>
    }
  </button>
}
