// A draft is a copy of a take that can be changed strike by strike, and can always be played.
import ./bells { Bell }
import ./score { Refusal, Score, are_in_order, explains, gap_before, is_playable }
import ./tower { Force, Strike }

// A gap is widened or narrowed by this many milliseconds.
pub const gap_step = 100

pub type Change = touch(Force) | bell(Bell) | widen | narrow | remove

// `first` is the draft as it was first copied. Each strike that's left in `score` is known by its
// origin, which is its position in `first`.
pub type Draft {
  pub readonly number: Int,
  pub readonly title: Text,
  pub readonly first: Score,
  pub readonly score: Score,
  pub readonly origins: List<Size>,
}
  claim @origins.size == @score.strikes().size
  claim every origin in @origins { origin < @first.strikes().size }
  claim every i in 1..@origins.size { @origins[i - 1] < @origins[i] }

// Makes a draft to go with those that have these numbers.
pub fn Draft.new(title: Str, score: Score, numbers: [Int]) -> Draft {
  claim result.title == title and result.first == score and result.score == score
  claim every number in numbers { result.number > number }
  claim if numbers.is_empty() { result.number == 1 } else { numbers.has(result.number - 1) }

  origins = List<Size>.filled_by(score.strikes().size, i => i)
  Draft { number: (numbers.max() else 0) + 1, title, first: score, score, origins }
}

// Puts a saved draft together again. Gives none if the origins don't fit its two scores.
pub fn Draft.restore(
  number: Int,
  title: Str,
  first: Score,
  score: Score,
  origins: [Size],
) -> Draft? {
  if origins.size != score.strikes().size { return none }
  if origins.any(origin => origin >= first.strikes().size) { return none }
  for i in 1..origins.size {
    if origins[i - 1] >= origins[i] { return none }
  }

  Draft { number, title, first, score, origins }
}

pub fn Draft.name(self) -> Text { "Draft {@number}: {@title}" }

// The strikes that have another touch or bell than they were copied with.
pub fn Draft.altered(self) -> List<Strike> {
  var found = List<Strike>()
  for i, strike in @score.strikes() {
    was = @first.strikes()[@origins[i]]
    if strike.bell != was.bell or strike.force != was.force { found.push(strike) }
  }

  found
}

// Where the strike that has this origin is now. If it's gone, that's the next, or else the last.
pub fn Draft.index_near(self, origin: Size) -> Size {
  claim result < @origins.size
  claim if @origins.has(origin) { @origins[result] == origin }

  @origins.find_where(other => other >= origin) else @origins.size - 1
}

pub fn Draft.change(edit self, index: Size, change: Change) fails Refusal {
  require index < @origins.size
  spec was = old self
  spec wanted = changed(was.score.strikes(), index, change)
  claim succeeds == is_playable(wanted)
  claim if fails refusal { explains(refusal, wanted) and identical(self, was) }
  claim if succeeds {
    @score.strikes() == wanted.map(strike => Strike { ..strike, at: strike.at - wanted[0].at })
  }

  // An offer to soften a strike can always be taken.
  claim if change is :touch(_) { succeeds }

  claim @number == was.number and @title == was.title and @first == was.first
  claim if succeeds and change == :remove {
    @origins == was.origins[..index] + was.origins[index + 1..]
  } else {
    @origins == was.origins
  }

  @score = Score.of(changed(@score.strikes(), index, change))
  if change == :remove { _ = @origins.remove(index) }
}

// The strikes that a change asks for, whether or not they can be played.
pub fn changed(strikes: [Strike], index: Size, change: Change) -> List<Strike> {
  proved require index < strikes.size and are_in_order(strikes)
  spec before = strikes[..index]
  spec picked = strikes[index]
  spec after = strikes[index + 1..]
  spec gap = if index == 0 { 0 } else { picked.at - strikes[index - 1].at }
  claim are_in_order(result)
  claim match change {
    :touch(force) => result == before + [Strike { ..picked, force }] + after
    :bell(bell) => result == before + [Strike { ..picked, bell }] + after
    :widen => is_moved(result, strikes, index, if index == 0 { 0 } else { 100 })
    :narrow => is_moved(result, strikes, index, if gap < 100 { -gap } else { -100 })
    :remove => result == before + after
  }

  var wanted: List<Strike> = strikes
  match change {
    :touch(force) => wanted[index].force = force
    :bell(bell) => wanted[index].bell = bell
    :widen => if index > 0 { move_from(edit wanted, index, gap_step) }
    :narrow => move_from(edit wanted, index, -min(gap_step, gap_before(strikes, index)))
    :remove => _ = wanted.remove(index)
  }

  wanted
}

// The strikes from `index` on are later by `delay`, and nothing else differs.
spec fn is_moved(now: [Strike], was: [Strike], index: Int, delay: Int) -> Bool {
  now.size == was.size and every i in 0..was.size {
    now[i].bell == was[i].bell
      and now[i].force == was[i].force
      and now[i].at == was[i].at + if i < index { 0 } else { delay }
  }
}

fn move_from(edit strikes: List<Strike>, index: Size, delay: Int) {
  claim is_moved(strikes, old strikes, index, delay)

  for i in index..strikes.size { strikes[i].at += delay }
}
