// A draft is a copy of a take that can be changed strike by strike or given another tempo, and can
// always be played.
import ./bells { Bell }
import ./score { Fault, Score, are_in_order, explains, gap_before, is_playable }
import ./takes { most_strikes }
import ./tempo { Nudge, Tempo, are_played_at, as_played, as_written, nudged, written_gap_limit }
import ./tower { Force, Strike }

// A written gap is widened or narrowed by this many milliseconds.
pub const gap_step = 100

pub type Change = touch(Force) | bell(Bell) | widen | narrow | remove

// Why a change was refused. The fault is in the strikes that the change would have left, and
// `places` says where its two strikes are in the draft as it stands.
pub data Refusal { fault: Fault, places: List<Size> }

// `first` is the draft as it was first copied. Each strike that's left in `written` is known by its
// origin, which is its position in `first`. `score` has those strikes as they're played at `tempo`.
// Only the score has to be playable, so the written times may not be at 100%.
pub type Draft {
  pub readonly number: Int,
  pub readonly title: Text,
  pub readonly first: Score,
  pub readonly written: List<Strike>,
  pub readonly tempo: Tempo,
  pub readonly score: Score,
  pub readonly origins: List<Size>,
}
  claim @origins.size == @score.strikes().size
  claim are_played_at(@score.strikes(), @written, @tempo)
  claim are_in_order(@written) and @written[0].at == 0
  // So no draft is taken for a damaged one because of a long written gap.
  claim every i in 1..@written.size { @written[i].at - @written[i - 1].at < written_gap_limit }
  claim every origin in @origins { origin < @first.strikes().size }
  claim every i in 1..@origins.size { @origins[i - 1] < @origins[i] }

// Makes a draft to go with those that have these numbers.
pub fn Draft.new(title: Str, score: Score, numbers: [Int]) -> Draft {
  claim result.title == title and result.first == score and result.score == score
  claim result.tempo == 100 and result.written == score.strikes()
  claim is_next_number(result.number, numbers)

  origins = List<Size>.filled_by(score.strikes().size, i => i)
  number = next_number(numbers)
  Draft { number, title, first: score, written: score.strikes(), tempo: as_written, score, origins }
}

// The same draft, as a new one to go with those that have these numbers.
pub fn Draft.renumbered(self, numbers: [Int]) -> Draft {
  claim result == Draft { ..self, number: result.number }
  claim is_next_number(result.number, numbers)

  Draft { ..self, number: next_number(numbers) }
}

spec fn is_next_number(next: Int, numbers: [Int]) -> Bool {
  (every number in numbers { next > number })
    and if numbers.is_empty() { next == 1 } else { numbers.has(next - 1) }
}

fn next_number(numbers: [Int]) -> Int { (numbers.max() else 0) + 1 }

// Puts a saved draft together again. Gives none if it can't be played at its tempo, or if the
// origins don't fit its two copies.
pub fn Draft.restore(
  number: Int,
  title: Str,
  first: Score,
  strikes: [Strike],
  tempo: Tempo,
  origins: [Size],
) -> Draft? {
  proved require are_in_order(strikes) and strikes.size <= most_strikes
  claim if result is some(draft) {
    draft.tempo == tempo and draft.written == counted_from_first(strikes)
  }

  if origins.size != strikes.size { return none }
  if origins.any(origin => origin >= first.strikes().size) { return none }
  for i in 1..origins.size {
    if origins[i - 1] >= origins[i] { return none }
  }

  written = counted_from_first(strikes)
  score = Score.of(as_played(written, tempo)) catch _ { return none }
  Draft { number, title, first, written, tempo, score, origins }
}

pub fn Draft.name(self) -> Text { "Draft {@number}: {@title}" }

// The strikes that have another touch or bell than they were copied with.
pub fn Draft.altered(self) -> List<Strike> {
  var found = List<Strike>()
  for i, strike in @score.strikes() {
    was = @first.strikes()[@origins[i]]
    if strike.bell != was.bell or strike.force != was.force { found.push(strike) }
  }

  found
}

// Where the strike that has this origin is now. If it's gone, that's the next, or else the last.
pub fn Draft.index_near(self, origin: Size) -> Size {
  claim result < @origins.size
  claim if @origins.has(origin) { @origins[result] == origin }

  @origins.find_where(other => other >= origin) else @origins.size - 1
}

pub fn Draft.change(edit self, index: Size, change: Change) fails Refusal {
  require index < @origins.size
  spec was = old self
  spec wanted = counted_from_first(changed(was.written, index, change))
  spec played = as_played(wanted, was.tempo)
  spec left = if change == :remove {
    was.origins[..index] + was.origins[index + 1..]
  } else {
    was.origins
  }

  claim succeeds == is_playable(played)
  claim if succeeds {
    @written == wanted and @score.strikes() == played and @origins == left
  }

  claim if fails refusal { explains(refusal.fault, played) and identical(self, was) }

  // The strikes at a refusal's places are the very ones that would be at fault.
  claim if fails refusal {
    refusal.places.map(place => @origins[place]) == refusal.fault.positions().map(i => left[i])
  }

  // An offer to soften a strike can always be taken.
  claim if change is :touch(_) { succeeds }

  claim @number == was.number and @title == was.title and @first == was.first
  claim @tempo == was.tempo

  written = counted_from_first(changed(@written, index, change))
  playing = as_played(written, @tempo)
  var origins = @origins
  if change == :remove { _ = origins.remove(index) }

  // A change of touch keeps the bells and times that could already be played.
  prove every i in 0..playing.size {
    if change is :touch(_) {
      playing[i].at == @score.strikes()[i].at and playing[i].bell == @score.strikes()[i].bell
    }
  }

  prove is_playable(@score.strikes())
  @score = Score.of(playing) catch fault {
    fail Refusal { fault, places: fault.positions().map(i => @index_near(origins[i])) }
  }

  @written = written
  @origins = origins
}

// Does nothing at the end of the tempo's range.
pub fn Draft.change_tempo(edit self, nudge: Nudge) fails Refusal {
  spec was = old self
  spec wanted = was.tempo + if nudge == :slower { -10 } else { 10 }
  claim if Tempo.of(wanted) is some(tempo) {
    played = as_played(was.written, tempo)
    succeeds == is_playable(played)
      and if fails refusal {
        explains(refusal.fault, played)
          and refusal.places == refusal.fault.positions()
          and identical(self, was)
      } else {
        @tempo == tempo
      }
  } else {
    succeeds and identical(self, was)
  }

  claim @written == was.written and @origins == was.origins
  claim @number == was.number and @title == was.title and @first == was.first

  // What's heard keeps every strike's bell and touch, in the same order.
  claim @score.strikes().map(strike => (strike.bell, strike.force))
    == was.score.strikes().map(strike => (strike.bell, strike.force))

  tempo = nudged(@tempo, nudge) else return
  @score = Score.of(as_played(@written, tempo)) catch fault {
    fail Refusal { fault, places: fault.positions() }
  }

  @tempo = tempo
}

// The way back from another tempo is never refused, and leaves the draft exactly as it was.
pub proof fn going_back_restores(draft: Draft, there: Nudge, back: Nudge) {
  claim if back != there
      and after_nudge(draft, there) is some(moved)
      and moved.tempo != draft.tempo {
    if after_nudge(moved, back) returns restored { restored == draft }
  }

  // The written times are kept, so the old tempo gives the old score again.
  prove is_playable(draft.score.strikes())
  prove if as_played(draft.written, draft.tempo) returns played { played == draft.score.strikes() }
}

// Gives none for a refusal.
fn after_nudge(draft: Draft, nudge: Nudge) -> Draft? {
  var moved = draft
  moved.change_tempo(nudge) catch _ { return none }
  moved
}

fn counted_from_first(strikes: [Strike]) -> List<Strike> {
  claim result == strikes.map(strike => Strike { ..strike, at: strike.at - strikes[0].at })

  strikes.map(strike => Strike { ..strike, at: strike.at - strikes[0].at })
}

// The strikes that a change asks for, whether or not they can be played.
pub fn changed(strikes: [Strike], index: Size, change: Change) -> List<Strike> {
  proved require index < strikes.size and are_in_order(strikes)
  spec before = strikes[..index]
  spec picked = strikes[index]
  spec after = strikes[index + 1..]
  spec gap = if index == 0 { 0 } else { picked.at - strikes[index - 1].at }
  claim are_in_order(result)
  claim match change {
    :touch(force) => result == before + [Strike { ..picked, force }] + after
    :bell(bell) => result == before + [Strike { ..picked, bell }] + after
    :widen => is_moved(result, strikes, index, if index == 0 { 0 } else { 100 })
    :narrow => is_moved(result, strikes, index, if gap < 100 { -gap } else { -100 })
    :remove => result == before + after
  }

  var wanted: List<Strike> = strikes
  match change {
    :touch(force) => wanted[index].force = force
    :bell(bell) => wanted[index].bell = bell
    :widen => if index > 0 { move_from(edit wanted, index, gap_step) }
    :narrow => move_from(edit wanted, index, -min(gap_step, gap_before(strikes, index)))
    :remove => _ = wanted.remove(index)
  }

  wanted
}

// The strikes from `index` on are later by `delay`, and nothing else differs.
spec fn is_moved(now: [Strike], was: [Strike], index: Int, delay: Int) -> Bool {
  now.size == was.size and every i in 0..was.size {
    now[i].bell == was[i].bell
      and now[i].force == was[i].force
      and now[i].at == was[i].at + if i < index { 0 } else { delay }
  }
}

fn move_from(edit strikes: List<Strike>, index: Size, delay: Int) {
  claim is_moved(strikes, old strikes, index, delay)

  for i in index..strikes.size { strikes[i].at += delay }
}
