// A draft's tempo, and the times at which it has the written strikes played.
import ./overtones { longest_ring }
import ./score { are_in_order }
import ./tower { Strike, Time }

const fastest = 150

// A percentage of the written speed.
pub type Tempo = Int where 50 <= it <= fastest and it % 10 == 0

pub const as_written: Tempo = 100

// A written gap of this many milliseconds is too long to play at any tempo.
pub const written_gap_limit = longest_ring * fastest / 100

pub table Nudge | label: Str | step: Int {
  slower        | "Slower"   | -10
  faster        | "Faster"   | 10
}

// Gives none at the end of the range.
pub fn nudged(tempo: Tempo, nudge: Nudge) -> Tempo? { Tempo.of(tempo + nudge.step) }

// `played` is the nearest whole number to `written` × 100 ÷ `tempo`, and the higher of two as near.
spec fn is_played_at(played: Int, written: Int, tempo: Int) -> Bool {
  -tempo < 2 * (played * tempo - written * 100) <= tempo
}

pub fn played_time(written: Time, tempo: Tempo) -> Time {
  claim is_played_at(result, written, tempo)

  (100 * written + tempo / 2) / tempo
}

// The strikes keep their bells, touches and order, and each is at its time for this tempo.
pub spec fn are_played_at(played: [Strike], written: [Strike], tempo: Int) -> Bool {
  played.size == written.size and every i in 0..written.size {
    played[i].bell == written[i].bell
      and played[i].force == written[i].force
      and is_played_at(played[i].at, written[i].at, tempo)
  }
}

pub fn as_played(written: [Strike], tempo: Tempo) -> List<Strike> {
  claim are_played_at(result, written, tempo)
  claim if are_in_order(written) { are_in_order(result) }

  written.map(strike => Strike { ..strike, at: played_time(strike.at, tempo) })
}
