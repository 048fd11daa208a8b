// A draft's tempo, and the times at which it has the written strikes played.
import ./overtones { longest_ring }
import ./tower { Strike, Time }

const fastest = 150

// A percentage of the written speed.
pub type Tempo = Int where 50 <= it <= fastest and it % 10 == 0

pub const as_written: Tempo = 100

// A written gap of this many milliseconds is too long to play at any tempo.
pub const written_gap_limit = longest_ring * fastest / 100

pub table Nudge | label: Str | step: Int {
  slower        | "Slower"   | -10
  faster        | "Faster"   | 10
}

// Gives none at the end of the range.
pub fn nudged(tempo: Tempo, nudge: Nudge) -> Tempo? { Tempo.of(tempo + nudge.step) }

pub fn played_time(written: Time, tempo: Tempo) -> Time { (100 * written + tempo / 2) / tempo }

pub fn as_played(written: [Strike], tempo: Tempo) -> List<Strike> {
  written.map(strike => Strike { ..strike, at: played_time(strike.at, tempo) })
}
