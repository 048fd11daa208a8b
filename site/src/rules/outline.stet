// The mud over a stretch of time, as a timeline draws it.
import ./review { Reading, reading }
import ./square { Place }
import ./tower { Time, Tower }

// A timeline goes on for this many milliseconds after the last strike, to show the mud clearing.
const afterglow = 3000

// The mud is measured this many more times across it, to show how it fades between strikes.
const extra_readings = 80

pub data Span { from: Time, length: Int }

// The span that shows the strikes from one time to another.
pub fn Span.of(from: Time, to: Time) -> Span { Span { from, length: to - from + afterglow } }

pub fn Span.outline(self, tower: Tower, place: Place, at_strikes: [Reading]) -> List<Reading> {
  between = List.filled_by(
    extra_readings + 1,
    i => reading(tower, place, @from + @length * i / extra_readings),
  )
  (at_strikes + between).sorted_by(taken => taken.at)
}
