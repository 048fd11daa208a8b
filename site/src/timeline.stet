// The picture of a take: its strikes by time and pitch, above the mud that they made.
import ./carillon
import ./rules/bells { Bell, note_name }
import ./rules/review { Reading, Review }
import ./rules/takes { Take }
import ./rules/tower { Strike, Time, Tower }
import ./words

// The picture goes on for this many milliseconds after the last strike, to show the mud clearing.
const afterglow = 3000

// The mud is measured this many more times across the picture, to show how it fades between
// strikes.
const extra_readings = 80

// These are in pixels from the top.
const lowest_bell_y = 152
const mud_top = 166
const mud_height = 56

fn length_of(shown: Take) -> Int { shown.to - shown.from + afterglow }

// How far across the picture a time is, as a percentage.
fn across(shown: Take, at: Time) -> F64 {
  (100.0 * F64(at - shown.from) / F64(length_of(shown))).round_to(2)
}

fn y_of(bell: Bell) -> Int { lowest_bell_y - 5 * bell }

// The outline of the mud, in a box that's 100 units each way.
fn mud_outline(shown: Take, tower: Tower, at_strikes: [Reading]) -> Text {
  between = List.filled_by(
    extra_readings + 1,
    i => review.reading(
      tower,
      carillon.listener,
      shown.from + length_of(shown) * i / extra_readings,
    ),
  )
  readings = (at_strikes + between).sorted_by(reading => reading.at)

  // A take with little mud stays low, so that it doesn't look as bad as a muddy one.
  ceiling = max(readings.map(reading => reading.mud).max() else 0, 8000)
  var outline = "M 0 100"
  for reading in readings {
    outline.add(" L {across(shown, reading.at)} {100 - 100 * reading.mud / ceiling}")
  }

  outline + " V 100 Z"
}

fn seconds_between_ticks(shown: Take) -> Int {
  [1, 2, 5, 10, 20, 60, 120].first_where(step => length_of(shown) <= 7000 * step) else 600
}

// `blamed` has the strikes to pick out, and `chosen` is the rank of the moment that they muddied.
pub view Timeline(
  shown: Take,
  tower: Tower,
  found: Review,
  chosen: Int,
  blamed: List<Strike>,
  on.choose: Int,
) {
  live outline = mud_outline(shown, tower, found.readings)

  <svg height="242" role="img" aria-label="The take's strikes, and its mud over time">
    for bell in [0, 12, 24] {
      <line class="rule" x2="100%" y1={y_of(bell)} y2={y_of(bell)}/>
      <text x="-12" y={y_of(bell) + 4} text-anchor="end">{note_name(bell)}</text>
    }
    <text x="-12" y={mud_top + mud_height - 4} text-anchor="end">"mud"</text>
    for second in 0..length_of(shown) / 1000 by seconds_between_ticks(shown) {
      <text class="tick" x="{across(shown, shown.from + 1000 * second)}%" y="238">
        "{second} s"
      </text>
    }
    <svg y={mud_top} height={mud_height} viewBox="0 0 100 100" preserveAspectRatio="none">
      <path class="mud" d={@outline}/>
    </svg>
    for rank, moment in found.moments key rank {
      x = across(shown, moment.at)
      <g
        role="presentation"
        class="marker"
        class.chosen={rank == chosen}
        on.click={on.choose(rank)}
      >
        <line x1="{x}%" x2="{x}%" y1="20" y2={mud_top + mud_height}/>
        <circle cx="{x}%" cy="11" r="10"/>
        <text x="{x}%" y="15">"{rank + 1}"</text>
      </g>
    }
    for i, strike in shown.strikes(tower) key i {
      <circle
        class="strike"
        class.blamed={blamed.has(strike)}
        cx="{across(shown, strike.at)}%"
        cy={y_of(strike.bell)}
        r={3 + Int(strike.force)}
      >
        <title>{words.strike(strike, shown)}</title>
      </circle>
    }
  </svg>
}
