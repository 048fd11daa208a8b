// The picture of a take or a draft: its strikes by time and pitch, above the mud that they made.
import ./rules/bells { Bell, note_name }
import ./rules/outline { Span }
import ./rules/review { MuddyMoment, Reading }
import ./rules/tower { Strike, Time }
import ./words

// These are in pixels from the top.
const markers_end = 22
const lowest_bell_y = 152
const mud_top = 166
const mud_height = 56

// How far across the picture a time is, as a percentage.
fn across(span: Span, at: Time) -> F64 {
  (100.0 * F64(at - span.from) / F64(span.length)).round_to(2)
}

fn y_of(bell: Bell) -> Int { lowest_bell_y - 5 * bell }

// The outline of the mud, in a box that's 100 units each way.
fn mud_outline(span: Span, readings: [Reading], ceiling: Int) -> Text {
  var outline = "M 0 100"
  for reading in readings {
    outline.add(" L {across(span, reading.at)} {100 - 100 * reading.mud / ceiling}")
  }

  outline + " V 100 Z"
}

// Strikes are too small for a finger to hit, so any press among them goes to the nearest.
fn strike_near(event: PointerEvent, span: Span, strikes: [Strike]) -> Size? {
  if not (F64(markers_end) < event.y < F64(mud_top)) { return none }
  distances = strikes.map(strike => {
    x = across(span, strike.at) * event.width / 100.0
    (x - event.x).hypot(F64(y_of(strike.bell)) - event.y)
  })

  distances.find(try distances.min())
}

fn seconds_between_ticks(span: Span) -> Int {
  [1, 2, 5, 10, 20, 60, 120].first_where(step => span.length <= 7000 * step) else 600
}

// `blamed` has the strikes to pick out, and `chosen` is the rank of the moment that they muddied.
// A draft also has the `first_readings` of its first copy, and strikes that are altered or picked.
pub view Timeline(
  label: Str,
  span: Span,
  strikes: List<Strike>,
  readings: List<Reading>,
  moments: List<MuddyMoment>,
  chosen: Int,
  blamed: List<Strike>,
  first_readings: List<Reading> = [],
  altered: List<Strike> = [],
  picked: Strike? = none,
  on.choose: Int,
  on.pick: Size,
) {
  // A take with little mud stays low, so that it doesn't look as bad as a muddy one.
  live ceiling = max((readings + first_readings).map(reading => reading.mud).max() else 0, 8000)
  live outline = mud_outline(span, readings, @ceiling)
  live first_outline = mud_outline(span, first_readings, @ceiling)

  // A keyboard picks strikes from the draft's list instead.
  <div
    class="timeline"
    class.pickable={picked is not none}
    role="presentation"
    on.click={if strike_near(event, span, strikes) is some(index) { on.pick(index) }}
  >
    <svg width="100%" height="242" role="img" aria-label={label}>
      for bell in [0, 12, 24] {
        <line class="rule" x2="100%" y1={y_of(bell)} y2={y_of(bell)}/>
        <text x="-12" y={y_of(bell) + 4} text-anchor="end">{note_name(bell)}</text>
      }
      <text x="-12" y={mud_top + mud_height - 4} text-anchor="end">"mud"</text>
      for second in 0..span.length / 1000 by seconds_between_ticks(span) {
        <text class="tick" x="{across(span, span.from + 1000 * second)}%" y="238">
          "{second} s"
        </text>
      }
      <svg y={mud_top} height={mud_height} viewBox="0 0 100 100" preserveAspectRatio="none">
        <path class="mud" d={@outline}/>
        if not first_readings.is_empty() { <path class="first-mud" d={@first_outline}/> }
      </svg>
      for rank, moment in moments key rank {
        x = across(span, moment.at)
        <g
          role="presentation"
          class="marker"
          class.chosen={rank == chosen}
          on.click={on.choose(rank)}
        >
          <line x1="{x}%" x2="{x}%" y1="20" y2={mud_top + mud_height}/>
          <circle cx="{x}%" cy="11" r="10"/>
          <text x="{x}%" y="15">"{rank + 1}"</text>
        </g>
      }
      for i, strike in altered key i {
        <circle
          class="altered"
          cx="{across(span, strike.at)}%"
          cy={y_of(strike.bell)}
          r={6 + Int(strike.force)}
        />
      }
      if picked is some(strike) {
        <rect
          class="picked"
          x="{across(span, strike.at)}%"
          y={y_of(strike.bell)}
          width="22"
          height="22"
          rx="4"
          transform="translate(-11 -11)"
        />
      }
      for i, strike in strikes key i {
        <circle
          class="strike"
          class.blamed={blamed.has(strike)}
          cx="{across(span, strike.at)}%"
          cy={y_of(strike.bell)}
          r={3 + Int(strike.force)}
        >
          <title>{words.strike(strike, span.from)}</title>
        </circle>
      }
    </svg>
  </div>
}
