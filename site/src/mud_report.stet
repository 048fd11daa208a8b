// What the review and the forecast both show: a timeline, a card for each muddy moment, and the
// clashes in the one that's chosen.
import ./clash_table { ClashTable }
import ./moments { Moments }
import ./rules/outline { Span }
import ./rules/review { MuddyMoment, Reading }
import ./rules/tower { Strike }
import ./timeline { Timeline }

// `children` go under the timeline. `above_table` is given the chosen moment and its rank.
// The last four parameters are for a draft, and are as a Timeline's.
pub view MudReport(
  label: Str,
  span: Span,
  strikes: List<Strike>,
  readings: List<Reading>,
  moments: List<MuddyMoment>,
  children: view(),
  above_table: view(MuddyMoment, Int),
  is_forecast: Bool = false,
  first_readings: List<Reading> = [],
  altered: List<Strike> = [],
  picked: Strike? = none,
  on.pick: Size,
) {
  var wanted_rank = 0

  // The moment that was chosen may be gone after a walk, or a change to a draft.
  live rank = if @wanted_rank < moments.size { @wanted_rank } else { 0 }
  live chosen = moments.get(@rank)
  live blamed = @chosen.map(moment => review.strikes_to_blame(moment.clashes)) else []

  <Timeline
    label={label}
    span={span}
    strikes={strikes}
    readings={readings}
    moments={moments}
    chosen={@rank}
    blamed={@blamed}
    first_readings={first_readings}
    altered={altered}
    picked={picked}
    on.choose={@wanted_rank = value}
    on.pick={on.pick(value)}
  />
  children()
  if moments.is_empty() {
    <p>"Not one clash {if is_forecast { "would" } else { "can" }} be heard from here."</p>
  }
  <Moments listed={moments} from={span.from} chosen={@rank} on.choose={@wanted_rank = value}/>
  if @chosen is some(moment) {
    above_table(moment, @rank)
    <ClashTable key={moment.at} listed={moment.clashes} from={span.from} is_forecast={is_forecast}/>
  }
}
