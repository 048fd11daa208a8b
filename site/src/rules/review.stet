// The review of a stretch of playing: its muddiest moments, and the bells that made them.
import ./bells { Bell, bell_count }
import ./clashes { Clash, clashes, is_real, mud }
import ./square { Place }
import ./tower { Strike, Time, Tower }

const most_moments = 3
const most_culprits = 3

// Moments closer than this many milliseconds are the same muddle, and only its worst is marked.
const moment_spacing = 1500

pub data Reading { at: Time, mud: Int }

pub fn reading(tower: Tower, place: Place, at: Time) -> Reading {
  Reading { at, mud: mud(clashes(tower, place, at)) }
}

pub data MuddyMoment { at: Time, clashes: List<Clash> }

// `readings` has the mud as each strike landed, and `moments` has the muddiest first.
pub data Review { readings: List<Reading>, moments: List<MuddyMoment> }

// Overtones only fade between strikes, so the muddiest moments are found among the strikes' times.
pub fn review(tower: Tower, place: Place, strikes: [Strike]) -> Review {
  claim every moment in result.moments {
    not moment.clashes.is_empty()
      and moment.clashes == clashes(tower, place, moment.at)
      and every clash in moment.clashes { is_real(clash, tower, place, moment.at) }
  }

  claim every strike in strikes {
    then = mud(clashes(tower, place, strike.at))
    then <= 0 or (result.moments.size > 0 and then <= mud(result.moments[0].clashes))
  }

  readings = strikes.map(strike => reading(tower, place, strike.at))
  moments = peaks(readings)
    .map(peak => MuddyMoment { at: peak.at, clashes: clashes(tower, place, peak.at) })
  Review { readings, moments }
}

// The highest readings that aren't close to a higher one, from the highest down.
fn peaks(readings: [Reading]) -> List<Reading> {
  claim every peak in result { readings.has(peak) and peak.mud > 0 }
  claim every other in readings {
    other.mud <= 0 or (result.size > 0 and other.mud <= result[0].mud)
  }

  var found = List<Reading>()
  var left = readings.filter(other => other.mud > 0)
  while found.size < most_moments {
    // The first pass chooses among all the muddy readings, so none is above the first peak.
    invariant every other in readings {
      other.mud <= 0 or if found.is_empty() { left.has(other) } else { other.mud <= found[0].mud }
    }

    peak = copy left.max_by(other => other.mud) else break
    left.retain(other => (other.at - peak.at).abs() >= moment_spacing)
    found.push(peak)
  }

  found
}

fn involves(clash: Clash, bell: Bell) -> Bool {
  clash.lower.strike.bell == bell or clash.upper.strike.bell == bell
}

// `mud` is that of all the clashes that the bell has a part in.
pub data Culprit { bell: Bell, mud: Int }

// The bells that have the largest parts in these clashes, from the most to blame down.
pub fn culprits(among: [Clash]) -> List<Culprit> {
  claim every culprit in result {
    culprit.mud > 0 and culprit.mud == mud(among.filter(clash => involves(clash, culprit.bell)))
  }

  claim every i in 1..result.size { result[i - 1].mud >= result[i].mud }

  var found = List<Culprit>()
  for bell in 0..bell_count {
    part = mud(among.filter(clash => involves(clash, bell)))
    if part > 0 { found.push(Culprit { bell, mud: part }) }
  }

  found.sort_by(culprit => -culprit.mud)
  found.truncate(most_culprits)
  found
}

// The strikes by which the culprits came to be in these clashes.
pub fn strikes_to_blame(among: [Clash]) -> List<Strike> {
  bells = culprits(among).map(culprit => culprit.bell)
  strikes = among.map(clash => clash.lower.strike) + among.map(clash => clash.upper.strike)
  strikes.filter(strike => bells.has(strike.bell))
}

// The strikes to play in order to hear a moment again, from the first that's to blame for it.
pub fn lead_up(tower: Tower, moment: MuddyMoment) -> List<Strike> {
  first = strikes_to_blame(moment.clashes).map(strike => strike.at).min() else return []
  tower.between(first, moment.at)
}
