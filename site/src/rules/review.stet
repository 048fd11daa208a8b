// The review of a stretch of playing: its muddiest moments, and the bells that made them.
import ./bells { Bell, bell_count }
import ./clashes { Clash, clashes, is_real, mud }
import ./square { Place }
import ./tower { Strike, Time, Tower }

const most_moments = 3
const most_culprits = 3

// Moments closer than this many milliseconds are the same muddle, and only its worst is marked.
const moment_spacing = 1500

pub data Reading { at: Time, mud: Int }

pub fn reading(tower: Tower, place: Place, at: Time) -> Reading {
  Reading { at, mud: mud(clashes(tower, place, at)) }
}

pub data MuddyMoment { at: Time, clashes: List<Clash> }

// `readings` has the mud as each strike landed, and `moments` has the muddiest first.
pub data Review { readings: List<Reading>, moments: List<MuddyMoment> }

// Overtones only fade between strikes, so the muddiest moments are found among the strikes' times.
pub fn review(tower: Tower, place: Place, strikes: [Strike]) -> Review {
  claim every moment in result.moments {
    not moment.clashes.is_empty()
      and moment.clashes == clashes(tower, place, moment.at)
      and every clash in moment.clashes { is_real(clash, tower, place, moment.at) }
  }

  claim every strike in strikes {
    then = mud(clashes(tower, place, strike.at))
    then <= 0 or (result.moments.size > 0 and then <= mud(result.moments[0].clashes))
  }

  // There are up to three moments, each at one of these strikes. They're at least 1.5 s apart, and
  // the muddier of any two comes first.
  claim result.moments.size <= 3
  claim every moment in result.moments {
    any strike in strikes { strike.at == moment.at }
  }

  claim every later in 0..result.moments.size {
    every earlier in 0..later {
      (one, other) = (result.moments[earlier], result.moments[later])
      (one.at - other.at).abs() >= 1500 and mud(one.clashes) >= mud(other.clashes)
    }
  }

  // A muddy strike only goes unmarked if it's close to a moment that's at least as muddy, or if
  // three moments are.
  claim every strike in strikes {
    then = mud(clashes(tower, place, strike.at))
    then <= 0
      or (any moment in result.moments {
        (moment.at - strike.at).abs() < 1500 and mud(moment.clashes) >= then
      })
      or (result.moments.size == 3 and mud(result.moments[2].clashes) >= then)
  }

  claim result.readings == strikes.map(strike => reading(tower, place, strike.at))

  readings = strikes.map(strike => reading(tower, place, strike.at))
  moments = peaks(readings)
    .map(peak => MuddyMoment { at: peak.at, clashes: clashes(tower, place, peak.at) })
  Review { readings, moments }
}

// Any two peaks are well apart, and the higher comes first.
spec fn are_ranked(peaks: [Reading]) -> Bool {
  every later in 0..peaks.size {
    every earlier in 0..later {
      (peaks[earlier].at - peaks[later].at).abs() >= moment_spacing
        and peaks[earlier].mud >= peaks[later].mud
    }
  }
}

spec fn is_under_a_peak(other: Reading, peaks: [Reading]) -> Bool {
  any peak in peaks {
    (peak.at - other.at).abs() < moment_spacing and peak.mud >= other.mud
  }
}

// The highest readings that aren't close to a higher peak, from the highest down.
fn peaks(readings: [Reading]) -> List<Reading> {
  claim every peak in result { readings.has(peak) and peak.mud > 0 }
  claim every other in readings {
    other.mud <= 0 or (result.size > 0 and other.mud <= result[0].mud)
  }

  claim result.size <= most_moments and are_ranked(result)
  claim every other in readings {
    other.mud <= 0
      or is_under_a_peak(other, result)
      or (result.size == most_moments and result[most_moments - 1].mud >= other.mud)
  }

  var found = List<Reading>()
  var left = readings.filter(other => other.mud > 0)
  while found.size < most_moments {
    invariant found.size <= most_moments and are_ranked(found)
    invariant every other in left { readings.has(other) and other.mud > 0 }
    invariant every other in readings {
      other.mud <= 0 or left.has(other) or is_under_a_peak(other, found)
    }

    invariant every other in left {
      every peak in found {
        (peak.at - other.at).abs() >= moment_spacing and peak.mud >= other.mud
      }
    }

    peak = copy left.max_by(other => other.mud) else break
    left.retain(other => (other.at - peak.at).abs() >= moment_spacing)
    found.push(peak)
  }

  found
}

fn involves(clash: Clash, bell: Bell) -> Bool {
  clash.lower.strike.bell == bell or clash.upper.strike.bell == bell
}

// This is written apart from `involves` and `mud`, so that a slip there can't change it too.
spec fn share_of(bell: Bell, among: [Clash]) -> Int {
  among
    .filter(clash => bell == clash.lower.strike.bell or bell == clash.upper.strike.bell)
    .sum(clash => clash.harshness())
}

// `mud` is that of all the clashes that the bell has a part in.
pub data Culprit { bell: Bell, mud: Int }

// The bells that have the largest parts in these clashes, from the most to blame down.
pub fn culprits(among: [Clash]) -> List<Culprit> {
  claim every culprit in result {
    culprit.mud > 0 and culprit.mud == share_of(culprit.bell, among)
  }

  claim every i in 1..result.size { result[i - 1].mud >= result[i].mud }
  claim result.size <= 3
  claim every later in 0..result.size {
    every earlier in 0..later { result[earlier].bell != result[later].bell }
  }

  // A bell is only let off if it has no part, or if three others have at least as much.
  claim every bell: Bell {
    share_of(bell, among) <= 0
      or (any culprit in result { culprit.bell == bell })
      or (result.size == 3 and result[2].mud >= share_of(bell, among))
  }

  var found = List<Culprit>()
  for bell in 0..bell_count {
    invariant every done: Bell {
      done >= bell
        or share_of(done, among) <= 0
        or found.has(Culprit { bell: done, mud: share_of(done, among) })
    }

    part = mud(among.filter(clash => involves(clash, bell)))
    if part > 0 { found.push(Culprit { bell, mud: part }) }
  }

  found.sort_by(culprit => -culprit.mud)
  found.truncate(most_culprits)
  found
}

// The strikes by which the culprits came to be in these clashes.
pub fn strikes_to_blame(among: [Clash]) -> List<Strike> {
  claim every strike: Strike {
    is_in_clash = any clash in among {
      strike == clash.lower.strike or strike == clash.upper.strike
    }

    is_culprit = any culprit in culprits(among) { culprit.bell == strike.bell }
    result.has(strike) == (is_in_clash and is_culprit)
  }

  bells = culprits(among).map(culprit => culprit.bell)
  strikes_in(among).filter(strike => bells.has(strike.bell))
}

pub fn strikes_in(among: [Clash]) -> List<Strike> {
  among.map(clash => clash.lower.strike) + among.map(clash => clash.upper.strike)
}

// The strikes to play in order to hear a moment again, from the first that has a part in it.
pub fn lead_up(tower: Tower, moment: MuddyMoment) -> List<Strike> {
  claim every strike: Strike {
    follows_a_part = any clash in moment.clashes {
      clash.lower.strike.at <= strike.at or clash.upper.strike.at <= strike.at
    }

    result.has(strike) == (tower.strikes.has(strike) and follows_a_part and strike.at <= moment.at)
  }

  // No clash that the review lists is missing a strike when it's heard again.
  claim every clash in moment.clashes {
    if any place: Place { is_real(clash, tower, place, moment.at) } {
      result.has(clash.lower.strike) and result.has(clash.upper.strike)
    }
  }

  first = strikes_in(moment.clashes).map(strike => strike.at).min() else return []
  tower.between(first, moment.at)
}
