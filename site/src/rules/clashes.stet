// Clashes between overtones that are ringing, and warnings of those that a next stroke would make.
// Two overtones clash when they're a semitone apart, since they then beat against each other too
// fast to count and too slowly to blend.
import ./bells { Partial, bell_count, hertz }
import ./overtones { Loudness, Overtone, audible, is_heard, stands_for }
import ./square { Place }
import ./tower { Force, Strike, Time, Tower }

// The beating is only as strong as the quieter tone. Squaring its decibels lets one loud pair
// count for more than several faint ones, as it does to the ear.
fn harshness(one: Loudness, other: Loudness) -> Int {
  claim 0 <= result <= 2500
  claim (result > 0) == (one > 0 and other > 0)

  quieter = min(one, other)
  (quieter * quieter).ceil_div(100 * 100)
}

pub data Clash { lower: Overtone, upper: Overtone }

pub fn Clash.harshness(self) -> Int { harshness(@lower.loudness, @upper.loudness) }

pub fn Clash.beats_a_second(self) -> F64 { hertz(@upper.pitch()) - hertz(@lower.pitch()) }

// The clash is between two different strikes that really happened, and both can still be heard.
pub spec fn is_real(clash: Clash, tower: Tower, place: Place, now: Time) -> Bool {
  is_heard(clash.lower, tower, place, now)
    and is_heard(clash.upper, tower, place, now)
    and clash.lower.strike.bell != clash.upper.strike.bell
    and clash.upper.pitch() == clash.lower.pitch() + 1
}

// Every pair of audible overtones that are beating against each other.
pub fn clashes(tower: Tower, place: Place, now: Time) -> List<Clash> {
  spec heard = audible(tower, place, now)
  claim every clash in result { is_real(clash, tower, place, now) }
  claim every lower in heard {
    every upper in heard {
      if upper.pitch() == lower.pitch() + 1 { result.has(Clash { lower, upper }) }
    }
  }

  ringing = audible(tower, place, now)
  pitches = ringing.map(overtone => overtone.pitch())
  var found = List<Clash>()
  for i, lower_pitch in pitches {
    for j, upper_pitch in pitches {
      if upper_pitch == lower_pitch + 1 {
        found.push(Clash { lower: ringing[i], upper: ringing[j] })
      }
    }
  }

  found
}

// How muddy these clashes sound together.
pub fn mud(clashes: [Clash]) -> Int { clashes.sum(clash => clash.harshness()) }

// Mud is shown in hundreds, rounded up so that the figure is only 0 with no clash at all.
pub fn mud_figure(mud: Int) -> Int { mud.ceil_div(100) }

// `fresh` would sound if a bell were struck now. Its strike hasn't happened, which is why this is
// a warning and not a Clash.
pub data Warning { ringing: Overtone, fresh: Overtone }

pub fn Warning.harshness(self) -> Int { harshness(@ringing.loudness, @fresh.loudness) }

// What a stroke would clash with, among the overtones that are ringing.
pub fn warnings(ringing: [Overtone], stroke: Strike, place: Place) -> List<Warning> {
  claim every warning in result {
    ringing.has(warning.ringing)
      and warning.fresh == Overtone.of(stroke, warning.fresh.partial, place, stroke.at)
      and would_clash(warning.fresh, warning.ringing)
  }

  claim every other in ringing {
    every partial: Partial {
      fresh = Overtone.of(stroke, partial, place, stroke.at)
      if would_clash(fresh, other) { result.has(Warning { ringing: other, fresh }) }
    }
  }

  var found = List<Warning>()
  for at, partial in Partial.all {
    invariant every other in ringing {
      every done: Partial {
        earlier = Overtone.of(stroke, done, place, stroke.at)
        if Int(done) < at and would_clash(earlier, other) {
          found.has(Warning { ringing: other, fresh: earlier })
        }
      }
    }

    found.append(warnings_of(Overtone.of(stroke, partial, place, stroke.at), ringing))
  }

  found
}

spec fn would_clash(fresh: Overtone, ringing: Overtone) -> Bool {
  fresh.loudness > 0 and (fresh.pitch() - ringing.pitch()).abs() == 1
}

fn warnings_of(fresh: Overtone, ringing: [Overtone]) -> List<Warning> {
  claim every warning in result {
    ringing.has(warning.ringing) and warning.fresh == fresh and would_clash(fresh, warning.ringing)
  }

  claim every other in ringing {
    if would_clash(fresh, other) { result.has(Warning { ringing: other, fresh }) }
  }

  if fresh.loudness == 0 { return [] }
  pitch = fresh.pitch()
  ringing
    .filter(other => other.pitch() - pitch is 1 | -1)
    .map(other => Warning { ringing: other, fresh })
}

// The warnings for every baton, from the heaviest bell's to the lightest's.
pub fn baton_warnings(tower: Tower, place: Place, now: Time, force: Force) -> List<List<Warning>> {
  claim result.size == bell_count
  claim every bell in 0..bell_count {
    result[bell] == warnings(audible(tower, place, now), Strike { bell, force, at: now }, place)
  }

  claim every for_bell in result {
    every warning in for_bell { is_heard(warning.ringing, tower, place, now) }
  }

  ringing = audible(tower, place, now)
  List.filled_by(bell_count, bell => warnings(ringing, Strike { bell, force, at: now }, place))
}

// Pulling a baton makes each clash that it warned of, even if its bell was already ringing. That
// may have left the overtone louder than the stroke does.
pub proof fn warnings_come_true(
  before: Tower,
  after: Tower,
  stroke: Strike,
  place: Place,
  warning: Warning,
) {
  require after.strikes == before.strikes + [stroke]
  require baton_warnings(before, place, stroke.at, stroke.force)[stroke.bell].has(warning)
  require audible(after, place, stroke.at) returns _  // It doesn't run out of memory.
  claim any clash in clashes(after, place, stroke.at) {
    (stands_for(clash.lower, warning.fresh) and stands_for(clash.upper, warning.ringing))
      or (stands_for(clash.upper, warning.fresh) and stands_for(clash.lower, warning.ringing))
  }

  prove is_heard(warning.fresh, after, place, stroke.at)
  prove is_heard(warning.ringing, after, place, stroke.at)

  fresh = tracked(warning.fresh, after, place, stroke.at)
  ringing = tracked(warning.ringing, after, place, stroke.at)
  prove (fresh.pitch() - ringing.pitch()).abs() == 1
  made = clashes(after, place, stroke.at)
  prove made.has(Clash { lower: fresh, upper: ringing })
    or made.has(Clash { lower: ringing, upper: fresh })
}

// And the stroke is in no clash that its baton didn't warn of.
pub proof fn no_clash_is_unwarned(
  before: Tower,
  after: Tower,
  stroke: Strike,
  place: Place,
  clash: Clash,
) {
  require after.strikes == before.strikes + [stroke]
  require clashes(after, place, stroke.at).has(clash)
  require clash.lower.strike == stroke or clash.upper.strike == stroke

  spec fresh = if clash.lower.strike == stroke { clash.lower } else { clash.upper }
  spec other = if clash.lower.strike == stroke { clash.upper } else { clash.lower }
  claim any warning in baton_warnings(before, place, stroke.at, stroke.force)[stroke.bell] {
    warning.fresh == fresh and stands_for(warning.ringing, other)
  }

  prove is_real(clash, after, place, stroke.at)
  ringing = tracked(other, before, place, stroke.at)
  prove fresh == Overtone.of(stroke, fresh.partial, place, stroke.at)
  prove warnings(audible(before, place, stroke.at), stroke, place).has(Warning { ringing, fresh })
}

// The overtone that's tracked in place of one that can be heard, which is often that same one.
spec fn tracked(heard: Overtone, tower: Tower, place: Place, now: Time) -> Overtone {
  claim if is_heard(heard, tower, place, now) {
    audible(tower, place, now).has(result) and stands_for(result, heard)
  }

  audible(tower, place, now).first_where(found => stands_for(found, heard)) else heard
}

pub table Tint | label: Str    | mark: Str {
  clear        | "clear"       | ""
  faint        | "faint clash" | "·"
  rough        | "rough clash" | "~"
  harsh        | "harsh clash" | "≈"
}

// The limits are high enough that the batons still differ in the middle of a tune, when nearly all
// of them would clash with something.
pub fn tint(warnings: [Warning]) -> Tint {
  claim (result == :clear) == warnings.is_empty()

  if warnings.is_empty() { return :clear }
  total = warnings.sum(warning => warning.harshness())
  if total < 2000 { :faint } else if total < 5500 { :rough } else { :harsh }
}
