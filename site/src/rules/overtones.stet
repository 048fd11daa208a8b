// Which overtones a listener can still hear, and how loud each one is.
import ./bells { Bell, Partial, Pitch, bell_count, fade_rate, pitch_of }
import ./square { Place, murmur }
import ./tower { Strike, Time, Tower }

// No overtone can be heard for this many milliseconds.
pub const longest_ring = 14_000

// An overtone's level at its bell, which falls steadily from the moment of the strike.
pub fn level_at_bell(strike: Strike, partial: Partial, now: Time) -> Int {
  require strike.at <= now

  faded = fade_rate(strike.bell, partial) * (now - strike.at) / 1000
  partial.strength - strike.force.softening - faded
}

// How far an overtone stands above a place's noise at its own pitch, or 0 if it can't be heard.
pub fn loudness(strike: Strike, partial: Partial, place: Place, now: Time) -> Loudness {
  claim if result > 0 { strike.at <= now < strike.at + longest_ring }
  claim if strike.at <= now {
    arriving = level_at_bell(strike, partial, now) - place.loss(strike.bell, partial)
    result == max(arriving - place.noise(pitch_of(strike.bell, partial)), 0)
  }

  if now < strike.at { return 0 }
  level = level_at_bell(strike, partial, now)

  // This spares the costly part for the many overtones that can't be heard from anywhere.
  if level <= murmur { return 0 }
  max(level - place.loss(strike.bell, partial) - place.noise(pitch_of(strike.bell, partial)), 0)
}

pub type Loudness = Int where 0 <= it <= 5000

pub proof fn overtones_only_fade(
  strike: Strike,
  partial: Partial,
  place: Place,
  now: Time,
  later: Time,
) {
  require strike.at <= now <= later
  claim loudness(strike, partial, place, later) <= loudness(strike, partial, place, now)
}

// How loud a medium stroke of a bell is at a place, going by its loudest overtone.
pub fn presence(bell: Bell, place: Place) -> Loudness {
  stroke = Strike { bell, force: :medium, at: 0 }
  Partial.all.map(partial => loudness(stroke, partial, place, 0)).max() else 0
}

pub data Overtone { strike: Strike, partial: Partial, loudness: Loudness }

pub fn Overtone.pitch(self) -> Pitch { pitch_of(@strike.bell, @partial) }

pub fn Overtone.of(strike: Strike, partial: Partial, place: Place, now: Time) -> Overtone {
  Overtone { strike, partial, loudness: loudness(strike, partial, place, now) }
}

// The overtone comes from a strike that has really happened, and can be heard at this place.
pub spec fn is_heard(overtone: Overtone, tower: Tower, place: Place, now: Time) -> Bool {
  tower.strikes.has(overtone.strike)
    and overtone.strike.at <= now
    and overtone.loudness == loudness(overtone.strike, overtone.partial, place, now)
    and overtone.loudness > 0
}

// It's the same overtone of the same bell, and is at least as loud.
pub spec fn stands_for(found: Overtone, wanted: Overtone) -> Bool {
  found.strike.bell == wanted.strike.bell
    and found.partial == wanted.partial
    and found.loudness >= wanted.loudness
}

// If this overtone of this strike can be heard, the list has it, or a louder one from its bell.
spec fn covers(overtones: [Overtone], wanted: Overtone) -> Bool {
  wanted.loudness == 0 or any found in overtones { stands_for(found, wanted) }
}

// Every overtone that can be heard. A bell that was struck more than once still has just one of
// each, which belongs to the strike that left it loudest.
pub fn audible(tower: Tower, place: Place, now: Time) -> List<Overtone> {
  claim every overtone in result { is_heard(overtone, tower, place, now) }
  claim every strike in tower.strikes {
    every partial: Partial { covers(result, Overtone.of(strike, partial, place, now)) }
  }

  recent = tower.between(now - longest_ring, now)
  var found = List<Overtone>()
  for bell in 0..bell_count {
    invariant every strike in recent {
      every partial: Partial {
        strike.bell >= bell or covers(found, Overtone.of(strike, partial, place, now))
      }
    }

    found.append(loudest_of(recent.filter(strike => strike.bell == bell), place, now))
  }

  found
}

// The loudest of each overtone that one bell's strikes have left.
fn loudest_of(strikes: [Strike], place: Place, now: Time) -> List<Overtone> {
  proved require every strike in strikes { strike.bell == strikes[0].bell and strike.at <= now }
  claim every overtone in result {
    strikes.has(overtone.strike)
      and overtone == Overtone.of(overtone.strike, overtone.partial, place, now)
      and overtone.loudness > 0
  }

  claim every strike in strikes {
    every partial: Partial { covers(result, Overtone.of(strike, partial, place, now)) }
  }

  var found = List<Overtone>()
  for at, partial in Partial.all {
    invariant every strike in strikes {
      every done: Partial {
        Int(done) >= at or covers(found, Overtone.of(strike, done, place, now))
      }
    }

    strike = strikes.max_by(strike => level_at_bell(strike, partial, now)) else continue
    overtone = Overtone.of(strike, partial, place, now)
    if overtone.loudness > 0 { found.push(overtone) }
  }

  found
}
