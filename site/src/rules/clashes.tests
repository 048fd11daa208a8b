import ./bells { Bell, note_name, return_time }
import ./helpers { Attempt, play, tower_after }
import ./overtones { loudness }
import ./square { Spot }

const door = Spot.door.place

fn tinted(tower: Tower, place: Place, now: Time, wanted: Tint) -> List<Text> {
  var names = List<Text>()
  for bell, warnings in baton_warnings(tower, place, now, :medium) {
    if tint(warnings) == wanted { names.push(note_name(bell)) }
  }

  names
}

test "nothing is tinted in a silent tower" { expect tinted(Tower(), door, 0, :clear).size == 25 }

test "after a C, its octaves, its fifth and its major sixth are clear" {
  expect tinted(tower_after([(0, 0)]), door, 0, :clear).filter(name => name.ends_with("4"))
    == ["C4", "G4", "A4"]
}

test "a major third clashes with the bell's own minor third, and a minor third hardly does" {
  tower = tower_after([(0, 0)])
  expect tinted(tower, door, 0, :rough).has("E4")
  expect tinted(tower, door, 0, :faint).has("E♭4")

  worst = clashes(tower_after([(0, 0), (4, 0)]), door, 0).max_by(clash => clash.harshness())
  expect worst?.lower.partial == some(:tierce) and worst?.upper.partial == some(:prime)
}

test "a warning ends with the overtone that caused it" {
  // After ten seconds only the hum is left, and only the hum of C♯ is next to it.
  tower = tower_after([(0, 0)])
  expect tinted(tower, door, 10_000, :faint) == ["C♯4"]
  expect tinted(tower, door, 10_000, :clear).size == 24
  expect tinted(tower, Spot.fountain.place, 10_000, :clear).size == 25
}

test harshness {
  0, 4000    => 0
  1, 4000    => 1
  4000, 3000 => 900
}

test "a baton's warnings are the clashes that pulling it makes" (
  attempts: List<Attempt>,
  bell: Bell,
  force: Force,
  place: Place,
) {
  (before, now) = play(attempts.filter(attempt => attempt.bell != bell))
  stroke = Strike { bell, force, at: now }
  var after = copy before
  expect after.strike(stroke)

  warned = baton_warnings(before, place, now, force)[bell]
  made =
    clashes(after, place, now).filter(c => c.lower.strike == stroke or c.upper.strike == stroke)
  expect made.size == warned.size
  expect mud(made) == warned.sum(warning => warning.harshness())
}

// The clashes that a bell has a part in, each with that bell's overtone as the fresh one.
fn clashes_of(bell: Bell, tower: Tower, place: Place, now: Time) -> List<Warning> {
  clashes(tower, place, now)
    .flat_map(clash => [
      Warning { fresh: clash.lower, ringing: clash.upper },
      Warning { fresh: clash.upper, ringing: clash.lower },
    ])
    .filter(made => made.fresh.strike.bell == bell)
}

type Pause = Int where 0 <= it <= 2000

test "the warnings of a bell that's already ringing come true, and no new clash is unwarned" (
  attempts: List<Attempt>,
  bell: Bell,
  first_force: Force,
  second_force: Force,
  pause: Pause,
  place: Place,
) {
  (played, end) = play(attempts)
  var before = played
  _ = before.strike(Strike { bell, force: first_force, at: end })
  now = end + return_time(bell) + pause
  stroke = Strike { bell, force: second_force, at: now }
  var after = copy before
  expect after.strike(stroke)

  warned = baton_warnings(before, place, now, second_force)[bell]
  (had, made) = (clashes_of(bell, before, place, now), clashes_of(bell, after, place, now))
  expect made.all(clash => warned.has(clash) or had.has(clash))

  // Each is the stroke's own clash, unless an earlier strike left that overtone at least as loud.
  for warning in warned {
    partial = warning.fresh.partial
    [clash] = made.filter(one => one.ringing == warning.ringing and one.fresh.partial == partial)
      else panic("a warning didn't come true just once")
    left = before.strikes
      .filter(strike => strike.bell == bell)
      .map(strike => loudness(strike, partial, place, now))
    expect clash.fresh.loudness == max(warning.fresh.loudness, left.max() else 0)
    expect clash == warning or left.any(level => level >= warning.fresh.loudness)
  }
}

test "a soft stroke is warned of a clash that its bell's hard stroke is still making" {
  (hard, soft) =
    (Strike { bell: 0, force: :hard, at: 0 }, Strike { bell: 0, force: :soft, at: 1000 })
  var tower = Tower()
  expect tower.strike(hard) and tower.strike(Strike { bell: 4, force: :hard, at: 0 })
  warned = baton_warnings(tower, door, 1000, :soft)[0]
  expect tower.strike(soft)

  // The hard stroke's tierce and nominal are still the louder, but its top octave isn't.
  expect warned.map(warning => warning.fresh.partial) == [:tierce, :nominal, :octave]
  expect clashes_of(0, tower, door, 1000)
      .sorted_by(clash => clash.fresh.pitch())
      .map(clash => clash.fresh.strike)
    == [hard, hard, soft]
}

test "a baton's tint goes by its warnings' total harshness" {
  // A pair of tones at 10 dB has a harshness of 100, and a pair at 1 dB has 1.
  strike = Strike { bell: 0, force: :medium, at: 0 }
  [loud, quiet] = [1000, 100]
      .map(level => Overtone { strike, partial: :hum, loudness: level })
      .map(tone => Warning { ringing: tone, fresh: tone })
    else panic("not two warnings")
  tints = [1, 1999, 2000, 5499, 5500].map(
    total => tint(List.filled(total / 100, loud) + List.filled(total % 100, quiet))
  )
  expect tints == [:faint, :faint, :rough, :rough, :harsh]
}
