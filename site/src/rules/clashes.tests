import ./bells { Bell, note_name }
import ./helpers { Attempt, play, tower_after }
import ./square { Spot }

const door = Spot.door.place

fn tinted(tower: Tower, place: Place, now: Time, wanted: Tint) -> List<Text> {
  var names = List<Text>()
  for bell, warnings in forecast(tower, place, now, :medium) {
    if tint(warnings) == wanted { names.push(note_name(bell)) }
  }

  names
}

test "nothing is tinted in a silent tower" { expect tinted(Tower(), door, 0, :clear).size == 25 }

test "after a C, its octaves, its fifth and its major sixth are clear" {
  expect tinted(tower_after([(0, 0)]), door, 0, :clear).filter(name => name.ends_with("4"))
    == ["C4", "G4", "A4"]
}

test "a major third clashes with the bell's own minor third, and a minor third hardly does" {
  tower = tower_after([(0, 0)])
  expect tinted(tower, door, 0, :rough).has("E4")
  expect tinted(tower, door, 0, :faint).has("E♭4")

  worst = clashes(tower_after([(0, 0), (4, 0)]), door, 0).max_by(clash => clash.harshness())
  expect worst?.lower.partial == some(:tierce) and worst?.upper.partial == some(:prime)
}

test "a warning ends with the overtone that caused it" {
  // After ten seconds only the hum is left, and only the hum of C♯ is next to it.
  tower = tower_after([(0, 0)])
  expect tinted(tower, door, 10_000, :faint) == ["C♯4"]
  expect tinted(tower, door, 10_000, :clear).size == 24
  expect tinted(tower, Spot.fountain.place, 10_000, :clear).size == 25
}

test harshness {
  0, 4000    => 0
  1, 4000    => 1
  4000, 3000 => 900
}

test "a baton's warnings are the clashes that pulling it makes" (
  attempts: List<Attempt>,
  bell: Bell,
  force: Force,
  place: Place,
) {
  (before, now) = play(attempts.filter(attempt => attempt.bell != bell))
  stroke = Strike { bell, force, at: now }
  var after = copy before
  expect after.strike(stroke)

  warned = forecast(before, place, now, force)[bell]
  made =
    clashes(after, place, now).filter(c => c.lower.strike == stroke or c.upper.strike == stroke)
  expect made.size == warned.size
  expect mud(made) == warned.sum(warning => warning.harshness())
}
