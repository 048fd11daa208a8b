import ./helpers { Attempts, plain_mud, play, tower_after }
import ./square { Spot }

fn moments_in(notes: [(Bell, Time)]) -> List<MuddyMoment> {
  tower = tower_after(notes)
  review(tower, Spot.door.place, tower.strikes).moments
}

test "silence, one note and open fifths have no muddy moments" {
  expect moments_in([]).is_empty() and moments_in([(0, 0)]).is_empty()
  expect moments_in([(0, 0), (7, 100), (19, 200)]).is_empty()
}

test "the three muddiest moments come worst first" {
  // These are a minor third, a semitone, a major third and a whole tone, with silence between.
  moments = moments_in([
    (0, 0), (3, 0), (0, 20_000), (1, 20_000), (0, 40_000), (4, 40_000), (0, 60_000), (2, 60_000),
  ])
  expect moments.map(moment => moment.at) == [20_000, 40_000, 60_000]
}

test "one muddle is marked once, at its worst" {
  expect moments_in([(0, 0), (1, 100), (2, 200)]).map(moment => moment.at) == [200]
  expect moments_in([(0, 0), (1, 0), (12, 1499)]).size == 1
  expect moments_in([(0, 0), (1, 0), (12, 1500)]).size == 2
}

test "the bell that clashes with both of the others is the most to blame" {
  // C and G are clear of each other, and F♯ is next to G. The C6 has faded by then.
  [moment] = moments_in([(24, 0), (0, 9000), (7, 9000), (6, 9000)]) else panic("not one moment")
  expect culprits(moment.clashes).map(culprit => culprit.bell) == [6, 7, 0]
}

test "no instant is muddier than the review's first moment" (attempts: Attempts, place: Place) {
  (tower, end) = play(attempts)
  found = review(tower, place, tower.strikes)
  for taken in found.readings {
    expect taken.mud == plain_mud(tower.strikes, place, taken.at)
  }

  worst = found.moments.first().map(moment => mud(moment.clashes)) else 0
  for at in 0..end + 3000 by 997 { expect plain_mud(tower.strikes, place, at) <= worst }
}

test "a moment's lead-up, played in a silent tower, makes the same clashes" (
  attempts: Attempts,
  place: Place,
) {
  (tower, _) = play(attempts)
  for moment in review(tower, place, tower.strikes).moments {
    var again = Tower()
    for strike in lead_up(tower, moment) { expect again.strike(strike) }
    expect clashes(again, place, moment.at) == moment.clashes
  }
}
