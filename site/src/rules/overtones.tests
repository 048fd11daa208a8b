import ./helpers { Attempt, play, tower_after }
import ./square { Spot }
import ./tower { Force }

fn partials(overtones: [Overtone]) -> List<Partial> { overtones.map(overtone => overtone.partial) }

test "a bell starts with every overtone, and ends with only its hum" {
  tower = tower_after([(0, 1000)])
  door = Spot.door.place
  expect audible(tower, door, 999).is_empty()
  expect partials(audible(tower, door, 1000)) == Partial.all
  expect partials(audible(tower, door, 9000)) == [:hum, :tierce]
  expect partials(audible(tower, door, 11_000)) == [:hum]
  expect audible(tower, door, 13_000).is_empty()
}

test "an overtone's loudness is what's left above the noise" {
  // The door is 30 m from the belfry, which costs 1.94 dB. So after two seconds, the hum has
  // 68 - 4 for a medium stroke - 2 × 3.2 - 1.94 - 26 of murmur.
  strike = Strike { bell: 0, force: :medium, at: 0 }
  expect loudness(strike, :hum, Spot.door.place, 2000) == 2966
}

test "the fountain drowns a tierce that can still be heard at the door, and spares the hum" {
  tower = tower_after([(0, 0)])
  expect audible(tower, Spot.door.place, 7000).size == 2
  expect partials(audible(tower, Spot.fountain.place, 7000)) == [:hum]
  expect audible(tower, Spot.fountain.place, 6000).map(overtone => overtone.loudness) == [777]
  expect audible(tower, Spot.fountain.place, 9000).is_empty()
}

test "a soft stroke doesn't quiet what a hard one left ringing" {
  (hard, soft) =
    (Strike { bell: 0, force: :hard, at: 0 }, Strike { bell: 0, force: :soft, at: 1000 })
  var tower = Tower()
  expect tower.strike(hard) and tower.strike(soft)

  // Only the two highest overtones lose more than a soft stroke's 11 dB in a second.
  strikes = audible(tower, Spot.door.place, 1000).map(overtone => overtone.strike)
  expect strikes == [hard, hard, hard, hard, hard, soft, soft]
}

test "each bell has at most one of each overtone" (attempts: List<Attempt>, place: Place) {
  (tower, now) = play(attempts)
  names = audible(tower, place, now).map(overtone => (overtone.strike.bell, overtone.partial))
  expect Set.of(names).size == names.size
}

// This is README.md's table: a hard stroke's level, and what C4 and C6 lose of it in a second.
table documented(partial: Partial) -> (Int, Int, Int) {
  :hum     => (6800, 320, 800)
  :prime   => (7100, 560, 1400)
  :tierce  => (7200, 470, 1175)
  :quint   => (5200, 800, 2000)
  :nominal => (7500, 760, 1900)
  :twelfth => (6500, 1300, 3250)
  :octave  => (6100, 1900, 4750)
}

test "every overtone of every bell starts and fades as README.md says" {
  for bell in 0..25 {
    for partial in Partial.all {
      (start, slowest, fastest) = documented(partial)
      rate = slowest + (fastest - slowest) * bell / 24
      for (force, softening) in [(Force.hard, 0), (Force.medium, 400), (Force.soft, 1100)] {
        strike = Strike { bell, force, at: 500 }
        for seconds in 0..=14 {
          expect level_at_bell(strike, partial, 500 + 1000 * seconds)
            == start - softening - rate * seconds
        }
      }
    }
  }
}

test "a hard C6 fades to six overtones, then to its hum, and then to nothing" {
  var tower = Tower()
  expect tower.strike(Strike { bell: 24, force: :hard, at: 0 })
  door = Spot.door.place
  expect audible(tower, door, 1000).map(overtone => (overtone.partial, Int(overtone.loudness))) == [
    (:hum, 3161), (:prime, 2816), (:tierce, 3130), (:quint, 290), (:nominal, 2671), (:twelfth, 295),
  ]
  expect partials(audible(tower, door, 4900)) == [:hum]
  expect audible(tower, door, 5100).is_empty()
}
