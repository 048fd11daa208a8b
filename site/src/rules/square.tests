test "a sound loses 6 decibels at twice the distance" {
  // The hum of the middle bell isn't touched by the air or the tower's shadow. At (50, 42) the
  // belfry is 48.4 m away, against 24 m at its foot, and 20 log(48.4 / 24) is 6.09.
  expect tower.loss(12, :hum) == 0
  expect Place { x: 50, y: 42 }.loss(12, :hum) == 609
}

test "the west side favors the heavy bells, and the east side the light ones" {
  (west, east) = (Spot.west.place, Spot.east.place)
  expect west.loss(0, :prime) + 1000 < east.loss(0, :prime)
  expect east.loss(24, :prime) + 1000 < west.loss(24, :prime)
  expect west.loss(12, :prime) == east.loss(12, :prime)
}

test "the arcade's roof muffles the high overtones, and lets the low ones through" {
  (outside, inside) = (Place { x: 50, y: 65 }, Place { x: 50, y: 66 })
  expect inside.loss(0, :hum) - outside.loss(0, :hum) < 20
  expect inside.loss(0, :octave) - outside.loss(0, :octave) > 1000
}

test "the fountain is noisy only within its reach" {
  expect fountain.full_noise() == 4400
  expect Place { x: 61, y: 42 }.full_noise() == 3500
  expect Place { x: 52, y: 42 }.full_noise() == 2600
}

test "the fountain spares low tones" {
  // These are C3, C4, C5, F♯5 and C8.
  pitches: List<Pitch> = [-12, 0, 12, 18, 48]
  expect pitches.map(pitch => Spot.fountain.place.noise(pitch)) == [2600, 2688, 3408, 3768, 3768]
  expect pitches.map(pitch => fountain.noise(pitch)) == [2600, 3320, 4040, 4400, 4400]
}

test "beyond the fountain's reach, every pitch has just the murmur" (place: Place, pitch: Pitch) {
  if place.meters_to(fountain) >= 18.0 { expect place.noise(pitch) == 2600 }
}

test "a point outside the square is brought to its edge" {
  expect Place.nearest(-5, 500) == Place { x: 0, y: 76 }
}

test "a loss adds up the distance, the air, the roof and the tower's shadow" {
  // From (10, 70) the belfry is 84.12 m away, which costs 10.89 dB. The nominal of C6 is three
  // octaves up, so the air takes 3.79 and the roof 15. The bearing is 40 in 84.12, so the stone
  // takes 7.61. The hum of C4 is low and hangs on this side, so it loses none of those three.
  expect Place { x: 10, y: 70 }.loss(24, :nominal) == 3729
  expect Place { x: 10, y: 70 }.loss(0, :hum) == 1089
}

test "a hard stroke's hum can be heard everywhere, and a higher overtone never loses less" {
  bell: Bell = each(0, 12, 24)
  for x in 0..=width {
    for y in 0..=depth {
      place = Place { x, y }
      losses = Partial.all.map(partial => place.loss(bell, partial))
      expect losses == losses.sorted() and Partial.hum.strength - losses[0] > place.full_noise()
    }
  }
}
