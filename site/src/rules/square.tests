test "a sound loses 6 decibels at twice the distance" {
  // The hum of the middle bell isn't touched by the air or the tower's shadow. At (50, 42) the
  // belfry is 48.4 m away, against 24 m at its foot, and 20 log(48.4 / 24) is 6.09.
  expect tower.loss(12, :hum) == 0
  expect Place { x: 50, y: 42 }.loss(12, :hum) == 609
}

test "the west side favors the heavy bells, and the east side the light ones" {
  (west, east) = (Spot.west.place, Spot.east.place)
  expect west.loss(0, :prime) + 1000 < east.loss(0, :prime)
  expect east.loss(24, :prime) + 1000 < west.loss(24, :prime)
  expect west.loss(12, :prime) == east.loss(12, :prime)
}

test "the arcade's roof muffles the high overtones, and lets the low ones through" {
  (outside, inside) = (Place { x: 50, y: 65 }, Place { x: 50, y: 66 })
  expect inside.loss(0, :hum) - outside.loss(0, :hum) < 20
  expect inside.loss(0, :octave) - outside.loss(0, :octave) > 1000
}

test "the fountain is noisy only within its reach" {
  expect fountain.noise() == 4400
  expect Place { x: 61, y: 42 }.noise() == 3500
  expect Place { x: 52, y: 42 }.noise() == 2600
}

test "a point outside the square is brought to its edge" {
  expect Place.nearest(-5, 500) == Place { x: 0, y: 76 }
}
