// The strokes that a hand makes as it passes these (y, time) points, after pressing at a y of 0.
fn strokes(path: [(F64, F64)]) -> List<Force> {
  var pull = Pull(1, 0.0), made = List<Force>()
  for (y, time) in path {
    if pull.follow(y, time, false) is some(force) { made.push(force) }
  }

  made
}

test "a quicker pull strikes harder, however long the hand rested first" {
  expect strokes([(12.0, 5000.0), (40.0, 5030.0)]) == [:hard]
  expect strokes([(12.0, 5000.0), (40.0, 5100.0)]) == [:medium]
  expect strokes([(12.0, 5000.0), (40.0, 5400.0)]) == [:soft]
}

test "half a pull doesn't strike" {
  expect strokes([(20.0, 0.0), (39.0, 10.0), (0.0, 20.0)]).is_empty()
}

test "a hand that trembles at the bottom strikes once" {
  expect strokes([(45.0, 0.0), (30.0, 10.0), (50.0, 20.0)]) == [:hard]
}

test "a hand that has gone far past the bottom only needs to come up by the baton's travel" {
  expect strokes([(300.0, 0.0), (260.0, 500.0), (300.0, 900.0)]) == [:hard, :hard]
}
