fn medium(bell: Bell, at: Time) -> Strike { Strike { bell, force: :medium, at } }

test "a bell strikes again at the instant that its clapper is back, and no sooner" {
  var tower = Tower()
  expect tower.strike(medium(0, 1000))
  expect tower.clapper_wait(0, 1500) == 220
  expect not tower.strike(medium(0, 1719))
  expect tower.strike(medium(0, 1720))
  expect tower.strikes == [medium(0, 1000), medium(0, 1720)]
}

test "a chord strikes at one instant, but one bell can't strike twice in it" {
  var tower = Tower()
  expect tower.strike(medium(0, 0)) and tower.strike(medium(24, 0))
  expect not tower.strike(medium(24, 0))
}

test "a light clapper is back while a heavy one is still on its way" {
  var tower = Tower()
  expect tower.strike(medium(0, 0)) and tower.strike(medium(24, 0))
  expect tower.strike(medium(24, 120))
  expect not tower.strike(medium(0, 120))
}

test "a strike can't be slipped into the past" {
  var tower = Tower()
  expect tower.strike(medium(5, 5000))
  expect not tower.strike(medium(7, 4999))
}
