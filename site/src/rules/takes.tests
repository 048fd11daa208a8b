import ./bells { Bell }

fn strike(edit takes: Takes, edit tower: Tower, bell: Bell, at: Time) {
  expect tower.strike(Strike { bell, force: :medium, at })
  takes.record(tower)
}

fn spans(takes: Takes) -> List<(Time, Time)> {
  takes.all.map(each_take => (each_take.from, each_take.to))
}

test "a new take begins once the last has died away" {
  var takes = Takes(), tower = Tower()
  for at in [500, 14_499, 28_499] { strike(edit takes, edit tower, 0, at) }
  expect spans(takes) == [(500, 14_499), (28_499, 28_499)]
}

test "a cut leaves no empty take, however often it's made" {
  var takes = Takes(), tower = Tower()
  takes.cut()
  strike(edit takes, edit tower, 0, 0)
  takes.cut("Rounds")
  takes.cut("Quarters")
  strike(edit takes, edit tower, 1, 100)
  expect takes.all.map(made => "{made.number} {made.title}") == ["1 Your playing", "2 Quarters"]
}

test "a full take runs on into another, even in the middle of a chord" {
  var takes = Takes(), tower = Tower()
  for i in 0..240 { strike(edit takes, edit tower, 0, 1000 * i) }
  strike(edit takes, edit tower, 7, 239_000)
  expect spans(takes) == [(0, 239_000), (239_000, 239_000)]
  expect takes.all.map(made => made.strikes(tower).size) == [240, 1]
  expect takes.all[1].strikes(tower)[0].bell == 7
}
