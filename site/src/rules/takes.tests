fn spans(takes: Takes) -> List<(Time, Time)> {
  takes.all.map(each_take => (each_take.from, each_take.to))
}

test "a new take begins once the last has died away" {
  var takes = Takes()
  for at in [500, 14_499, 28_499] { takes.record(at) }
  expect spans(takes) == [(500, 14_499), (28_499, 28_499)]
}

test "a cut leaves no empty take, however often it's made" {
  var takes = Takes()
  takes.cut()
  takes.record(0)
  takes.cut("Rounds")
  takes.cut("Quarters")
  takes.record(100)
  expect takes.all.map(made => "{made.number} {made.title}") == ["1 Your playing", "2 Quarters"]
}

test "a full take runs on into another" {
  var takes = Takes()
  for at in 0..241 { takes.record(at) }
  expect spans(takes) == [(0, 239), (240, 240)]
}
