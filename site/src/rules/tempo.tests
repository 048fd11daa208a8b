test "a time is rounded to the nearest millisecond, with halves up" {
  expect [0, 1, 2, 250, 500].map(at => played_time(at, 80)) == [0, 1, 3, 313, 625]
  expect [1, 2, 500, 1000, 1500].map(at => played_time(at, 150)) == [1, 1, 333, 667, 1000]
  expect played_time(3, 120) == 3 and played_time(7, 50) == 14 and played_time(7, 100) == 7
}

test "the tempo moves by 10, from 50 to 150" {
  expect nudged(100, :slower) == 90 and nudged(100, :faster) == 110
  expect nudged(60, :slower) == 50 and nudged(50, :slower) is none
  expect nudged(140, :faster) == 150 and nudged(150, :faster) is none
}
