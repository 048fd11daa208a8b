import ./helpers { Attempt }

test "a link gives back the pegs that were written" (first: Attempt, rest: List<Attempt>) {
  attempts = [first] + rest[..min(rest.size, 239)]
  pegs = attempts.map(attempt => Peg { gap: attempt.gap, bell: attempt.bell, force: attempt.force })
  expect parse(write(pegs)) == pegs
}

test "a damaged link is refused" {
  expect parse(each("", "0.0", "0.0.1-", "0.25.1", "0.0.3", "14000.0.1", "x.0.1", "0.0.1.1"))
    is none
}

test "a link holds a full take, and no more" {
  peg = Peg { gap: 13_999, bell: 24, force: :hard }
  expect parse(write(List.filled(240, peg))) is not none
  expect parse(write(List.filled(241, peg))) is none
}
