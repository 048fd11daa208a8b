import ./helpers { Attempts, Press, arpeggio, draft_of, go_to, play, press }
import ./pegs { pegs_for }
import ./square { Spot }
import ./takes { Takes }
import ./tower { Strike, Time }

test "the first copy and the present draft are judged at one place, over one span" {
  var draft = draft_of(arpeggio)
  draft.change(0, :remove)
  found = Forecast.of(draft, Spot.door.place)
  expect (found.first.worst, found.now.worst) == (46, 15) and found.span.length == 4500
  for _ in 0..6 { draft.change(1, :widen) }
  expect Forecast.of(draft, Spot.fountain.place).first.worst == 17
  expect Forecast.of(draft, Spot.fountain.place).span.length == 4600
}

test "the first copy is judged at 100%, whatever the draft's tempo" {
  var draft = draft_of(arpeggio)
  before = Forecast.of(draft, Spot.door.place)
  go_to(edit draft, 150)
  found = Forecast.of(draft, Spot.door.place)
  expect found.first == before.first and found.now.worst == 54
  go_to(edit draft, 50)
  expect Forecast.of(draft, Spot.door.place).span.length == 6000
}

test "with no clash, the figure is 0" {
  found = Forecast.of(draft_of("0.0.2-100.7.2"), Spot.door.place)
  expect found.first.worst == 0 and found.now.worst == 0 and found.advice.is_empty()
}

// The moment as it would be if everything came later.
fn delayed(moment: MuddyMoment, delay: Int) -> MuddyMoment {
  var later = moment
  later.at += delay
  for edit clash in later.clashes {
    clash.lower.strike.at += delay
    clash.upper.strike.at += delay
  }

  later
}

test "any draft, played from silence, makes one take with just the moments that were forecast" (
  earlier: Attempts,
  copied: Attempts,
  presses: List<Press>,
  place: Place,
) {
  score = Score.of(play(copied).0.strikes) catch _ { return }
  var draft = Draft("Test", score, [])
  for pressed in presses {
    _ = press(edit draft, pressed) catch _ {}
  }

  var takes = Takes()
  (before, end) = play(earlier)
  for strike in before.strikes { expect takes.strike(strike) }
  takes.cut()
  start = end + 14_000
  var now: Time = start
  for peg in pegs_for(draft.score.strikes()) {
    now += peg.gap
    expect takes.strike(Strike { bell: peg.bell, force: peg.force, at: now })
  }

  played = takes.all.last() else panic("no take was made")
  expect played.from == start and played.size == draft.origins.size
  expect review(takes.tower, place, played.strikes(takes.tower)).moments
    == Forecast.of(draft, place).now.moments.map(moment => delayed(moment, start))
}
