import ./bells { note_name }
import ./draft { Draft }
import ./helpers { Attempts, arpeggio, draft_of, plain_mud, play }
import ./square { Spot }

// The offers for the muddiest moment, as in "C4 35".
fn advice_for(draft: Draft, spot: Spot) -> List<Text> {
  strikes = draft.score.strikes()
  moment = review.review(draft.score.tower, spot.place, strikes).moments[0]
  offers(draft.score, spot.place, moment)
    .map(offer => "{note_name(strikes[offer.index].bell)} {offer.left}")
}

test "offers lower the figure as it's shown, lowest first, with ties in the draft's order" {
  var draft = draft_of(arpeggio)
  expect advice_for(draft, :door) == ["C4 35", "E4 41", "G4 44"]
  draft.change(0, :touch(:soft))
  expect advice_for(draft, :door) == ["E4 32", "G4 32"]
  expect advice_for(draft, :fountain) == ["G4 7"]
}

test "strikes that are already soft get no offer" {
  expect advice_for(draft_of("0.0.0-0.1.0"), :door).is_empty()
}

test "the offers match a plain model that tries every strike" (attempts: Attempts, place: Place) {
  (tower, _) = play(attempts)
  score = Score.of(tower.strikes) catch _ { return }
  strikes = score.strikes()
  for moment in review.review(score.tower, place, strikes).moments {
    var expected = List<Offer>()
    for index in 0..strikes.size {
      var softened = copy strikes
      softened[index].force = :soft
      left = (plain_mud(softened, place, moment.at) + 99) / 100
      if left < (plain_mud(strikes, place, moment.at) + 99) / 100 {
        expected.insert(expected.count(other => other.left <= left), Offer { index, left })
      }
    }

    expect offers(score, place, moment) == expected[..min(expected.size, 3)]
  }
}
