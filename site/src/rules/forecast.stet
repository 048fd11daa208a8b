// What a draft would sound like from one place, in a tower that was silent before it began.
import ./advice { Offer, offers }
import ./clashes { clashes, mud, mud_figure }
import ./draft { Draft }
import ./outline { Span }
import ./review { MuddyMoment, Reading, Review, review }
import ./score { Score }
import ./square { Place }

// `worst` is the figure of the muddiest moment, or 0 if there would be no clash.
pub data Judgment { moments: List<MuddyMoment>, worst: Int, outline: List<Reading> }

fn judge(score: Score, place: Place, span: Span) -> Judgment {
  claim result.moments == review(score.tower, place, score.strikes()).moments
  claim is_worst(result.worst, score, place)

  found = review(score.tower, place, score.strikes())
  Judgment {
    moments: found.moments,
    worst: found.moments.first().map(moment => mud_figure(mud(moment.clashes))) else 0,
    outline: span.outline(score.tower, place, found.readings),
  }
}

// No strike has a higher figure as it lands, and one has this, unless it's 0.
spec fn is_worst(figure: Int, score: Score, place: Place) -> Bool {
  (every strike in score.strikes() { mud(clashes(score.tower, place, strike.at)) <= 100 * figure })
    and (figure == 0 or any strike in score.strikes() {
      mud(clashes(score.tower, place, strike.at)) > 100 * (figure - 1)
    })
}

// `first` judges the draft as it was first copied. `advice` has the offers for each moment of
// `now`.
pub data Forecast {
  draft: Draft,
  place: Place,
  span: Span,
  first: Judgment,
  now: Judgment,
  advice: List<List<Offer>>,
}

pub fn Forecast.of(draft: Draft, place: Place) -> Forecast {
  claim result.draft == draft and result.place == place
  claim result.now.moments == review(draft.score.tower, place, draft.score.strikes()).moments
  claim is_worst(result.first.worst, draft.first, place)
  claim is_worst(result.now.worst, draft.score, place)
  claim result.advice == result.now.moments.map(moment => offers(draft.score, place, moment))

  span = Span.of(0, max(draft.first.end(), draft.score.end()))
  now = judge(draft.score, place, span)
  advice = now.moments.map(moment => offers(draft.score, place, moment))
  Forecast { draft, place, span, first: judge(draft.first, place, span), now, advice }
}
