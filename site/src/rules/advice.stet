// Which strikes it would help most to soften, for one muddy moment of a draft.
import ./clashes { clashes, mud, mud_figure }
import ./draft { changed }
import ./review { MuddyMoment, strikes_in }
import ./score { Score }
import ./square { Place }
import ./tower { Time }

const most_offers = 3

// `left` is the figure that the moment would have if the strike at `index` alone were Soft.
pub data Offer { index: Size, left: Int }

fn left_if_soft(score: Score, index: Size, place: Place, at: Time) -> Int {
  require index < score.strikes().size

  softened = Score.of(changed(score.strikes(), index, :touch(:soft))) catch _ {
    panic("a change of touch was refused")
  }

  mud_figure(mud(clashes(softened.tower, place, at)))
}

spec fn comes_before(one: Offer, other: Offer) -> Bool {
  one.left < other.left or (one.left == other.left and one.index < other.index)
}

pub fn offers(score: Score, place: Place, moment: MuddyMoment) -> List<Offer> {
  spec figure = mud_figure(mud(moment.clashes))
  claim result.size <= 3
  claim every offer in result {
    offer.index < score.strikes().size
      and offer.left == left_if_soft(score, offer.index, place, moment.at)
      and offer.left < figure
  }

  claim every i in 1..result.size { comes_before(result[i - 1], result[i]) }

  // A strike that has a part in the moment, and would help, is only passed over for three better.
  claim every index in 0..score.strikes().size {
    if strikes_in(moment.clashes).has(score.strikes()[index]) {
      offer = Offer { index, left: left_if_soft(score, index, place, moment.at) }
      offer.left >= figure
        or result.has(offer)
        or (result.size == 3 and comes_before(result[2], offer))
    }
  }

  (shown, involved) = (mud_figure(mud(moment.clashes)), strikes_in(moment.clashes))
  var found = List<Offer>()
  for index, strike in score.strikes() {
    invariant every later in 0..found.size {
      found[later].index < index
        and every earlier in 0..later { found[earlier].index < found[later].index }
    }

    invariant every done in 0..index {
      if involved.has(score.strikes()[done]) {
        offer = Offer { index: done, left: left_if_soft(score, done, place, moment.at) }
        offer.left >= shown or found.has(offer)
      }
    }

    // Softening a strike that's in none of the clashes would leave them all as they are.
    if not involved.has(strike) { continue }
    left = left_if_soft(score, index, place, moment.at)
    if left < shown { found.push(Offer { index, left }) }
  }

  found.sort_by(offer => (offer.left, offer.index))
  found.truncate(most_offers)
  found
}
