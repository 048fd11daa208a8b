import ./helpers { arpeggio, draft_of, link_of }
import ./links
import ./tunes { Peg }

test "a draft is numbered one above the highest" {
  score = draft_of(arpeggio).score
  expect Draft("Greensleeves", score, []).name() == "Draft 1: Greensleeves"
  expect Draft("Greensleeves", score, [2, 7, 3]).name() == "Draft 8: Greensleeves"
}

test "no change brings a bell back before its clapper" {
  var draft = draft_of("0.0.1-300.4.1-520.0.1")
  draft.change(1, :narrow)
  expect link_of(draft) == "0.0.1-200.4.1-520.0.1"
  expect draft.change(each(1, 2), :narrow) fails Refusal.clapper(0)
  expect draft.change(1, :bell(0)) fails Refusal.clapper(0)
  expect draft.change(0, :bell(4)) fails Refusal.clapper(4)
  expect link_of(draft) == "0.0.1-200.4.1-520.0.1"
}

test "no change leaves a gap of 14 s, or no strike" {
  var draft = draft_of("0.0.2-7000.4.1-6900.7.1")
  draft.change(1, :remove)
  expect link_of(draft) == "0.0.2-13900.7.1"
  expect draft.change(1, :widen) fails Refusal.long_gap(14_000)
  draft.change(0, :remove)
  expect link_of(draft) == "0.7.1"
  expect draft.change(0, :remove) fails Refusal.no_strikes

  var slower = draft_of("0.0.2-7000.4.1-7000.7.1")
  expect slower.change(1, :remove) fails Refusal.long_gap(14_000)
}

test "narrowing stops at no gap, and the first strike has none to change" {
  var draft = draft_of("0.0.1-40.4.1")
  draft.change(0, each(Change.widen, Change.narrow))
  expect link_of(draft) == "0.0.1-40.4.1"
  for _ in 0..2 { draft.change(1, :narrow) }
  expect link_of(draft) == "0.0.1-0.4.1"
  draft.change(1, :widen)
  expect link_of(draft) == "0.0.1-100.4.1"
}

test "a strike is altered while its touch or bell differs from its own first copy" {
  var draft = draft_of(arpeggio)
  draft.change(0, :remove)
  draft.change(1, :widen)
  expect draft.altered().is_empty()
  draft.change(0, :bell(3))
  draft.change(2, :touch(:hard))
  expect draft.altered().map(strike => strike.bell) == [3, 11]
  draft.change(0, :bell(4))
  expect draft.altered().map(strike => strike.bell) == [11]
}

// This is a plain model of a change, on gaps. It gives none for a refusal.
fn plainly_changed(was: [Peg], index: Size, change: Change) -> List<Peg>? {
  var pegs: List<Peg> = was
  match change {
    :touch(force) => pegs[index].force = force
    :bell(bell) => pegs[index].bell = bell
    :widen => pegs[index].gap += 100
    :narrow => pegs[index].gap = max(pegs[index].gap - 100, 0)
    :remove => {
      removed = pegs.remove(index)
      if index < pegs.size { pegs[index].gap += removed.gap }
    }
  }

  if pegs.is_empty() { return none }
  pegs[0].gap = 0
  var now = 0, clapper_back = List.filled(25, 0)
  for peg in pegs {
    now += peg.gap
    if peg.gap >= 14_000 or now < clapper_back[peg.bell] { return none }
    clapper_back[peg.bell] = now + 720 - 25 * peg.bell
  }

  pegs
}

test "changes match a plain model" (changes: List<(u8, Change)>) {
  // These are near every limit.
  link = "0.0.2-40.1.1-0.24.0-150.24.1-560.0.1-7000.1.2-6950.2.0-13850.0.1-100.1.1"
  var draft = draft_of(link), pegs = links.parse(link) else []
  for (number, change) in changes {
    index = Int(number) % pegs.size
    if plainly_changed(pegs, index, change) is some(expected) {
      draft.change(index, change)
      pegs = expected
    } else {
      expect draft.change(index, change) fails _
    }

    expect link_of(draft) == links.write(pegs) and draft.score.strikes()[0].at == 0
  }
}
