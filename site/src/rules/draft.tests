import ../words
import ./bells { note_name }
import ./helpers { Attempts, Press, arpeggio, draft_of, go_to, link_of, play, press }
import ./links
import ./pegs { Peg }
import ./score { Pair }

fn pair(earlier: Size, later: Size, apart: Int) -> Pair { Pair { earlier, later, apart } }

// Unless a strike is removed, a fault's positions are also its places in the draft.
fn refused(fault: Fault) -> Refusal { Refusal { fault, places: fault.positions() } }

test "a draft is numbered one above the highest" {
  score = draft_of(arpeggio).score
  expect Draft("Greensleeves", score, []).name() == "Draft 1: Greensleeves"
  expect Draft("Greensleeves", score, [2, 7, 3]).name() == "Draft 8: Greensleeves"
}

test "no change brings a bell back before its clapper" {
  var draft = draft_of("0.0.1-300.4.1-520.0.1")
  draft.change(1, :narrow)
  expect link_of(draft) == "0.0.1-200.4.1-520.0.1"
  expect draft.change(each(1, 2), :narrow) fails refused(:clapper(0, pair(0, 2, 620)))
  expect draft.change(1, :bell(0)) fails refused(:clapper(0, pair(0, 1, 200)))
  expect draft.change(0, :bell(4)) fails refused(:clapper(4, pair(0, 1, 200)))
  expect link_of(draft) == "0.0.1-200.4.1-520.0.1"
}

test "no change leaves a gap of 14 s, or no strike" {
  var draft = draft_of("0.0.2-7000.4.1-6900.7.1")
  draft.change(1, :remove)
  expect link_of(draft) == "0.0.2-13900.7.1"
  expect draft.change(1, :widen) fails refused(:long_gap(pair(0, 1, 14_000)))
  draft.change(0, :remove)
  expect link_of(draft) == "0.7.1"
  expect draft.change(0, :remove) fails refused(:no_strikes)

  var slower = draft_of("0.0.2-7000.4.1-7000.7.1")
  expect slower.change(1, :remove) fails Refusal {
    fault: :long_gap(pair(0, 1, 14_000)),
    places: [0, 2],
  }
}

test "narrowing stops at no gap, and the first strike has none to change" {
  var draft = draft_of("0.0.1-40.4.1")
  draft.change(0, each(Change.widen, Change.narrow))
  expect link_of(draft) == "0.0.1-40.4.1"
  for _ in 0..2 { draft.change(1, :narrow) }
  expect link_of(draft) == "0.0.1-0.4.1"
  draft.change(1, :widen)
  expect link_of(draft) == "0.0.1-100.4.1"
}

test "a strike is altered while its touch or bell differs from its own first copy" {
  var draft = draft_of(arpeggio)
  draft.change(0, :remove)
  draft.change(1, :widen)
  expect draft.altered().is_empty()
  draft.change(0, :bell(3))
  draft.change(2, :touch(:hard))
  expect draft.altered().map(strike => strike.bell) == [3, 11]
  draft.change(0, :bell(4))
  expect draft.altered().map(strike => strike.bell) == [11]
}

test "a tempo rounds each strike's time, and not each gap" {
  var draft = draft_of(arpeggio)
  go_to(edit draft, 150)
  draft.change_tempo(:faster)
  expect draft.tempo == 150 and link_of(draft) == "0.0.2-333.4.1-334.7.1-333.11.0"
  expect draft.altered().is_empty()

  // The times are counted from the new first strike before they're rounded.
  draft.change(0, :remove)
  expect link_of(draft) == "0.4.1-333.7.1-334.11.0"
}

test "no tempo brings a bell back before its clapper, or leaves a gap of 14 s" {
  var quick = draft_of("0.0.1-792.0.1")
  quick.change_tempo(:faster)
  expect quick.change_tempo(:faster) fails refused(:clapper(0, pair(0, 1, 660)))
  expect quick.tempo == 110 and link_of(quick) == "0.0.1-720.0.1"

  var slow = draft_of("0.0.1-11200.4.1")
  slow.change_tempo(:slower)
  expect slow.change_tempo(:slower) fails refused(:long_gap(pair(0, 1, 14_000)))
  expect slow.tempo == 90 and link_of(slow) == "0.0.1-12444.4.1"
}

test "a change is judged as it's played, whether or not that could be done at 100%" {
  var slowed = draft_of("0.0.1-776.0.1")
  go_to(edit slowed, 80)
  for _ in 0..2 { slowed.change(1, :narrow) }
  expect link_of(slowed) == "0.0.1-720.0.1"
  expect slowed.change(1, :narrow) fails refused(:clapper(0, pair(0, 1, 595)))
  expect slowed.change_tempo(:faster) fails refused(:clapper(0, pair(0, 1, 640)))

  var quickened = draft_of("0.0.1-800.4.1-7000.7.1-7000.11.1")
  go_to(edit quickened, 120)
  expect quickened.change(1, :bell(0)) fails refused(:clapper(0, pair(0, 1, 667)))
  quickened.change(2, :remove)
  expect link_of(quickened) == "0.0.1-667.4.1-11666.11.1"
  expect go_to(edit quickened, 100) fails refused(:long_gap(pair(1, 2, 14_000)))
}

test "a change is refused if rounding alone would bring a later bell back too soon" {
  // At 110%, the C4s are 719.09 ms apart before they're rounded.
  var draft = draft_of("0.4.1-105.0.1-791.0.1")
  draft.change_tempo(:faster)
  expect link_of(draft) == "0.4.1-95.0.1-720.0.1"
  expect draft.change(1, :widen) fails refused(:clapper(0, pair(1, 2, 719)))
  expect draft.change(0, :remove) fails Refusal {
    fault: :clapper(0, pair(0, 1, 719)),
    places: [1, 2],
  }
}

test "going to any other tempo and straight back leaves a draft as it was" (
  copied: Attempts,
  presses: List<Press>,
  other: Tempo,
) {
  var draft = Draft("Test", Score.of(play(copied).0.strikes) catch _ { return }, [])
  for pressed in presses {
    _ = press(edit draft, pressed) catch _ {}
  }

  before = copy draft
  _ = go_to(edit draft, other) catch _ {}
  go_to(edit draft, before.tempo)
  expect draft == before
}

// This is a plain model of a draft, with its written gaps.
data Plain { pegs: List<Peg>, tempo: Int }

fn Plain.after(self, pressed: Press) -> Plain {
  var pegs = @pegs, tempo = @tempo
  match pressed {
    :tempo(:slower) => tempo = max(tempo - 10, 50)
    :tempo(:faster) => tempo = min(tempo + 10, 150)
    :strike(number, change) => {
      index = Int(number) % pegs.size
      match change {
        :touch(force) => pegs[index].force = force
        :bell(bell) => pegs[index].bell = bell
        :widen => pegs[index].gap += 100
        :narrow => pegs[index].gap = max(pegs[index].gap - 100, 0)
        :remove => {
          removed = pegs.remove(index)
          if index < pegs.size { pegs[index].gap += removed.gap }
        }
      }
    }
  }

  if not pegs.is_empty() { pegs[0].gap = 0 }
  Plain { pegs, tempo }
}

// Gives none if it can't be played.
fn Plain.link(self) -> Text? {
  if @pegs.is_empty() { return none }
  var played = List<Peg>(), written = 0, now = 0, clapper_back = List.filled(25, 0)
  for peg in @pegs {
    written += peg.gap
    (whole, rest) = (written * 100 / @tempo, written * 100 % @tempo)
    gap = whole + (if 2 * rest >= @tempo { 1 } else { 0 }) - now
    now += gap
    if gap >= 14_000 or now < clapper_back[peg.bell] { return none }
    clapper_back[peg.bell] = now + 720 - 25 * peg.bell
    played.push(Peg { ..peg, gap })
  }

  links.write(played)
}

// Why a press is refused, from trying every pair of the strikes that it would leave.
fn Plain.reason_against(self, pressed: Press) -> Text {
  var numbers = List<Int>.filled_by(@pegs.size, i => i + 1)
  if pressed is :strike(number, :remove) { _ = numbers.remove(Int(number) % @pegs.size) }
  Plain { pegs, tempo } = @after(pressed)
  times = List<Int>.filled_by(
    pegs.size,
    i => (200 * pegs[..i + 1].sum(peg => Int(peg.gap)) + tempo) / (2 * tempo),
  )
  for later, peg in pegs {
    for earlier in 0..later {
      (apart, needed) = (times[later] - times[earlier], 720 - 25 * peg.bell)
      named = "strikes {numbers[earlier]} and {numbers[later]} would be"
      if earlier == later - 1 and apart >= 14_000 {
        return "{named} {(F64(apart) / 1000.0).to_fixed(1)} s apart, and each gap has to be under 14 s"
      }

      if pegs[earlier].bell == peg.bell and apart < needed {
        return "{named} {apart} ms apart, and {note_name(peg.bell)}'s clapper needs {needed} ms to return"
      }
    }
  }

  "no strike would be left"
}

test "changes and their refusals match a plain model" (presses: List<Press>) {
  // The first is near every limit at 100%, and the others are at 50% and 150%.
  (link, tempo) = each(
    ("0.0.2-40.1.1-0.24.0-150.24.1-560.0.1-7000.1.2-6950.2.0-13850.0.1-100.1.1", 100),
    ("0.0.2-41.1.1-0.24.0-150.24.1-560.0.1-3501.1.2-3450.2.0-6950.0.1-101.1.1", 50),
    ("0.0.2-1.1.1-1.24.0-181.24.1-897.0.1-10501.1.2-10450.2.0-13850.0.1-101.1.1", 150),
  )
  var draft = draft_of(link), plain = Plain { pegs: links.parse(link) else [], tempo }
  go_to(edit draft, tempo)
  for pressed in presses {
    if plain.after(pressed).link() is none {
      var said = "It wasn't refused."
      _ = press(edit draft, pressed) catch why { said = words.refusal(why) }
      expect said == "That change is refused: {plain.reason_against(pressed)}."
    } else {
      press(edit draft, pressed)
      plain = plain.after(pressed)
    }

    expect link_of(draft) == plain.link() and draft.score.strikes()[0].at == 0
    expect draft.tempo == plain.tempo
  }
}
