import test_tabs { BrowserTab, css, open_blank_tab, wait }
import ./helpers {
  arpeggio, click_in_draft, full_take, go_to, in_draft, link_from, offers, open_draft,
  open_greensleeves_draft, open_page, pick, picked, summary, take_best_offer, tempo_of, worst,
}

with test_tabs

fn strikes(tab: BrowserTab) -> List<Text> { in_draft(tab, "[aria-label=Strike] option") }

fn refusal(tab: BrowserTab) -> Text { in_draft(tab, ".refusal").join("") }

// Clicks a button, and expects this reason and no change to the draft.
fn expect_refusal(tab: BrowserTab, button: Str, reason: Str) {
  before = link_from(tab)
  click_in_draft(tab, button)
  expect refusal(tab) == "That change is refused: {reason}." and link_from(tab) == before
}

test "a strike stays picked through its changes, and Undo takes them back one at a time" {
  tab = open_draft(arpeggio)
  var before = List<List<Text>>()
  tab.click("Next strike")
  for (button, expected) in [
    ("Change to Hard", "2. E4 at 0.5 s, Hard"),
    ("Change to C6", "2. C6 at 0.5 s, Hard"),
    ("Widen the gap", "2. C6 at 0.6 s, Hard"),
    ("Narrow the gap", "2. C6 at 0.5 s, Hard"),
    ("Remove this strike", "2. G4 at 1.0 s, Medium"),
  ] {
    before.push(strikes(tab))
    tab.click(button)
    expect picked(tab) == expected
  }

  for expected in before.reversed() {
    tab.click("Undo")
    expect strikes(tab) == expected and picked(tab) == expected[1]
  }

  expect tab.is_disabled("Undo")
}

test "a strike stays picked when an earlier one comes back" {
  tab = open_draft(arpeggio)
  tab.click("Remove this strike")
  pick(tab, 2)
  expect picked(tab) == "2. G4 at 0.5 s, Medium"
  tab.click("Undo")
  expect picked(tab) == "3. G4 at 1.0 s, Medium"
}

test "removing the last strike picks the one before it, until Undo brings it back" {
  tab = open_draft(arpeggio)
  pick(tab, 4)
  tab.click("Remove this strike")
  expect picked(tab) == "3. G4 at 1.0 s, Medium" and worst(tab) == "Worst mud 46 → 25"
  tab.click("Undo")
  expect picked(tab) == "4. B4 at 1.5 s, Soft"
}

test "a change that alters nothing is no step, and the first strike has no gap" {
  tab = open_draft(arpeggio)
  tab.click("Change to Hard")
  tab.click("Change to C4")
  expect ["Undo", "Widen the gap", "Narrow the gap"].all(button => tab.is_disabled(button))
}

test "each draft has its own history, which goes when it's deleted" {
  tab = open_draft(arpeggio)
  tab.click("Remove this strike")
  tab.click("Rework this take")
  expect tab.is_disabled("Undo") and strikes(tab).size == 4
  tab.click("Change to Soft")
  tab.type("Draft", "Draft 1: A friend's take")
  tab.click("Undo")
  expect worst(tab) == "Worst mud 46 → 46" and tab.is_disabled("Undo")
  tab.type("Draft", "Draft 2: A friend's take")
  expect worst(tab) == "Worst mud 46 → 35" and not tab.is_disabled("Undo")

  tab.click("Delete this draft")
  tab.click("Delete")
  tab.click("Rework this take")
  expect worst(tab) == "Worst mud 46 → 46" and tab.is_disabled("Undo")
}

test "a gap of 40 ms is narrowed to none, and widened to 100" {
  tab = open_draft("0.0.1-40.4.1")
  pick(tab, 2)
  tab.click("Narrow the gap")
  expect link_from(tab) == "0.0.1-0.4.1"
  tab.click("Widen the gap")
  expect link_from(tab) == "0.0.1-100.4.1"
}

test "a gap that's widened at 80% is 100 ms wider as written" {
  tab = open_draft(arpeggio)
  go_to(tab, 80)
  pick(tab, 3)
  tab.click("Widen the gap")
  expect link_from(tab) == "0.0.2-625.4.1-750.7.1-625.11.0"
  go_to(tab, 100)
  expect picked(tab) == "3. G4 at 1.1 s, Medium"
  expect link_from(tab) == "0.0.2-500.4.1-600.7.1-500.11.0"
}

test "Widen and Narrow say how far they move the strikes as played" {
  tab = open_draft("0.0.1-500.4.1-90.7.1")
  pick(tab, 2)
  for (percent, step) in [(100, "100 ms"), (80, "125 ms"), (70, "about 143 ms"), (50, "200 ms")] {
    go_to(tab, percent)
    expect tab.attribute("Widen the gap", "title") == "Widen the gap before this strike by {step}"
    expect tab.attribute("Narrow the gap", "title") == "Narrow the gap before this strike by {step}"
  }

  pick(tab, 3)
  expect in_draft(tab, ".gap .hint") == ["Gap before: 180 ms"]
  expect tab.attribute("Narrow the gap", "title") == "Narrow the gap before this strike to nothing"
}

test "a written gap that's played as none can still be narrowed" {
  tab = open_draft("0.0.1-1.4.1-1.7.1")
  go_to(tab, 150)
  pick(tab, 3)
  expect in_draft(tab, ".gap .hint") == ["Gap before: 0 ms"]
  tab.click("Narrow the gap")
  expect tab.is_disabled("Narrow the gap")
  go_to(tab, 100)
  expect link_from(tab) == "0.0.1-1.4.1-0.7.1"
}

test "the arpeggio goes to each end of the tempo's range, and comes back as it was" {
  tab = open_draft(arpeggio)
  go_to(tab, 50)
  expect tab.is_disabled("Slower") and not tab.is_disabled("Faster")
  expect worst(tab) == "Worst mud 46 → 31"
  expect in_draft(tab, ".moment .heading") == ["1 At 3.0 s mud 31", "2 At 1.0 s mud 21"]
  go_to(tab, 150)
  expect tab.is_disabled("Faster") and not tab.is_disabled("Slower")
  expect worst(tab) == "Worst mud 46 → 54"
  expect tab.attribute(css(".first-mud"), "d") == tab.attribute(css("#review .mud"), "d")
  expect link_from(tab) == "0.0.2-333.4.1-334.7.1-333.11.0"
  go_to(tab, 100)
  expect link_from(tab) == arpeggio
}

test "each change of tempo is one step for Undo, among the others" {
  tab = open_draft(arpeggio)
  go_to(tab, 90)
  expect offers(tab)[0].starts_with("Soften C4")
  take_best_offer(tab)
  tab.click("Slower")
  expect worst(tab) == "Worst mud 46 → 29"
  for (figure, percent) in [(32, 90), (45, 90), (46, 100)] {
    tab.click("Undo")
    expect worst(tab) == "Worst mud 46 → {figure}" and tempo_of(tab) == "Tempo {percent}%"
  }

  expect tab.is_disabled("Undo")
}

test "at another tempo a chord stays together, and half a millisecond is rounded up" {
  tab = open_draft("0.0.1-0.4.1-250.7.1-250.12.1")
  go_to(tab, 80)
  expect link_from(tab) == "0.0.1-0.4.1-313.7.1-312.12.1"
}

test "a gap is narrowed as far as C4's clapper allows, and a refusal says why and is no step" {
  tab = open_draft("0.0.1-300.4.1-520.0.1")
  pick(tab, 2)
  tab.click("Narrow the gap")
  expect link_from(tab) == "0.0.1-200.4.1-520.0.1"
  for (button, later, apart) in [("Narrow the gap", 3, 620), ("Change to C4", 2, 200)] {
    expect_refusal(
      tab,
      button,
      "strikes 1 and {later} would be {apart} ms apart, and C4's clapper needs 720 ms to return",
    )
    expect picked(tab) == "2. E4 at 0.2 s, Medium"
    expect in_draft(tab, ".gap .hint") == ["Gap before: 200 ms"]
  }

  tab.click("Undo")
  expect picked(tab) == "2. E4 at 0.3 s, Medium" and tab.is_disabled("Undo") and refusal(tab) == ""
  expect link_from(tab) == "0.0.1-300.4.1-520.0.1"
}

test "strikes are removed down to the last, and no gap reaches 14 s" {
  set_time_limit(120s)
  tab = open_draft("0.0.2-7000.4.1-6900.7.1", length: 14s)
  pick(tab, 2)
  tab.click("Remove this strike")
  expect link_from(tab) == "0.0.2-13900.7.1"
  expect_refusal(
    tab,
    "Widen the gap",
    "strikes 1 and 2 would be 14.0 s apart, and each gap has to be under 14 s",
  )
  pick(tab, 1)
  tab.click("Remove this strike")
  expect link_from(tab) == "0.7.1"
  expect_refusal(tab, "Remove this strike", "no strike would be left")
}

test "a refused removal names its strikes as the list still has them" {
  set_time_limit(120s)
  tab = open_draft("0.4.1-500.0.1-8000.7.1-7000.11.1", length: 16s)
  pick(tab, 3)
  expect_refusal(
    tab,
    "Remove this strike",
    "strikes 2 and 4 would be 15.0 s apart, and each gap has to be under 14 s",
  )
  expect strikes(tab).size == 4 and picked(tab) == "3. G4 at 8.5 s, Medium"
}

test "a tempo that couldn't be played is refused with the reason, and is no step" {
  tab = open_draft("0.0.1-720.0.1-9000.4.1", length: 10s)
  expect_refusal(
    tab,
    "Faster",
    "strikes 1 and 2 would be 655 ms apart, and C4's clapper needs 720 ms to return",
  )
  expect tempo_of(tab) == "Tempo 100%" and tab.is_disabled("Undo")
  go_to(tab, 70)
  expect refusal(tab) == ""
  expect_refusal(
    tab,
    "Slower",
    "strikes 2 and 3 would be 15.0 s apart, and each gap has to be under 14 s",
  )
  expect tempo_of(tab) == "Tempo 70%" and link_from(tab) == "0.0.1-1029.0.1-12857.4.1"
  tab.click("Undo")
  expect tempo_of(tab) == "Tempo 80%"
}

test "a refused tempo names the strikes in Greensleeves that are too close" {
  set_time_limit(180s)
  tab = open_greensleeves_draft()
  go_to(tab, 110)
  expect_refusal(
    tab,
    "Faster",
    "strikes 18 and 19 would be 358 ms apart, and D5's clapper needs 370 ms to return",
  )
  expect tempo_of(tab) == "Tempo 110%" and picked(tab).starts_with("1. ")
  pick(tab, 19)
  tab.click("Widen the gap")
  go_to(tab, 120)
}

test "of several pairs that are too close, the first is named" {
  tab = open_draft("0.0.1-800.0.1-800.0.1")
  go_to(tab, 110)
  expect_refusal(
    tab,
    "Faster",
    "strikes 1 and 2 would be 667 ms apart, and C4's clapper needs 720 ms to return",
  )
}

test "a refusal stays through a walk and a strike, and goes with another pick or draft" {
  tab = open_draft(arpeggio)
  tab.click("Rework this take")
  reason = "That change is refused: strikes 1 and 2 would be 500 ms apart, and C4's clapper needs 720 ms to return."
  pick(tab, 2)
  tab.click("Change to C4")
  expect refusal(tab) == reason
  tab.click("Arcade")
  tab.press("i")
  expect refusal(tab) == reason
  tab.click("Next strike")
  expect refusal(tab) == ""

  pick(tab, 2)
  tab.click("Change to C4")
  expect refusal(tab) == reason
  tab.type("Draft", "Draft 1: A friend's take")
  expect refusal(tab) == "" and picked(tab) == "1. C4 at 0.0 s, Hard"
}

test "a refusal goes when another tab changes its draft, since its numbers may no longer fit" {
  tab = open_draft("0.4.1-100.0.1-720.0.1")
  tab.click("Rework this take")
  other = open_page()
  click_in_draft(tab, "Faster")
  other.type("Draft", "Draft 1: A friend's take")
  go_to(other, 90)
  expect refusal(tab).contains("720 ms")
  other.type("Draft", "Draft 2: A friend's take")
  click_in_draft(other, "Remove this strike")
  expect strikes(tab).size == 2 and refusal(tab) == ""
}

test "the batons' keys still play once the focused Slower has gone off" {
  tab = open_draft(arpeggio)
  tab.focus("Slower")
  for _ in 0..6 { tab.press("enter") }
  expect tempo_of(tab) == "Tempo 50%"
  tab.press("i")
  expect summary(tab) == "1 strike in 0.0 s"
}

test "the arrows go past a bell that would be refused, and Enter chooses one" {
  tab = open_draft("0.1.1-300.0.1")
  pick(tab, 2)
  tab.focus("Change to C4")
  for key in ["right", "right", "enter"] { tab.press(key) }
  expect picked(tab) == "2. D4 at 0.3 s, Medium" and refusal(tab) == ""
  tab.click("Undo")
  expect tab.is_disabled("Undo")
}

test "changing a draft leaves the review, the tints and the air as they are" {
  tab = open_draft(arpeggio)
  wait(500ms)
  tab.hover("Volume")
  parts = ["#review", ".counts", ".baton", ".returning"]
  before = parts.map(part => tab.texts(css(part)))
  expect tab.count(css(".baton[data-tint=clear]")) < 25
  for button in [
    "Change to Soft", "Change to C6", "Next strike", "Widen the gap", "Narrow the gap",
    "Slower", "Faster", "Remove this strike", "Undo", "Delete this draft", "Delete",
  ] {
    tab.click(button)
    expect parts.map(part => tab.texts(css(part))) == before
  }

  expect summary(tab) == "4 strikes in 1.5 s"
}

test "on a phone, the reason for a refusal is on the screen" {
  tab = open_draft("0.0.1-300.4.1")
  tab.resize(360, 500)
  pick(tab, 2)
  tab.click("Change to C4")
  expect refusal(tab).contains("720 ms")
  reason = tab.bounding_box(css(".refusal"))
  expect reason.y >= 0.0 and reason.y + reason.height <= 500.5
}

test "on a phone, the tempo's buttons stay under a finger, and its refusal is on the screen" {
  tab = open_draft("0.0.1-720.0.1")
  tab.resize(320, 500)
  go_to(tab, 90)
  before = tab.bounding_boxes(css(".tempo button"))
  expect before.all(box => box.height == tab.bounding_box("Widen the gap").height)
  go_to(tab, 100)
  expect tab.bounding_boxes(css(".tempo button")) == before
  tab.click("Faster")
  expect refusal(tab).contains("720 ms") and not tab.overflows_horizontally(css("html"))
  (reason, button) = (tab.bounding_box(css(".refusal")), tab.bounding_box("Faster"))
  expect reason.y >= button.y + button.height and reason.y + reason.height <= 500.5
}

test "every strike of a full draft can be picked on a phone, where the page still fits" {
  set_time_limit(180s)
  pegs = full_take()
  origins = List.filled_by(240, i => "{i}").join(",")
  title = "Draft 11: Draft 10: Draft 9: Westminster Quarters"
  tab = open_blank_tab()
  tab.add_touch_screen()
  tab.resize(320, 740)
  tab.visit("/")
  tab.store(
    :local,
    "draft/full",
    "\{\"number\":12,\"title\":\"{title}\",\"first\":\"{pegs}\",\"now\":\"{pegs}\",\"origins\":[{origins}]}",
  )
  expect in_draft(tab, "[aria-label=Strike] option").size == 240
  pick(tab, 239)
  tab.tap("Next strike")
  tab.tap("Change to Soft")
  expect picked(tab) == "240. B5 at 7.8 s, Soft" and tab.is_disabled("Next strike")
  tab.tap("Previous strike")
  expect picked(tab) == "239. B♭5 at 7.8 s, Hard"
  tab.tap("Slower")
  expect picked(tab) == "239. B♭5 at 8.7 s, Hard"

  // The review then has the long name too.
  tab.tap("Play this draft")
  tab.tap("Play this draft")
  expect not tab.overflows_horizontally(css("html"))
  expect tab.bounding_boxes(css(".editor button")).all(box => box.width >= 40.0)
}
