import test_tabs { BrowserTab, css, wait }
import ./helpers { arpeggio, in_draft, open_draft, pick, picked, summary, worst }

with test_tabs

fn strikes(tab: BrowserTab) -> List<Text> { in_draft(tab, "[aria-label=Strike] option") }

fn refusal(tab: BrowserTab) -> Text { in_draft(tab, ".refusal").join("") }

test "a strike stays picked through its changes, and Undo takes them back one at a time" {
  tab = open_draft(arpeggio)
  var before = List<List<Text>>()
  tab.click("Next strike")
  for (button, expected) in [
    ("Change to Hard", "2. E4 at 0.5 s, Hard"),
    ("Change to C6", "2. C6 at 0.5 s, Hard"),
    ("Widen the gap", "2. C6 at 0.6 s, Hard"),
    ("Narrow the gap", "2. C6 at 0.5 s, Hard"),
    ("Remove this strike", "2. G4 at 1.0 s, Medium"),
  ] {
    before.push(strikes(tab))
    tab.click(button)
    expect picked(tab) == expected
  }

  for expected in before.reversed() {
    tab.click("Undo")
    expect strikes(tab) == expected and picked(tab) == expected[1]
  }

  expect tab.is_disabled("Undo")
}

test "a strike stays picked when an earlier one comes back" {
  tab = open_draft(arpeggio)
  tab.click("Remove this strike")
  pick(tab, 2)
  expect picked(tab) == "2. G4 at 0.5 s, Medium"
  tab.click("Undo")
  expect picked(tab) == "3. G4 at 1.0 s, Medium"
}

test "a change that alters nothing is no step, and the first strike has no gap" {
  tab = open_draft(arpeggio)
  tab.click("Change to Hard")
  tab.click("Change to C4")
  expect ["Undo", "Widen the gap", "Narrow the gap"].all(button => tab.is_disabled(button))
}

test "a refusal says why until the next change, and is no step" {
  tab = open_draft("0.0.1-300.4.1-520.0.1")
  pick(tab, 2)
  tab.click("Narrow the gap")
  tab.click(each("Narrow the gap", "Change to C4"))
  expect refusal(tab)
    == "That change is refused: C4's clapper needs 720 ms to return, and wouldn't be back."
  expect picked(tab) == "2. E4 at 0.2 s, Medium"
    and in_draft(tab, ".gap .hint") == ["Gap before: 200 ms"]
  tab.click("Undo")
  expect picked(tab) == "2. E4 at 0.3 s, Medium" and tab.is_disabled("Undo") and refusal(tab) == ""
}

test "each draft has its own history, which goes when it's deleted" {
  tab = open_draft(arpeggio)
  _ = worst(tab)
  tab.click("Remove this strike")
  tab.click("Rework this take")
  expect tab.is_disabled("Undo") and strikes(tab).size == 4
  tab.click("Change to Soft")
  tab.type("Draft", "Draft 1: A friend's take")
  tab.click("Undo")
  expect worst(tab) == "Worst mud 46 → 46" and tab.is_disabled("Undo")
  tab.type("Draft", "Draft 2: A friend's take")
  expect worst(tab) == "Worst mud 46 → 35" and not tab.is_disabled("Undo")

  tab.click("Delete this draft")
  tab.click("Delete")
  tab.click("Rework this take")
  expect worst(tab) == "Worst mud 46 → 46" and tab.is_disabled("Undo")
}

test "the arrows go past a bell that would be refused, and Enter chooses one" {
  tab = open_draft("0.1.1-300.0.1")
  pick(tab, 2)
  tab.focus("Change to C4")
  for key in ["right", "right", "enter"] { tab.press(key) }
  expect picked(tab) == "2. D4 at 0.3 s, Medium" and refusal(tab) == ""
  tab.click("Undo")
  expect tab.is_disabled("Undo")
}

test "changing a draft leaves the review, the tints and the air as they are" {
  tab = open_draft(arpeggio)
  _ = worst(tab)
  wait(500ms)
  tab.hover("Volume")
  parts = ["#review", ".counts", ".baton", ".returning"]
  before = parts.map(part => tab.texts(css(part)))
  expect tab.count(css(".baton[data-tint=clear]")) < 25
  for button in [
    "Change to Soft", "Change to C6", "Next strike", "Widen the gap", "Narrow the gap",
    "Remove this strike", "Undo", "Delete this draft", "Delete",
  ] {
    tab.click(button)
    expect parts.map(part => tab.texts(css(part))) == before
  }

  expect summary(tab) == "4 strikes in 1.5 s"
}

test "on a phone, the reason for a refusal is on the screen" {
  tab = open_draft("0.0.1-300.4.1")
  tab.resize(360, 500)
  pick(tab, 2)
  tab.click("Change to C4")
  expect refusal(tab).contains("720 ms")
  reason = tab.bounding_box(css(".refusal"))
  expect reason.y >= 0.0 and reason.y + reason.height <= 500.5
}
