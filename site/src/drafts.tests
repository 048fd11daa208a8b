import test_tabs { BrowserTab, css }
import ./helpers {
  arpeggio, delete_open, go_to, in_draft, link_from, names, open_draft, open_page, reload, tempo_of,
  worst,
}

with test_tabs

fn notices(tab: BrowserTab) -> Text { tab.texts(css(".notice [role=alert], p.notice")).join(" ") }

fn press(tab: BrowserTab, button: Str) {
  _ = worst(tab)
  tab.click(button)
}

test "changes, undoing and deleting all outlast a reload, and the history doesn't" {
  tab = open_draft(arpeggio)
  tab.click("Rework this take")
  delete_open(tab)
  for button in ["Remove this strike", "Change to E♭4", "Change to Hard", "Undo"] {
    press(tab, button)
  }

  before = worst(tab)
  reload(tab)
  expect worst(tab) == before and before.starts_with("Worst mud 46 →") and notices(tab) == ""
  expect names(tab) == ["Draft 1: A friend's take"] and link_from(tab) == "0.3.1-500.7.1-500.11.0"
  expect in_draft(tab, ".altered").size == 1 and tab.is_disabled("Undo")
}

test "a draft that was saved before there were tempos opens at 100%" {
  tab = open_page()
  tab.store(
    :local,
    "draft/old",
    `{"number":1,"title":"X","first":"0.0.2-500.4.1-500.7.1-500.11.0","now":"0.0.0-500.4.1-500.7.1-500.11.0","origins":[0,1,2,3]}`,
  )
  reload(tab)
  expect tempo_of(tab) == "Tempo 100%" and worst(tab) == "Worst mud 46 → 35" and notices(tab) == ""
  go_to(tab, 80)
  expect worst(tab) == "Worst mud 46 → 29"

  // The marked C4 stays at the start, and the picked E4 is 625 ms into 4875.
  tab.click("Next strike")
  expect tab.attribute(css(".altered"), "cx") == "0%"
  expect tab.attribute(css(".picked"), "x") == "12.82%"
}

test "two tabs share a draft's tempo, and Undo doesn't take back the other's" {
  one = open_draft(arpeggio)
  other = open_page()
  go_to(one, 90)
  go_to(other, 80)
  expect tempo_of(one) == "Tempo 80%" and one.is_disabled("Undo")
  other.click("Undo")
  expect tempo_of(one) == "Tempo 90%" and worst(one) == "Worst mud 46 → 45"
}

test "when the browser won't store a draft, the page says so, works on and tries again" {
  tab = open_draft(arpeggio)
  tab.set_storage_full(true)
  tab.click("Rework this take")
  press(tab, "Change to Soft")
  expect notices(tab).contains("won't store") and worst(tab) == "Worst mud 46 → 35"

  // Another tab's save doesn't cost what's only in this one.
  tab.set_storage_full(false)
  tab.store(
    :local,
    "draft/other",
    `{"number":7,"title":"X","first":"0.0.1","now":"0.0.1","origins":[0]}`,
  )
  expect names(tab).size == 3 and worst(tab) == "Worst mud 46 → 35"
  expect notices(tab).contains("won't store")

  tab.type("Draft", "Draft 1: A friend's take")
  press(tab, "Remove this strike")
  expect notices(tab) == ""
  reload(tab)
  tab.type("Draft", "Draft 2: A friend's take")
  expect worst(tab) == "Worst mud 46 → 35"
}

test "the notice goes with the only draft that couldn't be stored" {
  tab = open_page()
  tab.set_storage_full(true)
  tab.press("z")
  tab.click("Rework this take")
  expect notices(tab).contains("won't store")
  expect tab.is_visible("That couldn't be saved in this browser.")
  delete_open(tab)
  expect notices(tab) == ""
}

test "a damaged draft gets a notice until it's discarded, and the others still open" {
  tab = open_draft(arpeggio)
  tab.store(:local, "draft/cut", `{"number":2,"ti`)
  tab.store(
    :local,
    "draft/hasty",
    `{"number":3,"title":"X","first":"0.0.1-9.0.1","now":"0.0.1","origins":[0]}`,
  )
  reload(tab)
  expect notices(tab) == "2 saved drafts are damaged, and can't be opened."
  expect worst(tab) == "Worst mud 46 → 46"
  tab.press("z")
  tab.click("Rework this take")
  expect names(tab) == ["Draft 1: A friend's take", "Draft 2: Your playing"]
  expect tab.stored(:local, "draft/cut") == `{"number":2,"ti`

  tab.click("Discard what's damaged")
  expect notices(tab) == ""
  reload(tab)
  expect notices(tab) == "" and names(tab).size == 2
}

test "two tabs share the drafts, and neither undoes the other's work" {
  one = open_draft(arpeggio)
  other = open_page()
  other.press("z")
  other.click("Rework this take")
  press(one, "Change to Soft")
  press(other, "Change to D4")
  expect names(one) == ["Draft 1: A friend's take", "Draft 2: Your playing"]
  expect not one.is_disabled("Undo") and not other.is_disabled("Undo")

  other.type("Draft", "Draft 1: A friend's take")
  expect worst(other) == "Worst mud 46 → 35"
  other.click("Remove this strike")
  expect worst(one) == "Worst mud 46 → 15" and one.is_disabled("Undo")

  // The question is about the draft that it names, even if that goes while it's being asked.
  one.click("Delete this draft")
  delete_open(other)
  one.click("Delete")
  expect names(one) == ["Draft 2: Your playing"] and link_from(one) == "0.2.1"
}
