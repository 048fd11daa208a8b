import test_tabs { BrowserTab, css, wait }
import ./helpers { open_page, summary, worst }

with test_tabs

fn names(tab: BrowserTab) -> List<Text> { tab.texts(css("[aria-label=Draft] option")) }

fn open_name(tab: BrowserTab) -> Text {
  tab.texts(css("[aria-label=Draft] option:checked")).join("")
}

fn delete_open(tab: BrowserTab) {
  tab.click("Delete this draft")
  tab.click("Delete")
}

test "reworking a take that's under way ends it, and stops the drum" {
  tab = open_page()
  tab.click("Greensleeves")
  wait(500ms)
  tab.click("Rework this take")
  wait(1s)
  expect names(tab) == ["Draft 1: Greensleeves"] and tab.is_focused(css("#drafts-title"))
  expect summary(tab) == "3 strikes in 0.4 s" and tab.is_disabled("End this take")
}

test "reworking an earlier take leaves the latest under way" {
  tab = open_page()
  tab.press("z")
  tab.press("c")
  tab.click("End this take")
  tab.press("i")
  tab.type("Take", "Take 1: Your playing")
  tab.click("Rework this take")
  expect worst(tab) == "Worst mud 27 → 27"
  tab.press("b")
  expect tab.value("Take") == "2" and summary(tab).starts_with("2 strikes")
}

test "drafts are numbered above the highest, and one is only deleted once that's confirmed" {
  tab = open_page()
  expect tab.has_text(css("#drafts"), "Rework a take")
  tab.press("z")
  for _ in 0..3 { tab.click("Rework this take") }
  tab.type("Draft", "Draft 1: Your playing")
  tab.click("Delete this draft")
  tab.click("Cancel")
  expect names(tab).size == 3 and open_name(tab) == "Draft 1: Your playing"

  delete_open(tab)
  expect open_name(tab) == "Draft 3: Your playing"
  tab.click("Rework this take")
  expect names(tab) == ["Draft 2: Your playing", "Draft 3: Your playing", "Draft 4: Your playing"]
  for _ in 0..3 { delete_open(tab) }
  expect tab.has_text(css("#drafts"), "Rework a take")
  tab.click("Rework this take")
  expect names(tab) == ["Draft 1: Your playing"]
}

test "the open draft stays open while you play and walk" {
  tab = open_page()
  tab.press("z")
  tab.press("c")
  tab.click("Rework this take")
  tab.press("i")
  tab.click("Rework this take")
  expect worst(tab) == "Worst mud 0 → 0"
  tab.type("Draft", "Draft 1: Your playing")
  tab.press("s")
  tab.click("Arcade")
  tab.click("Tower door")
  expect open_name(tab) == "Draft 1: Your playing" and worst(tab) == "Worst mud 27 → 27"
}
