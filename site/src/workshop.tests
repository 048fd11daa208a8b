import test_tabs { BrowserTab, css, wait }
import ./helpers {
  arpeggio, delete_open, go_to, link_from, names, open_draft, open_page, pick, reload, summary,
  tempo_of, worst,
}

with test_tabs

fn open_name(tab: BrowserTab) -> Text {
  tab.texts(css("[aria-label=Draft] option:checked")).join("")
}

test "reworking a take that's under way ends it, and stops the drum" {
  tab = open_page()
  tab.click("Greensleeves")
  wait(500ms)
  tab.click("Rework this take")
  wait(1s)
  expect names(tab) == ["Draft 1: Greensleeves"] and tab.is_focused(css("#drafts-title"))
  expect summary(tab) == "3 strikes in 0.4 s" and tab.is_disabled("End this take")
}

test "reworking an earlier take leaves the latest under way" {
  tab = open_page()
  tab.press("z")
  tab.press("c")
  tab.click("End this take")
  tab.press("i")
  tab.type("Take", "Take 1: Your playing")
  tab.click("Rework this take")
  expect worst(tab) == "Worst mud 27 → 27"
  tab.press("b")
  expect tab.value("Take") == "2" and summary(tab).starts_with("2 strikes")
}

test "drafts are numbered above the highest, and one is only deleted once that's confirmed" {
  tab = open_page()
  expect tab.has_text(css("#drafts"), "Rework a take")
  tab.press("z")
  for _ in 0..3 { tab.click("Rework this take") }
  tab.type("Draft", "Draft 1: Your playing")
  tab.click("Delete this draft")
  tab.click("Cancel")
  expect names(tab).size == 3 and open_name(tab) == "Draft 1: Your playing"

  delete_open(tab)
  expect open_name(tab) == "Draft 3: Your playing"
  tab.click("Rework this take")
  expect names(tab) == ["Draft 2: Your playing", "Draft 3: Your playing", "Draft 4: Your playing"]
  for _ in 0..3 { delete_open(tab) }
  expect tab.has_text(css("#drafts"), "Rework a take")
  tab.click("Rework this take")
  expect names(tab) == ["Draft 1: Your playing"]
}

test "the open draft stays open while you play and walk" {
  tab = open_page()
  tab.press("z")
  tab.press("c")
  tab.click("Rework this take")
  tab.press("i")
  tab.click("Rework this take")
  expect worst(tab) == "Worst mud 0 → 0"
  tab.type("Draft", "Draft 1: Your playing")
  tab.press("s")
  tab.click("Arcade")
  tab.click("Tower door")
  expect open_name(tab) == "Draft 1: Your playing" and worst(tab) == "Worst mud 27 → 27"
}

test "a draft's link has its changes" {
  tab = open_draft(arpeggio)
  pick(tab, 3)
  tab.click("Widen the gap")
  expect link_from(tab) == "0.0.2-500.4.1-600.7.1-500.11.0"
  expect tab.is_visible("Copied a link that plays this draft.")
  expect link_from(tab, panel: "#review") == arpeggio
}

test "a draft is played as it was, even if it's changed or deleted meanwhile" {
  tab = open_draft(arpeggio)
  pick(tab, 4)
  tab.click("Change to C6")
  tab.click("Play this draft")
  wait(600ms)
  tab.click("Remove this strike")
  expect tab.attribute("Play this draft", "aria-pressed") == "true"
  delete_open(tab)

  // This has the deleted draft's name, but isn't the one that's playing.
  tab.type("Take", "Take 1: A friend's take")
  tab.click("Rework this take")
  expect tab.attribute("Play this draft", "aria-pressed") == "false"
  wait(2s)
  expect tab.texts(css("[aria-label=Take] :checked")) == ["Take 2: Draft 1: A friend's take"]
  expect link_from(tab, panel: "#review") == "0.0.2-500.4.1-500.7.1-500.24.0"
}

test "a draft's button stops its playing" {
  tab = open_draft(arpeggio)
  tab.click("Play this draft")
  wait(600ms)
  tab.click("Play this draft")
  wait(2s)
  expect summary(tab) == "2 strikes in 0.5 s"
}

test "a draft is played at the tempo that it had, and each draft keeps its own" {
  set_time_limit(120s)
  tab = open_draft(arpeggio)
  go_to(tab, 80)
  wait(14s)
  tab.click("Play this draft")
  wait(700ms)
  tab.click("Slower")
  wait(2s)
  expect tab.texts(css("#review .moment .heading")) == ["1 At 1.9 s mud 43"]
  expect link_from(tab, panel: "#review") == "0.0.2-625.4.1-625.7.1-625.11.0"
  tab.click("Rework this take")
  expect tempo_of(tab) == "Tempo 100%" and worst(tab) == "Worst mud 43 → 43"

  reload(tab)
  expect open_name(tab) == "Draft 2: Draft 1: A friend's take" and tempo_of(tab) == "Tempo 100%"
  tab.type("Draft", "Draft 1: A friend's take")
  expect tempo_of(tab) == "Tempo 70%"
  go_to(tab, 100)
  expect link_from(tab) == arpeggio
}

test "nothing that a person does at random breaks a page that has a draft" {
  set_time_limit(180s)
  tab = open_draft(arpeggio)
  tab.run_random_steps(60)
}
