import test_tabs { BrowserTab, css, open_blank_tab, wait }
import ./helpers {
  arpeggio, delete_open, in_draft, link_from, names, picked, reload, open_draft, open_page, pick,
  summary, worst,
}

with test_tabs

fn open_name(tab: BrowserTab) -> Text {
  tab.texts(css("[aria-label=Draft] option:checked")).join("")
}

test "reworking a take that's under way ends it, and stops the drum" {
  tab = open_page()
  tab.click("Greensleeves")
  wait(500ms)
  tab.click("Rework this take")
  wait(1s)
  expect names(tab) == ["Draft 1: Greensleeves"] and tab.is_focused(css("#drafts-title"))
  expect summary(tab) == "3 strikes in 0.4 s" and tab.is_disabled("End this take")
}

test "reworking an earlier take leaves the latest under way" {
  tab = open_page()
  tab.press("z")
  tab.press("c")
  tab.click("End this take")
  tab.press("i")
  tab.type("Take", "Take 1: Your playing")
  tab.click("Rework this take")
  expect worst(tab) == "Worst mud 27 → 27"
  tab.press("b")
  expect tab.value("Take") == "2" and summary(tab).starts_with("2 strikes")
}

test "drafts are numbered above the highest, and one is only deleted once that's confirmed" {
  tab = open_page()
  expect tab.has_text(css("#drafts"), "Rework a take")
  tab.press("z")
  for _ in 0..3 { tab.click("Rework this take") }
  tab.type("Draft", "Draft 1: Your playing")
  tab.click("Delete this draft")
  tab.click("Cancel")
  expect names(tab).size == 3 and open_name(tab) == "Draft 1: Your playing"

  delete_open(tab)
  expect open_name(tab) == "Draft 3: Your playing"
  tab.click("Rework this take")
  expect names(tab) == ["Draft 2: Your playing", "Draft 3: Your playing", "Draft 4: Your playing"]
  for _ in 0..3 { delete_open(tab) }
  expect tab.has_text(css("#drafts"), "Rework a take")
  tab.click("Rework this take")
  expect names(tab) == ["Draft 1: Your playing"]
}

test "the open draft stays open while you play and walk" {
  tab = open_page()
  tab.press("z")
  tab.press("c")
  tab.click("Rework this take")
  tab.press("i")
  tab.click("Rework this take")
  expect worst(tab) == "Worst mud 0 → 0"
  tab.type("Draft", "Draft 1: Your playing")
  tab.press("s")
  tab.click("Arcade")
  tab.click("Tower door")
  expect open_name(tab) == "Draft 1: Your playing" and worst(tab) == "Worst mud 27 → 27"
}

test "a draft's link has its changes" {
  tab = open_draft(arpeggio)
  pick(tab, 3)
  tab.click("Widen the gap")
  expect link_from(tab) == "0.0.2-500.4.1-600.7.1-500.11.0"
  expect tab.is_visible("Copied a link that plays this draft.")
  expect link_from(tab, panel: "#review") == arpeggio
}

test "a draft is played as it was, even if it's changed or deleted meanwhile" {
  tab = open_draft(arpeggio)
  pick(tab, 4)
  tab.click("Change to C6")
  tab.click("Play this draft")
  wait(600ms)
  tab.click("Remove this strike")
  expect tab.attribute("Play this draft", "aria-pressed") == "true"
  delete_open(tab)

  // This has the deleted draft's name, but isn't the one that's playing.
  tab.type("Take", "Take 1: A friend's take")
  tab.click("Rework this take")
  expect tab.attribute("Play this draft", "aria-pressed") == "false"
  wait(2s)
  expect tab.texts(css("[aria-label=Take] :checked")) == ["Take 2: Draft 1: A friend's take"]
  expect link_from(tab, panel: "#review") == "0.0.2-500.4.1-500.7.1-500.24.0"
}

test "a draft's button stops its playing" {
  tab = open_draft(arpeggio)
  tab.click("Play this draft")
  wait(600ms)
  tab.click("Play this draft")
  wait(2s)
  expect summary(tab) == "2 strikes in 0.5 s"
}

fn offers(tab: BrowserTab) -> List<Text> { in_draft(tab, ".offer") }

fn take_best_offer(tab: BrowserTab) {
  _ = worst(tab)
  tab.click(css(".offer:first-child"))
}

test "the arpeggio is softened, kept through a reload, and played as forecast" {
  set_time_limit(120s)
  tab = open_page()
  for (touch, key) in [("Hard", "z"), ("Medium", "c"), ("Medium", "b"), ("Soft", "m")] {
    tab.click(touch)
    tab.press(key)
    wait(500ms)
  }

  tab.click("Rework this take")
  expect names(tab) == ["Draft 1: Your playing"] and worst(tab) == "Worst mud 46 → 46"
  expect in_draft(tab, ".moment .heading, .tally") == ["1 At 1.5 s mud 46", "11 clashes"]
  expect offers(tab) == [
    "Soften C4 at 0.0 s would leave mud 35",
    "Soften E4 at 0.5 s would leave mud 41",
    "Soften G4 at 1.0 s would leave mud 44",
  ]
  take_best_offer(tab)
  expect worst(tab) == "Worst mud 46 → 35" and in_draft(tab, ".tally") == ["9 clashes"]
  expect offers(tab)
    == ["Soften E4 at 0.5 s would leave mud 32", "Soften G4 at 1.0 s would leave mud 32"]
  expect tab.texts(css("#review .moment .heading")) == ["1 At 1.5 s mud 46"]
  tab.click("Fountain")
  expect worst(tab) == "Worst mud 17 → 8"
    and offers(tab) == ["Soften G4 at 1.0 s would leave mud 7"]

  tab.click("Tower door")
  reload(tab)
  expect worst(tab) == "Worst mud 46 → 35" and link_from(tab) == "0.0.0-500.4.1-500.7.1-500.11.0"
  expect tab.has_text(css("#review"), "Play a few notes") and tab.is_visible("All is quiet.")
  tab.click("Play this draft")
  wait(2s)
  expect tab.texts(css("[aria-label=Take] option")) == ["Take 1: Draft 1: Your playing"]
  expect tab.texts(css("#review .moment .heading")) == ["1 At 1.5 s mud 35"]
  expect tab.has_text(css("#review"), "1–5 of 9")
  expect tab.texts(css("#review tbody tr")) == in_draft(tab, "tbody tr")
}

test "the arpeggio is given another bell, and then loses its first strike" {
  tab = open_draft(arpeggio)
  pick(tab, 2)
  tab.click("Change to E♭4")
  expect worst(tab) == "Worst mud 46 → 64"
  tab.click("Undo")
  pick(tab, 1)
  tab.click("Remove this strike")
  expect worst(tab) == "Worst mud 46 → 15" and in_draft(tab, ".heading strong") == ["At 1.0 s"]
  expect link_from(tab) == "0.4.1-500.7.1-500.11.0"
  tab.click("Undo")
  expect link_from(tab) == arpeggio and tab.is_disabled("Undo")
}

fn is_refused(tab: BrowserTab, button: Str, because: Str) -> Bool {
  before = link_from(tab)
  tab.click(button)
  tab.has_text(css(".refusal"), because) and link_from(tab) == before
}

test "a gap is narrowed as far as C4's clapper allows" {
  tab = open_draft("0.0.1-300.4.1-520.0.1")
  pick(tab, 2)
  tab.click("Narrow the gap")
  expect link_from(tab) == "0.0.1-200.4.1-520.0.1"
  expect is_refused(tab, "Narrow the gap", "C4's clapper needs 720 ms")
  expect is_refused(tab, "Change to C4", "C4's clapper needs 720 ms")
  tab.click("Undo")
  expect link_from(tab) == "0.0.1-300.4.1-520.0.1"
}

test "strikes are removed down to the last, and no gap reaches 14 s" {
  set_time_limit(120s)
  tab = open_draft("0.0.2-7000.4.1-6900.7.1", length: 14s)
  pick(tab, 2)
  tab.click("Remove this strike")
  expect link_from(tab) == "0.0.2-13900.7.1"
  expect is_refused(tab, "Widen the gap", "a gap would be 14.0 s, and each has to be under 14 s")
  pick(tab, 1)
  tab.click("Remove this strike")
  expect link_from(tab) == "0.7.1"
  expect is_refused(tab, "Remove this strike", "no strike would be left")
}

test "a gap of 40 ms is narrowed to none, and widened to 100" {
  tab = open_draft("0.0.1-40.4.1")
  pick(tab, 2)
  tab.click("Narrow the gap")
  expect link_from(tab) == "0.0.1-0.4.1"
  tab.click("Widen the gap")
  expect link_from(tab) == "0.0.1-100.4.1"
}

test "three offers clear Greensleeves' muddiest moment" {
  set_time_limit(180s)
  tab = open_page()
  tab.click("Greensleeves")
  wait(19s)
  tab.click("Rework this take")
  expect worst(tab) == "Worst mud 190 → 190"
    and in_draft(tab, "#advice") == ["What would help at 17.2 s"]
  expect offers(tab) == [
    "Soften D5 at 16.8 s would leave mud 164",
    "Soften F5 at 15.9 s would leave mud 169",
    "Soften C5 at 14.6 s would leave mud 176",
  ]
  for _ in 0..3 { take_best_offer(tab) }
  expect worst(tab) == "Worst mud 190 → 143" and in_draft(tab, ".heading strong")[0] == "At 5.6 s"
}

test "every strike of a full draft can be picked on a phone, where the page still fits" {
  set_time_limit(180s)
  pegs =
    List.filled_by(240, i => "{if i > 0 and i % 6 == 0 { 200 } else { 0 }}.{i % 24}.2").join("-")
  origins = List.filled_by(240, i => "{i}").join(",")
  title = "Draft 11: Draft 10: Draft 9: Westminster Quarters"
  tab = open_blank_tab()
  tab.add_touch_screen()
  tab.resize(320, 740)
  tab.visit("/")
  tab.store(
    :local,
    "draft/full",
    "\{\"number\":12,\"title\":\"{title}\",\"first\":\"{pegs}\",\"now\":\"{pegs}\",\"origins\":[{origins}]}",
  )
  expect in_draft(tab, "[aria-label=Strike] option").size == 240
  pick(tab, 239)
  tab.tap("Next strike")
  tab.tap("Change to Soft")
  expect picked(tab) == "240. B5 at 7.8 s, Soft" and tab.is_disabled("Next strike")
  tab.tap("Previous strike")
  expect picked(tab) == "239. B♭5 at 7.8 s, Hard"

  // The review then has the long name too.
  tab.tap("Play this draft")
  tab.tap("Play this draft")
  expect not tab.overflows_horizontally(css("html"))
  expect tab.bounding_boxes(css(".editor button")).all(box => box.width >= 40.0)
}

test "nothing that a person does at random breaks a page that has a draft" {
  set_time_limit(180s)
  tab = open_draft(arpeggio)
  _ = worst(tab)
  tab.run_random_steps(60)
}
