import test_tabs { BrowserTab, css, open_blank_tab, wait }
import ./helpers {
  arpeggio, click_in_draft, delete_open, full_take, go_to, in_draft, link_from, names, open_draft,
  open_greensleeves_draft, open_page, pick, picked, reload, summary, tempo_of, worst,
}

with test_tabs

fn open_name(tab: BrowserTab) -> Text {
  tab.texts(css("[aria-label=Draft] option:checked")).join("")
}

test "reworking a take that's under way ends it, and stops the drum" {
  tab = open_page()
  tab.click("Greensleeves")
  wait(500ms)
  tab.click("Rework this take")
  wait(1s)
  expect names(tab) == ["Draft 1: Greensleeves"] and tab.is_focused(css("#drafts-title"))
  expect summary(tab) == "3 strikes in 0.4 s" and tab.is_disabled("End this take")
}

test "reworking an earlier take leaves the latest under way" {
  tab = open_page()
  tab.press("z")
  tab.press("c")
  tab.click("End this take")
  tab.press("i")
  tab.type("Take", "Take 1: Your playing")
  tab.click("Rework this take")
  expect worst(tab) == "Worst mud 27 → 27"
  tab.press("b")
  expect tab.value("Take") == "2" and summary(tab).starts_with("2 strikes")
}

test "drafts are numbered above the highest, and one is only deleted once that's confirmed" {
  tab = open_page()
  expect tab.has_text(css("#drafts"), "Rework a take")
  tab.press("z")
  for _ in 0..3 { tab.click("Rework this take") }
  tab.type("Draft", "Draft 1: Your playing")
  tab.click("Delete this draft")
  tab.click("Cancel")
  expect names(tab).size == 3 and open_name(tab) == "Draft 1: Your playing"

  delete_open(tab)
  expect open_name(tab) == "Draft 3: Your playing"
  tab.click("Rework this take")
  expect names(tab) == ["Draft 2: Your playing", "Draft 3: Your playing", "Draft 4: Your playing"]
  for _ in 0..3 { delete_open(tab) }
  expect tab.has_text(css("#drafts"), "Rework a take")
  tab.click("Rework this take")
  expect names(tab) == ["Draft 1: Your playing"]
}

test "the open draft stays open while you play and walk" {
  tab = open_page()
  tab.press("z")
  tab.press("c")
  tab.click("Rework this take")
  tab.press("i")
  tab.click("Rework this take")
  expect worst(tab) == "Worst mud 0 → 0"
  tab.type("Draft", "Draft 1: Your playing")
  tab.press("s")
  tab.click("Arcade")
  tab.click("Tower door")
  expect open_name(tab) == "Draft 1: Your playing" and worst(tab) == "Worst mud 27 → 27"
}

test "a draft's link has its changes" {
  tab = open_draft(arpeggio)
  pick(tab, 3)
  tab.click("Widen the gap")
  expect link_from(tab) == "0.0.2-500.4.1-600.7.1-500.11.0"
  expect tab.is_visible("Copied a link that plays this draft.")
  expect link_from(tab, panel: "#review") == arpeggio
}

test "a draft is played as it was, even if it's changed or deleted meanwhile" {
  tab = open_draft(arpeggio)
  pick(tab, 4)
  tab.click("Change to C6")
  tab.click("Play this draft")
  wait(600ms)
  tab.click("Remove this strike")
  expect tab.attribute("Play this draft", "aria-pressed") == "true"
  delete_open(tab)

  // This has the deleted draft's name, but isn't the one that's playing.
  tab.type("Take", "Take 1: A friend's take")
  tab.click("Rework this take")
  expect tab.attribute("Play this draft", "aria-pressed") == "false"
  wait(2s)
  expect tab.texts(css("[aria-label=Take] :checked")) == ["Take 2: Draft 1: A friend's take"]
  expect link_from(tab, panel: "#review") == "0.0.2-500.4.1-500.7.1-500.24.0"
}

test "a draft's button stops its playing" {
  tab = open_draft(arpeggio)
  tab.click("Play this draft")
  wait(600ms)
  tab.click("Play this draft")
  wait(2s)
  expect summary(tab) == "2 strikes in 0.5 s"
}

fn offers(tab: BrowserTab) -> List<Text> { in_draft(tab, ".offer") }

fn take_best_offer(tab: BrowserTab) { click_in_draft(tab, css(".offer:first-child")) }

test "the arpeggio is softened, kept through a reload, and played as forecast" {
  set_time_limit(120s)
  tab = open_page()
  for (touch, key) in [("Hard", "z"), ("Medium", "c"), ("Medium", "b"), ("Soft", "m")] {
    tab.click(touch)
    tab.press(key)
    wait(500ms)
  }

  tab.click("Rework this take")
  expect names(tab) == ["Draft 1: Your playing"] and worst(tab) == "Worst mud 46 → 46"
  expect in_draft(tab, ".moment .heading, .tally") == ["1 At 1.5 s mud 46", "11 clashes"]
  expect offers(tab) == [
    "Soften C4 at 0.0 s would leave mud 35",
    "Soften E4 at 0.5 s would leave mud 41",
    "Soften G4 at 1.0 s would leave mud 44",
  ]
  take_best_offer(tab)
  expect worst(tab) == "Worst mud 46 → 35" and in_draft(tab, ".tally") == ["9 clashes"]
  expect offers(tab)
    == ["Soften E4 at 0.5 s would leave mud 32", "Soften G4 at 1.0 s would leave mud 32"]
  expect tab.texts(css("#review .moment .heading")) == ["1 At 1.5 s mud 46"]
  tab.click("Fountain")
  expect worst(tab) == "Worst mud 17 → 8"
    and offers(tab) == ["Soften G4 at 1.0 s would leave mud 7"]

  tab.click("Tower door")
  reload(tab)
  expect worst(tab) == "Worst mud 46 → 35" and link_from(tab) == "0.0.0-500.4.1-500.7.1-500.11.0"
  expect tab.has_text(css("#review"), "Play a few notes") and tab.is_visible("All is quiet.")
  tab.click("Play this draft")
  wait(2s)
  expect tab.texts(css("[aria-label=Take] option")) == ["Take 1: Draft 1: Your playing"]
  expect tab.texts(css("#review .moment .heading")) == ["1 At 1.5 s mud 35"]
  expect tab.has_text(css("#review"), "1–5 of 9")
  expect tab.texts(css("#review tbody tr")) == in_draft(tab, "tbody tr")
}

test "the arpeggio is given another bell, and then loses its first strike" {
  tab = open_draft(arpeggio)
  pick(tab, 2)
  tab.click("Change to E♭4")
  expect worst(tab) == "Worst mud 46 → 64"
  tab.click("Undo")
  pick(tab, 1)
  tab.click("Remove this strike")
  expect worst(tab) == "Worst mud 46 → 15" and in_draft(tab, ".heading strong") == ["At 1.0 s"]
  expect link_from(tab) == "0.4.1-500.7.1-500.11.0"
  tab.click("Undo")
  expect link_from(tab) == arpeggio and tab.is_disabled("Undo")
}

fn is_refused(tab: BrowserTab, button: Str, because: Str) -> Bool {
  before = link_from(tab)
  tab.click(button)
  tab.has_text(css(".refusal"), because) and link_from(tab) == before
}

test "a gap is narrowed as far as C4's clapper allows" {
  tab = open_draft("0.0.1-300.4.1-520.0.1")
  pick(tab, 2)
  tab.click("Narrow the gap")
  expect link_from(tab) == "0.0.1-200.4.1-520.0.1"
  expect is_refused(tab, "Narrow the gap", "C4's clapper needs 720 ms")
  expect is_refused(tab, "Change to C4", "C4's clapper needs 720 ms")
  tab.click("Undo")
  expect link_from(tab) == "0.0.1-300.4.1-520.0.1"
}

test "strikes are removed down to the last, and no gap reaches 14 s" {
  set_time_limit(120s)
  tab = open_draft("0.0.2-7000.4.1-6900.7.1", length: 14s)
  pick(tab, 2)
  tab.click("Remove this strike")
  expect link_from(tab) == "0.0.2-13900.7.1"
  expect is_refused(
    tab,
    "Widen the gap",
    "strikes 1 and 2 would be 14.0 s apart, and each gap has to be under 14 s",
  )
  pick(tab, 1)
  tab.click("Remove this strike")
  expect link_from(tab) == "0.7.1"
  expect is_refused(tab, "Remove this strike", "no strike would be left")
}

test "a gap of 40 ms is narrowed to none, and widened to 100" {
  tab = open_draft("0.0.1-40.4.1")
  pick(tab, 2)
  tab.click("Narrow the gap")
  expect link_from(tab) == "0.0.1-0.4.1"
  tab.click("Widen the gap")
  expect link_from(tab) == "0.0.1-100.4.1"
}

test "three offers clear Greensleeves' muddiest moment" {
  set_time_limit(180s)
  tab = open_greensleeves_draft()
  expect worst(tab) == "Worst mud 190 → 190"
    and in_draft(tab, "#advice") == ["What would help at 17.2 s"]
  expect offers(tab) == [
    "Soften D5 at 16.8 s would leave mud 164",
    "Soften F5 at 15.9 s would leave mud 169",
    "Soften C5 at 14.6 s would leave mud 176",
  ]
  for _ in 0..3 { take_best_offer(tab) }
  expect worst(tab) == "Worst mud 190 → 143" and in_draft(tab, ".heading strong")[0] == "At 5.6 s"
}

test "the arpeggio is forecast, advised on and shared at 80%" {
  tab = open_draft(arpeggio)
  expect tempo_of(tab) == "Tempo 100%"
  pick(tab, 2)
  for _ in 0..2 { tab.click("Slower") }
  expect tempo_of(tab) == "Tempo 80%" and worst(tab) == "Worst mud 46 → 43"
  expect in_draft(tab, ".moment .heading, .tally") == ["1 At 1.9 s mud 43", "9 clashes"]
  expect offers(tab) == [
    "Soften C4 at 0.0 s would leave mud 29",
    "Soften E4 at 0.6 s would leave mud 39",
    "Soften G4 at 1.3 s would leave mud 40",
  ]
  expect picked(tab) == "2. E4 at 0.6 s, Medium"
  expect in_draft(tab, ".gap .hint") == ["Gap before: 625 ms"]
  expect in_draft(tab, ".altered").is_empty()
  expect link_from(tab) == "0.0.2-625.4.1-625.7.1-625.11.0"
  expect link_from(tab, panel: "#review") == arpeggio
}

test "the arpeggio goes to each end of the tempo's range, and comes back as it was" {
  tab = open_draft(arpeggio)
  go_to(tab, 50)
  expect tab.is_disabled("Slower") and not tab.is_disabled("Faster")
  expect worst(tab) == "Worst mud 46 → 31"
  expect in_draft(tab, ".moment .heading") == ["1 At 3.0 s mud 31", "2 At 1.0 s mud 21"]
  go_to(tab, 150)
  expect tab.is_disabled("Faster") and not tab.is_disabled("Slower")
  expect worst(tab) == "Worst mud 46 → 54"
  expect tab.attribute(css(".first-mud"), "d") == tab.attribute(css("#review .mud"), "d")
  expect link_from(tab) == "0.0.2-333.4.1-334.7.1-333.11.0"
  go_to(tab, 100)
  expect link_from(tab) == arpeggio
}

test "each change of tempo is one step for Undo, among the others" {
  tab = open_draft(arpeggio)
  go_to(tab, 90)
  expect offers(tab)[0].starts_with("Soften C4")
  take_best_offer(tab)
  tab.click("Slower")
  expect worst(tab) == "Worst mud 46 → 29"
  for (figure, percent) in [(32, 90), (45, 90), (46, 100)] {
    tab.click("Undo")
    expect worst(tab) == "Worst mud 46 → {figure}" and tempo_of(tab) == "Tempo {percent}%"
  }

  expect tab.is_disabled("Undo")
}

test "a gap that's widened at 80% is 100 ms wider as written" {
  tab = open_draft(arpeggio)
  go_to(tab, 80)
  pick(tab, 3)
  tab.click("Widen the gap")
  expect link_from(tab) == "0.0.2-625.4.1-750.7.1-625.11.0"
  go_to(tab, 100)
  expect picked(tab) == "3. G4 at 1.1 s, Medium"
  expect link_from(tab) == "0.0.2-500.4.1-600.7.1-500.11.0"
}

test "at another tempo a chord stays together, and half a millisecond is rounded up" {
  tab = open_draft("0.0.1-0.4.1-250.7.1-250.12.1")
  go_to(tab, 80)
  expect link_from(tab) == "0.0.1-0.4.1-313.7.1-312.12.1"
}

test "a draft is played at the tempo that it had, and each draft keeps its own" {
  set_time_limit(120s)
  tab = open_draft(arpeggio)
  go_to(tab, 80)
  wait(14s)
  tab.click("Play this draft")
  wait(700ms)
  tab.click("Slower")
  wait(2s)
  expect tab.texts(css("#review .moment .heading")) == ["1 At 1.9 s mud 43"]
  expect link_from(tab, panel: "#review") == "0.0.2-625.4.1-625.7.1-625.11.0"
  tab.click("Rework this take")
  expect tempo_of(tab) == "Tempo 100%" and worst(tab) == "Worst mud 43 → 43"

  reload(tab)
  expect open_name(tab) == "Draft 2: Draft 1: A friend's take" and tempo_of(tab) == "Tempo 100%"
  tab.type("Draft", "Draft 1: A friend's take")
  expect tempo_of(tab) == "Tempo 70%"
  go_to(tab, 100)
  expect link_from(tab) == arpeggio
}

test "Greensleeves is clearer at 70%" {
  set_time_limit(180s)
  tab = open_greensleeves_draft()
  go_to(tab, 70)
  expect worst(tab) == "Worst mud 190 → 129"
  expect in_draft(tab, ".premise")[0].starts_with("51 strikes in 26.4 s,")
  expect in_draft(tab, ".heading strong")[0] == "At 24.6 s"
  expect offers(tab)[0] == "Soften D5 at 24.0 s would leave mud 108"
}

test "every strike of a full draft can be picked on a phone, where the page still fits" {
  set_time_limit(180s)
  pegs = full_take()
  origins = List.filled_by(240, i => "{i}").join(",")
  title = "Draft 11: Draft 10: Draft 9: Westminster Quarters"
  tab = open_blank_tab()
  tab.add_touch_screen()
  tab.resize(320, 740)
  tab.visit("/")
  tab.store(
    :local,
    "draft/full",
    "\{\"number\":12,\"title\":\"{title}\",\"first\":\"{pegs}\",\"now\":\"{pegs}\",\"origins\":[{origins}]}",
  )
  expect in_draft(tab, "[aria-label=Strike] option").size == 240
  pick(tab, 239)
  tab.tap("Next strike")
  tab.tap("Change to Soft")
  expect picked(tab) == "240. B5 at 7.8 s, Soft" and tab.is_disabled("Next strike")
  tab.tap("Previous strike")
  expect picked(tab) == "239. B♭5 at 7.8 s, Hard"
  tab.tap("Slower")
  expect picked(tab) == "239. B♭5 at 8.7 s, Hard"

  // The review then has the long name too.
  tab.tap("Play this draft")
  tab.tap("Play this draft")
  expect not tab.overflows_horizontally(css("html"))
  expect tab.bounding_boxes(css(".editor button")).all(box => box.width >= 40.0)
}

test "nothing that a person does at random breaks a page that has a draft" {
  set_time_limit(180s)
  tab = open_draft(arpeggio)
  tab.run_random_steps(60)
}
