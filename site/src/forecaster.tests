import test_tabs { css, open_blank_tab, wait }
import ./helpers {
  arpeggio, go_to, in_draft, link_from, names, offers, open_draft, open_greensleeves_draft,
  open_page, pick, picked, reload, take_best_offer, tempo_of, worst,
}

with test_tabs

test "a new draft's forecast is its take's review, in words that say what would happen" {
  tab = open_draft(arpeggio)
  expect worst(tab) == "Worst mud 46 → 46"
  expect in_draft(tab, ".moment .heading") == ["1 At 1.5 s mud 46"]
  expect in_draft(tab, ".tally") == ["11 clashes"] and in_draft(tab, "h3") == ["Forecast"]
  expect in_draft(tab, ".detail h4") == ["What would clash at 1.5 s"]
  expect in_draft(tab, "th").has("would meet this strike")
  for part in [".culprit", "tbody tr", ".tick"] {
    expect in_draft(tab, part) == tab.texts(css("#review {part}"))
  }

  expect tab.count(css("#drafts .blamed")) == 3
  expect tab.attribute(css("#drafts .mud"), "d") == tab.attribute(css("#review .mud"), "d")
  tab.click("Fountain")
  expect worst(tab) == "Worst mud 17 → 17"
}

test "the arpeggio is given another bell, and then loses its first strike" {
  tab = open_draft(arpeggio)
  pick(tab, 2)
  tab.click("Change to E♭4")
  expect worst(tab) == "Worst mud 46 → 64"
  tab.click("Undo")
  pick(tab, 1)
  tab.click("Remove this strike")
  expect worst(tab) == "Worst mud 46 → 15" and in_draft(tab, ".heading strong") == ["At 1.0 s"]
  expect link_from(tab) == "0.4.1-500.7.1-500.11.0"
  tab.click("Undo")
  expect link_from(tab) == arpeggio and tab.is_disabled("Undo")
}

test "a forecast leaves out what was still ringing before its take" {
  tab = open_page()
  tab.click("Hard")
  tab.press("z")
  tab.click("End this take")
  tab.click("Medium")
  wait(1s)
  tab.press("s")
  tab.click("Rework this take")
  expect tab.texts(css("#review .moment .heading .hint")) == ["mud 68"]
  expect worst(tab) == "Worst mud 0 → 0" and in_draft(tab, ".moment").is_empty()
  expect tab.is_visible("Not one clash would be heard from here.")
}

test "a shorter, clearer draft is drawn on its first copy's scales" {
  // The mud is 18,791 at first, and 10,454 without the C4.
  tab = open_draft("0.0.2-1000.1.2-0.2.2")
  tab.click("Remove this strike")
  expect in_draft(tab, ".tick") == ["0 s", "1 s", "2 s", "3 s"]
  expect tab.attribute(css(".first-mud"), "d") == tab.attribute(css("#review .mud"), "d")
  expect tab.attribute(css("#drafts .mud"), "d")?.starts_with("M 0 100 L 0 45 ") == true
}

test "the first copy is drawn on a longer, muddier draft's scales" {
  // The mud is 13,280 at first, and 18,791 with a hard D4. The picture ends up 6.4 seconds wide.
  tab = open_draft("0.0.2-1000.1.2-0.2.0-2000.24.0", length: 4s)
  pick(tab, 3)
  tab.click("Change to Hard")
  pick(tab, 4)
  for _ in 0..4 { tab.click("Widen the gap") }
  expect in_draft(tab, ".tick").size == 6
  expect tab.attribute(css("#drafts .mud"), "d")?.contains(" L 15.63 0 ") == true
  expect tab.attribute(css(".first-mud"), "d")?.contains(" L 15.63 30 ") == true
}

test "a strike is marked while it has another touch or bell, and not for moving" {
  tab = open_draft(arpeggio)
  pick(tab, 2)
  tab.click("Widen the gap")
  expect in_draft(tab, ".altered").is_empty()
  tab.click(each("Change to Hard", "Change to D4"))
  expect in_draft(tab, ".altered").size == 1

  // The picture is 4.6 seconds wide.
  expect tab.attribute(css(".altered"), "cx") == "13.04%"
  expect tab.attribute(css(".picked"), "x") == "13.04%"
  tab.click("Change to Medium")
  tab.click("Change to E4")
  expect in_draft(tab, ".altered").is_empty()
}

test "a finger picks the nearest strike on the timeline" {
  tab = open_blank_tab()
  tab.add_touch_screen()
  tab.resize(360, 740)
  tab.visit("/?take={arpeggio}")
  tab.set_frame_rate(4)
  tab.click("A friend's take")
  wait(2s)
  tab.click("Rework this take")
  expect picked(tab) == "1. C4 at 0.0 s, Hard"

  // G4 is drawn two ninths of the way across, and 117 pixels down.
  timeline = css("#drafts .pickable")
  tab.finger_down(timeline, tab.bounding_box(timeline).width * 2.0 / 9.0 - 8.0, 108.0)
  tab.finger_up()
  expect picked(tab) == "3. G4 at 1.0 s, Medium"
  tab.tap(css("#drafts .marker text"))
  expect picked(tab) == "3. G4 at 1.0 s, Medium"
}

test "the advice is for the chosen moment, and one press takes it as an ordinary change" {
  tab = open_draft("0.0.2-0.1.2-13900.12.0-0.16.2", length: 15s)
  expect in_draft(tab, "#advice") == ["What would help at 0.0 s"]
  tab.click(css("#drafts .moment:nth-child(2)"))
  expect in_draft(tab, "#advice") == ["What would help at 13.9 s"]
  expect in_draft(tab, ".offer span:first-child") == ["Soften E5 at 13.9 s"]

  tab.click(css(".offer"))
  expect in_draft(tab, "[aria-label=Strike] option")[3] == "4. E5 at 13.9 s, Soft"
  expect in_draft(tab, ".offer").is_empty() and picked(tab) == "1. C4 at 0.0 s, Hard"
  expect tab.is_visible("Making any one strike Soft wouldn't lower the mud at this moment.")
  tab.click("Undo")
  expect in_draft(tab, ".offer").size == 1 and tab.is_disabled("Undo")
}

test "the arpeggio is softened, kept through a reload, and played as forecast" {
  set_time_limit(120s)
  tab = open_page()
  for (touch, key) in [("Hard", "z"), ("Medium", "c"), ("Medium", "b"), ("Soft", "m")] {
    tab.click(touch)
    tab.press(key)
    wait(500ms)
  }

  tab.click("Rework this take")
  expect names(tab) == ["Draft 1: Your playing"] and worst(tab) == "Worst mud 46 → 46"
  expect in_draft(tab, ".moment .heading, .tally") == ["1 At 1.5 s mud 46", "11 clashes"]
  expect offers(tab) == [
    "Soften C4 at 0.0 s would leave mud 35",
    "Soften E4 at 0.5 s would leave mud 41",
    "Soften G4 at 1.0 s would leave mud 44",
  ]
  take_best_offer(tab)
  expect worst(tab) == "Worst mud 46 → 35" and in_draft(tab, ".tally") == ["9 clashes"]
  expect offers(tab)
    == ["Soften E4 at 0.5 s would leave mud 32", "Soften G4 at 1.0 s would leave mud 32"]
  expect tab.texts(css("#review .moment .heading")) == ["1 At 1.5 s mud 46"]
  tab.click("Fountain")
  expect worst(tab) == "Worst mud 17 → 8"
    and offers(tab) == ["Soften G4 at 1.0 s would leave mud 7"]

  tab.click("Tower door")
  reload(tab)
  expect worst(tab) == "Worst mud 46 → 35" and link_from(tab) == "0.0.0-500.4.1-500.7.1-500.11.0"
  expect tab.has_text(css("#review"), "Play a few notes") and tab.is_visible("All is quiet.")
  tab.click("Play this draft")
  wait(2s)
  expect tab.texts(css("[aria-label=Take] option")) == ["Take 1: Draft 1: Your playing"]
  expect tab.texts(css("#review .moment .heading")) == ["1 At 1.5 s mud 35"]
  expect tab.has_text(css("#review"), "1–5 of 9")
  expect tab.texts(css("#review tbody tr")) == in_draft(tab, "tbody tr")
}

test "three offers clear Greensleeves' muddiest moment" {
  set_time_limit(180s)
  tab = open_greensleeves_draft()
  expect worst(tab) == "Worst mud 190 → 190"
    and in_draft(tab, "#advice") == ["What would help at 17.2 s"]
  expect offers(tab) == [
    "Soften D5 at 16.8 s would leave mud 164",
    "Soften F5 at 15.9 s would leave mud 169",
    "Soften C5 at 14.6 s would leave mud 176",
  ]
  for _ in 0..3 { take_best_offer(tab) }
  expect worst(tab) == "Worst mud 190 → 143" and in_draft(tab, ".heading strong")[0] == "At 5.6 s"
}

test "the arpeggio is forecast, advised on and shared at 80%" {
  tab = open_draft(arpeggio)
  expect tempo_of(tab) == "Tempo 100%"
  pick(tab, 2)
  for _ in 0..2 { tab.click("Slower") }
  expect tempo_of(tab) == "Tempo 80%" and worst(tab) == "Worst mud 46 → 43"
  expect in_draft(tab, ".moment .heading, .tally") == ["1 At 1.9 s mud 43", "9 clashes"]
  expect offers(tab) == [
    "Soften C4 at 0.0 s would leave mud 29",
    "Soften E4 at 0.6 s would leave mud 39",
    "Soften G4 at 1.3 s would leave mud 40",
  ]
  expect picked(tab) == "2. E4 at 0.6 s, Medium"
  expect in_draft(tab, ".gap .hint") == ["Gap before: 625 ms"]
  expect in_draft(tab, ".altered").is_empty()
  expect link_from(tab) == "0.0.2-625.4.1-625.7.1-625.11.0"
  expect link_from(tab, panel: "#review") == arpeggio
}

test "Greensleeves is clearer at 70%" {
  set_time_limit(180s)
  tab = open_greensleeves_draft()
  go_to(tab, 70)
  expect worst(tab) == "Worst mud 190 → 129"
  expect in_draft(tab, ".premise")[0].starts_with("51 strikes in 26.4 s,")
  expect in_draft(tab, ".heading strong")[0] == "At 24.6 s"
  expect offers(tab)[0] == "Soften D5 at 24.0 s would leave mud 108"
}
