import test_tabs { css, open_blank_tab, wait }
import ./helpers { arpeggio, in_draft, open_draft, open_page, pick, picked, worst }

with test_tabs

test "a new draft's forecast is its take's review, in words that say what would happen" {
  tab = open_draft(arpeggio)
  expect worst(tab) == "Worst mud 46 → 46"
  expect in_draft(tab, ".moment .heading") == ["1 At 1.5 s mud 46"]
  expect in_draft(tab, ".tally") == ["11 clashes"] and in_draft(tab, "h3") == ["Forecast"]
  expect in_draft(tab, ".detail h4") == ["What would clash at 1.5 s"]
  expect in_draft(tab, "th").has("would meet this strike")
  for part in [".culprit", "tbody tr", ".tick"] {
    expect in_draft(tab, part) == tab.texts(css("#review {part}"))
  }

  expect tab.count(css("#drafts .blamed")) == 3
  expect tab.attribute(css("#drafts .mud"), "d") == tab.attribute(css("#review .mud"), "d")
  tab.click("Fountain")
  expect worst(tab) == "Worst mud 17 → 17"
}

test "a forecast leaves out what was still ringing before its take" {
  tab = open_page()
  tab.click("Hard")
  tab.press("z")
  tab.click("End this take")
  tab.click("Medium")
  wait(1s)
  tab.press("s")
  tab.click("Rework this take")
  expect tab.texts(css("#review .moment .heading .hint")) == ["mud 68"]
  expect worst(tab) == "Worst mud 0 → 0" and in_draft(tab, ".moment").is_empty()
  expect tab.is_visible("Not one clash would be heard from here.")
}

test "a shorter, clearer draft is drawn on its first copy's scales" {
  // The mud is 18,791 at first, and 10,454 without the C4.
  tab = open_draft("0.0.2-1000.1.2-0.2.2")
  tab.click("Remove this strike")
  expect in_draft(tab, ".tick") == ["0 s", "1 s", "2 s", "3 s"]
  expect tab.attribute(css(".first-mud"), "d") == tab.attribute(css("#review .mud"), "d")
  expect tab.attribute(css("#drafts .mud"), "d")?.starts_with("M 0 100 L 0 45 ") == true
}

test "the first copy is drawn on a longer, muddier draft's scales" {
  // The mud is 13,280 at first, and 18,791 with a hard D4. The picture ends up 6.4 seconds wide.
  tab = open_draft("0.0.2-1000.1.2-0.2.0-2000.24.0", length: 4s)
  pick(tab, 3)
  tab.click("Change to Hard")
  pick(tab, 4)
  for _ in 0..4 { tab.click("Widen the gap") }
  expect in_draft(tab, ".tick").size == 6
  expect tab.attribute(css("#drafts .mud"), "d")?.contains(" L 15.63 0 ") == true
  expect tab.attribute(css(".first-mud"), "d")?.contains(" L 15.63 30 ") == true
}

test "a strike is marked while it has another touch or bell, and not for moving" {
  tab = open_draft(arpeggio)
  pick(tab, 2)
  tab.click("Widen the gap")
  expect in_draft(tab, ".altered").is_empty()
  tab.click(each("Change to Hard", "Change to D4"))
  expect in_draft(tab, ".altered").size == 1

  // The picture is 4.6 seconds wide.
  expect tab.attribute(css(".altered"), "cx") == "13.04%"
  expect tab.attribute(css(".picked"), "x") == "13.04%"
  tab.click("Change to Medium")
  tab.click("Change to E4")
  expect in_draft(tab, ".altered").is_empty()
}

test "a finger picks the nearest strike on the timeline" {
  tab = open_blank_tab()
  tab.add_touch_screen()
  tab.resize(360, 740)
  tab.visit("/?take={arpeggio}")
  tab.set_frame_rate(4)
  tab.click("A friend's take")
  wait(2s)
  tab.click("Rework this take")
  expect picked(tab) == "1. C4 at 0.0 s, Hard"

  // G4 is drawn two ninths of the way across, and 117 pixels down.
  timeline = css("#drafts .pickable")
  tab.finger_down(timeline, tab.bounding_box(timeline).width * 2.0 / 9.0 - 8.0, 108.0)
  tab.finger_up()
  expect picked(tab) == "3. G4 at 1.0 s, Medium"
  tab.tap(css("#drafts .marker text"))
  expect picked(tab) == "3. G4 at 1.0 s, Medium"
}

test "the advice is for the chosen moment, and one press takes it as an ordinary change" {
  tab = open_draft("0.0.2-0.1.2-13900.12.0-0.16.2", length: 15s)
  expect in_draft(tab, "#advice") == ["What would help at 0.0 s"]
  tab.click(css("#drafts .moment:nth-child(2)"))
  expect in_draft(tab, "#advice") == ["What would help at 13.9 s"]
  expect in_draft(tab, ".offer span:first-child") == ["Soften E5 at 13.9 s"]

  tab.click(css(".offer"))
  expect in_draft(tab, "[aria-label=Strike] option")[3] == "4. E5 at 13.9 s, Soft"
  expect in_draft(tab, ".offer").is_empty() and picked(tab) == "1. C4 at 0.0 s, Hard"
  expect tab.is_visible("Making any one strike Soft wouldn't lower the mud at this moment.")
  tab.click("Undo")
  expect in_draft(tab, ".offer").size == 1 and tab.is_disabled("Undo")
}
