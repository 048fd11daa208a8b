import test_tabs { css, wait }
import ./helpers { arpeggio, in_draft, open_draft, open_page, worst }

with test_tabs

test "a new draft's forecast is its take's review, in words that say what would happen" {
  tab = open_draft(arpeggio)
  expect worst(tab) == "Worst mud 46 → 46"
  expect in_draft(tab, ".moment .heading") == ["1 At 1.5 s mud 46"]
  expect in_draft(tab, ".tally") == ["11 clashes"] and in_draft(tab, "h3") == ["Forecast"]
  expect in_draft(tab, ".detail h4") == ["What would clash at 1.5 s"]
  expect in_draft(tab, "th").has("would meet this strike")
  for part in [".culprit", "tbody tr", ".tick"] {
    expect in_draft(tab, part) == tab.texts(css("#review {part}"))
  }

  expect tab.count(css("#drafts .blamed")) == 3
  expect tab.attribute(css("#drafts .mud"), "d") == tab.attribute(css("#review .mud"), "d")
  tab.click("Fountain")
  expect worst(tab) == "Worst mud 17 → 17"
}

test "a forecast leaves out what was still ringing before its take" {
  tab = open_page()
  tab.click("Hard")
  tab.press("z")
  tab.click("End this take")
  tab.click("Medium")
  wait(1s)
  tab.press("s")
  tab.click("Rework this take")
  expect tab.texts(css("#review .moment .heading .hint")) == ["mud 68"]
  expect worst(tab) == "Worst mud 0 → 0" and in_draft(tab, ".moment").is_empty()
  expect tab.is_visible("Not one clash would be heard from here.")
}
