import test_tabs { BrowserTab, css, open_tab, wait }

with test_tabs

fn returning(tab: BrowserTab) -> List<Text> { tab.texts(css(".returning .note")) }

fn tinted(tab: BrowserTab, tint: Str) -> List<Text> { tab.texts(css("[data-tint={tint}] .note")) }

test "a key or a click plays its own baton" {
  tab = open_tab("/")
  tab.press("z")
  tab.press("2")
  tab.click("G5")
  expect returning(tab) == ["C4", "C♯5", "G5"]
}

test "a heavy baton comes back later than a light one" {
  tab = open_tab("/")
  tab.press("z")
  tab.press("i")
  wait(200ms)
  expect returning(tab) == ["C4"]
  wait(560ms)
  expect returning(tab).is_empty()
}

test "a held key doesn't strike again, and a browser's shortcut doesn't strike at all" {
  tab = open_tab("/")
  tab.key_down("z")
  wait(1s)
  tab.key_repeat("z")
  tab.press("ctrl+c")
  expect returning(tab).is_empty()
}

test "a note tints the batons that would clash with it, until it has faded" {
  tab = open_tab("/")
  expect tinted(tab, "clear").size == 25
  tab.press("z")
  expect tinted(tab, "harsh") == ["C♯4", "E4", "F♯4", "G♯4", "B4", "C♯5"]
  wait(10s)
  expect tinted(tab, "faint") == ["C♯4"] and tinted(tab, "clear").size == 24
  wait(2s)
  expect tinted(tab, "clear").size == 25
}

test "a soft touch leaves a shorter ring" {
  tab = open_tab("/")
  tab.click("Soft")
  tab.press("z")
  wait(8s)
  expect tinted(tab, "faint") == ["C♯4"]
  wait(2s)
  expect tinted(tab, "clear").size == 25
}
