import test_tabs { BrowserTab, css }
import ./helpers { in_draft, open_draft }

with test_tabs

// C4 at 0 s, E4 at 7 s, and G5 and G♯5 at 19 s.
fn rework_two_muddles() -> BrowserTab {
  open_draft("0.0.1-7000.4.1-12000.19.1-0.20.1", length: 20s)
}

// The headings of the review's chosen moment and of the forecast's.
fn chosen(tab: BrowserTab) -> (Text, Text) {
  (tab.texts(css("#review .detail h3")).join(""), in_draft(tab, ".detail h4").join(""))
}

fn click_marker(tab: BrowserTab, panel: Str, number: Int) {
  tab.click(css("{panel} .marker text", text: "{number}"))
}

test "a marker chooses a moment in its own panel alone" {
  set_time_limit(120s)
  tab = rework_two_muddles()
  expect chosen(tab) == ("What clashed at 19.0 s", "What would clash at 19.0 s")
  click_marker(tab, "#review", 2)
  expect chosen(tab) == ("What clashed at 7.0 s", "What would clash at 19.0 s")
  click_marker(tab, "#drafts", 2)
  expect chosen(tab) == ("What clashed at 7.0 s", "What would clash at 7.0 s")
  click_marker(tab, "#review", 1)
  expect chosen(tab) == ("What clashed at 19.0 s", "What would clash at 7.0 s")
}

test "a chosen moment comes back after a walk, but not after another draft has been open" {
  set_time_limit(120s)
  tab = rework_two_muddles()
  expect in_draft(tab, ".moment").size == 2
  for panel in ["#review", "#drafts"] { tab.click(css("{panel} .moment:nth-child(2)")) }
  tab.click("Fountain")
  expect chosen(tab) == ("What clashed at 19.0 s", "What would clash at 19.0 s")
  tab.click("Tower door")
  expect chosen(tab) == ("What clashed at 7.0 s", "What would clash at 7.0 s")
  tab.click("Rework this take")
  expect chosen(tab) == ("What clashed at 7.0 s", "What would clash at 19.0 s")
  tab.type("Draft", "Draft 1: A friend's take")
  expect chosen(tab) == ("What clashed at 7.0 s", "What would clash at 19.0 s")
}

test "the table of clashes goes back to its first page for another moment" {
  tab = open_draft("0.0.2-0.1.2-2000.4.1-0.7.1", length: 3s)
  expect in_draft(tab, ".moment").size == 2
  panel = each("#review", "#drafts")
  tab.click(css("{panel} [aria-label=\"Next page\"]"))
  expect tab.has_text(css(panel), "6–7 of 7")
  tab.click(css("{panel} .moment:nth-child(2)"))
  expect tab.has_text(css(panel), "1–5 of 13")
}
