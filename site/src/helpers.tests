// What the page's tests share.
import test_tabs { BrowserTab, becomes_true, css, open_tab, wait }

// A bell rings for many seconds, which pass sooner with few frames.
pub fn open_page(address: Str = "/") -> BrowserTab {
  tab = open_tab(address)
  tab.set_frame_rate(4)
  tab
}

// How the review sums up its take, as in "2 strikes in 0.5 s".
pub fn summary(tab: BrowserTab) -> Text {
  (counted, _) = tab.texts(css(".summary")).join("").cut(',')
  counted
}

// A hard C4, a medium E4, a medium G4 and a soft B4, half a second apart.
pub const arpeggio = "0.0.2-500.4.1-500.7.1-500.11.0"

// 240 hard strikes, which run up 24 bells ten times in chords of six that are 200 ms apart.
pub fn full_take() -> Text {
  List.filled_by(240, i => "{if i > 0 and i % 6 == 0 { 200 } else { 0 }}.{i % 24}.2").join("-")
}

// Opens a page that has played the strikes in a link, and has reworked their take.
pub fn open_draft(link: Str, length: Duration = 2s) -> BrowserTab {
  tab = open_page("/?take={link}")
  tab.click("A friend's take")
  wait(length)
  rework(tab)
  tab
}

// The whole tune takes a while to play, so a test that does this needs a longer time limit.
pub fn open_greensleeves_draft() -> BrowserTab {
  tab = open_page()
  tab.click("Greensleeves")
  wait(19s)
  rework(tab)
  tab
}

fn rework(tab: BrowserTab) {
  tab.click("Rework this take")
  wait_for_forecast(tab)
}

// A worker makes the forecast. The editor isn't drawn until the first has come, and the figures and
// offers are out of date until the latest has.
pub fn wait_for_forecast(tab: BrowserTab) {
  expect becomes_true(5s, () => tab.count(css(".forecast[aria-busy=false]")) == 1)
}

pub fn click_in_draft(tab: BrowserTab, button: Str) {
  wait_for_forecast(tab)
  tab.click(button)
}

// Picks the draft's strike that has this number, counting from 1.
pub fn pick(tab: BrowserTab, number: Int) {
  tab.type("Strike", in_draft(tab, "[aria-label=Strike] option")[number - 1])
}

pub fn picked(tab: BrowserTab) -> Text { in_draft(tab, "[aria-label=Strike] :checked").join("") }

// The texts that match in the drafts' panel, once its forecast is up to date.
pub fn in_draft(tab: BrowserTab, selector: Str) -> List<Text> {
  wait_for_forecast(tab)
  tab.texts(css("#drafts {selector}"))
}

pub fn worst(tab: BrowserTab) -> Text { in_draft(tab, ".worst").join("") }

pub fn offers(tab: BrowserTab) -> List<Text> { in_draft(tab, ".offer") }

pub fn take_best_offer(tab: BrowserTab) { click_in_draft(tab, css(".offer:first-child")) }

pub fn tempo_of(tab: BrowserTab) -> Text { in_draft(tab, ".tempo [role=status]").join("") }

// Presses Slower or Faster until the open draft shows this tempo.
pub fn go_to(tab: BrowserTab, percent: Int) {
  from = tempo_of(tab).replace("Tempo ", "").replace("%", "").to_int() else panic("no tempo shows")
  for _ in 0..(percent - from).abs() / 10 {
    tab.click(if percent < from { "Slower" } else { "Faster" })
  }

  expect tempo_of(tab) == "Tempo {percent}%"
}

// The strikes in the link that a panel copies, as in "0.0.1-500.4.2".
pub fn link_from(tab: BrowserTab, panel: Str = "#drafts") -> Text {
  tab.click(css("{panel} button", text: "Copy a link"))
  (_, written) = (tab.copied() else "").cut_text("?take=")
  written else ""
}

pub fn names(tab: BrowserTab) -> List<Text> { tab.texts(css("[aria-label=Draft] option")) }

pub fn delete_open(tab: BrowserTab) {
  tab.click("Delete this draft")
  tab.click("Delete")
}

// A reloaded page holds its scroll position until a person does something, which a test's own
// scrolling doesn't count as.
pub fn reload(tab: BrowserTab) {
  tab.reload()
  tab.press("shift")
}
