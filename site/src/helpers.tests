// What the page's tests share.
import test_tabs { BrowserTab, css, open_tab }

// A bell rings for many seconds, which pass sooner with few frames.
pub fn open_page(address: Str = "/") -> BrowserTab {
  tab = open_tab(address)
  tab.set_frame_rate(4)
  tab
}

// How the review sums up its take, as in "2 strikes in 0.5 s".
pub fn summary(tab: BrowserTab) -> Text {
  (counted, _) = tab.texts(css(".summary")).join("").cut(',')
  counted
}
