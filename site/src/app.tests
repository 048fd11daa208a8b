import test_tabs { css, open_blank_tab, wait }
import ./helpers { full_take, offers, open_draft, open_page, summary, take_best_offer, worst }

with test_tabs

test "the page says how to play, until someone has" {
  tab = open_page()
  expect tab.count(css(".welcome")) == 1
  tab.click("C4")
  expect tab.count(css(".welcome")) == 0
}

test "the page fits a phone, with batons that are big enough to touch" {
  tab = open_page()
  tab.resize(360, 740)
  tab.click("Westminster Quarters")
  wait(2s)
  expect tab.count(css(".moment")) > 0 and not tab.overflows_horizontally(css("html"))

  batons = tab.bounding_boxes(css(".baton"))
  expect batons.all(
    baton => baton.width >= 40.0 and batons.count(other => other.overlaps(baton)) == 1
  )
}

test "bells go on fading while the tab is hidden" {
  tab = open_page()
  tab.press("z")
  tab.hide()
  wait(20s)
  tab.show()
  wait(500ms)
  expect tab.texts(css(".counts")) == ["0 overtones · 0 clashes · mud 0"]
}

test "a full take with every bell ringing is reviewed, and the next strike begins another" {
  set_time_limit(180s)
  tab = open_page("/?take={full_take()}")
  tab.click("A friend's take")
  wait(8s)
  expect summary(tab) == "240 strikes in 7.8 s" and tab.count(css(".moment")) == 3
  tab.press("i")
  expect summary(tab) == "1 strike in 0.0 s"
}

test "nothing that a person does at random breaks the page" {
  set_time_limit(180s)
  open_page().run_random_steps(60)
}

test "the page tells you to press a baton's key just when it shows the keys" {
  set_time_limit(120s)
  (width, is_touch_screen) = (each(390, 820, 1280), each(false, true))
  tab = open_blank_tab()
  if is_touch_screen { tab.add_touch_screen() }
  tab.resize(width, 900)
  tab.visit("/")
  expect tab.is_visible(", or press the key beneath it") == tab.is_visible("Z")
  if is_touch_screen { expect not tab.is_visible("Z") }
  if not is_touch_screen and width > 640 { expect tab.is_visible("Z") }
}

// Its figures are the same if a note is up to 40 ms late, as it may be in real time.
test "README.md's example works as it's shown" {
  tab = open_draft("0.0.2-1000.7.1-1000.4.1", length: 3s)
  expect summary(tab) == "3 strikes in 2.0 s"
  expect tab.texts(css("#review .moment .heading")) == ["1 At 2.0 s mud 20"]
  expect tab.texts(css("#review .culprit strong")) == ["E4", "C4", "G4"]
  expect worst(tab) == "Worst mud 20 → 20"
  expect offers(tab)[0] == "Soften C4 at 0.0 s would leave mud 14"
  take_best_offer(tab)
  expect worst(tab) == "Worst mud 20 → 14"
}
