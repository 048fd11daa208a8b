import test_tabs { BrowserTab, css, wait }
import ./helpers { open_page, summary }

with test_tabs

fn takes(tab: BrowserTab) -> Int { tab.count(css("[aria-label=Take] option")) }

fn is_turning(tab: BrowserTab) -> Bool { tab.count(css(".tunes [aria-pressed=true]")) > 0 }

test "a tune is played in time as a take of its own, and what follows is another" {
  set_time_limit(120s)
  tab = open_page()
  tab.press("i")
  wait(1s)
  tab.click("Westminster Quarters")
  expect is_turning(tab)

  // There are 34 beats of 620 ms before its last note.
  wait(22s)
  expect summary(tab) == "19 strikes in 21.1 s" and not is_turning(tab)
  tab.press("i")
  expect tab.texts(css("[aria-label=Take] option"))
    == ["Take 1: Your playing", "Take 2: Westminster Quarters", "Take 3: Your playing"]
}

test "stopping the drum leaves its bells ringing" {
  tab = open_page()
  tab.click("Westminster Quarters")
  wait(700ms)
  tab.click("Westminster Quarters")
  wait(2s)
  expect summary(tab) == "2 strikes in 0.6 s" and not is_turning(tab)
  expect tab.count(css(".bar.tierce")) == 2
}

test "choosing another tune stops the first" {
  tab = open_page()
  tab.click("Greensleeves")
  wait(100ms)
  tab.click("Westminster Quarters")
  wait(1300ms)
  expect summary(tab) == "3 strikes in 1.2 s" and takes(tab) == 2
}

test "the drum and a player share each clapper" {
  tab = open_page()
  tab.click("Westminster Quarters")

  // The drum has just used C5, so that's refused. It wants E5 at 620 ms, and has to wait until 820.
  tab.press("q")
  wait(500ms)
  tab.press("e")
  wait(500ms)
  expect summary(tab) == "3 strikes in 0.8 s"
}

test "a take can be heard again, which makes no new take" {
  tab = open_page()
  tab.press("z")
  wait(1s)
  tab.press("c")
  wait(15s)
  tab.click("Hear this take")
  expect tab.texts(css(".returning .note")) == ["C4"]
  wait(1100ms)
  expect tab.texts(css(".returning .note")) == ["E4"]
  expect takes(tab) == 1 and summary(tab) == "2 strikes in 1.0 s"
}

test "a moment is heard again from the first strike that's to blame" {
  tab = open_page()
  tab.press("i")
  wait(8s)
  tab.press("z")
  tab.press("c")
  wait(1s)
  tab.click("Hear this moment")
  expect tab.texts(css(".returning .note")) == ["C4", "E4"]
}

test "playing along with a replay makes a take of both" {
  tab = open_page()
  tab.press("z")
  wait(2s)
  tab.press("c")
  tab.click("Hear this take")
  wait(1s)
  tab.press("b")
  wait(2s)
  expect takes(tab) == 2 and summary(tab) == "2 strikes in 1.0 s"
}
