import test_tabs { BrowserTab, css, wait }
import ./helpers { open_page, summary }

with test_tabs

// Plays C4 and E4 together, and then after twelve seconds the semitone G5 and G♯5.
fn play_two_muddles(tab: BrowserTab) {
  tab.press("z")
  tab.press("c")
  wait(12s)
  tab.press("t")
  tab.press("6")
}

test "the review is empty at first, and finds nothing in an open fifth" {
  tab = open_page()
  expect tab.has_text(css("#review"), "Play a few notes")
  tab.press("z")
  wait(500ms)
  tab.press("b")
  expect summary(tab) == "2 strikes in 0.5 s"
  expect tab.is_visible("Not one clash can be heard from here.")
}

test "a stroke that came before its clapper was back isn't in the review" {
  tab = open_page()
  tab.press("z")
  wait(700ms)
  tab.press("z")
  expect summary(tab) == "1 strike in 0.0 s"
  wait(20ms)
  tab.press("z")
  expect summary(tab) == "2 strikes in 0.7 s"
}

test "the muddiest moments are ranked and marked, with the bells to blame" {
  tab = open_page()
  play_two_muddles(tab)
  expect tab.texts(css(".moment .heading strong")) == ["At 12.0 s", "At 0.0 s"]
  expect tab.texts(css(".moment:nth-child(2) .heading .hint")) == ["mud 27"]
  expect tab.texts(css(".moment:nth-child(2) .culprit")) == ["C4 in 100% of it", "E4 in 100% of it"]

  // The picture is 15 seconds wide.
  expect tab.attribute(css(".marker.chosen circle"), "cx") == "80%"
  expect tab.count(css(".blamed[cx=\"80%\"]")) == 2 and tab.count(css(".blamed")) == 2
  tab.click(css(".moment:nth-child(2)"))
  expect tab.attribute(css(".marker.chosen circle"), "cx") == "0%"
  expect tab.count(css(".blamed[cx=\"0%\"]")) == 2 and tab.count(css(".blamed")) == 2

  // The mud starts at 2,694 of the 8,000 that fill the picture.
  expect tab.attribute(css(".mud"), "d")?.starts_with("M 0 100 L 0 67 ") == true
}

test "the review follows the listener" {
  tab = open_page()
  tab.press("z")
  wait(7s)
  tab.press("c")
  expect tab.count(css(".moment")) == 1
  tab.click("Fountain")
  expect tab.count(css(".moment")) == 0 and tab.count(css(".blamed")) == 0
}

test "two hums that clash are marked at the fountain" {
  tab = open_page()
  tab.click("Fountain")
  tab.press("z")
  wait(6s)
  tab.press("s")
  expect tab.texts(css(".moment .heading")) == ["1 At 6.0 s mud 1"]
  expect tab.texts(css("tbody tr")) == ["C4 at 0.0 s hum C♯4 at 6.0 s hum 8 100.0%"]
}

test "ending a take leaves its bells ringing and its clappers on their way" {
  tab = open_page()
  tab.press("z")
  wait(100ms)
  tab.click("End this take")
  expect tab.is_disabled("End this take")
  tab.press("z")
  tab.press("c")
  expect tab.value("Take") == "2" and summary(tab) == "1 strike in 0.0 s"
  expect tab.texts(css(".culprit strong")) == ["C4", "E4"]
  expect tab.has_text(css("tbody"), "C4, 0.1 s before this take")
}

test "an earlier take can be looked at, until the next strike" {
  tab = open_page()
  tab.press("z")
  tab.press("c")
  wait(14s)
  tab.press("b")
  tab.type("Take", "Take 1: Your playing")
  expect summary(tab) == "2 strikes in 0.0 s"
  wait(1s)
  tab.press_in("Take", "t")
  expect tab.value("Take") == "2" and summary(tab) == "2 strikes in 1.0 s"
}

test "the table names the two strikes in each clash of the chosen moment, harshest first" {
  tab = open_page()
  play_two_muddles(tab)
  expect tab.texts(css("tbody tr:first-child td"))[..4]
    == ["G5 at 12.0 s", "nominal", "G♯5 at 12.0 s", "nominal"]
  tab.click(css(".moment:nth-child(2)"))

  // The three clashes have harshnesses of 1,514, 793 and 387.
  expect tab.texts(css("tbody tr")) == [
    "C4 at 0.0 s tierce E4 at 0.0 s prime 19 56.2%",
    "E4 at 0.0 s twelfth C4 at 0.0 s top octave 59 29.4%",
    "E4 at 0.0 s quint C4 at 0.0 s nominal 29 14.4%",
  ]
}

test "of four bells, the three with the largest shares are blamed, and drawn at their pitches" {
  tab = open_page()
  for key in ["z", "s", "b", "e"] { tab.press(key) }

  // The mud is 13,764. C♯4 is in 87.95% of it, C4 in 73.5%, E5 in 19.6% and G4 in 18.9%.
  expect tab.texts(css(".moment .heading .hint")) == ["mud 138"]
  expect tab.texts(css(".culprit")) == ["C♯4 in 88% of it", "C4 in 74% of it", "E5 in 20% of it"]

  // C4 is drawn 152 pixels down, and each semitone is 5 above the last.
  expect tab.count(css(".blamed")) == 3 and tab.count(css(".blamed[cy=\"72\"]")) == 1
  expect tab.attribute(css(".strike:not(.blamed)"), "cy") == "117"
}

test "the timeline's scale lines up with its strikes" {
  tab = open_page()
  play_two_muddles(tab)
  expect tab.texts(css("#review .tick")) == ["0 s", "5 s", "10 s"]
  expect tab.attribute(css("#review .tick", text: "10 s"), "x") == "66.67%"
}

test "when the chosen moment can no longer be heard, the muddiest is shown" {
  set_time_limit(120s)
  tab = open_page()
  tab.press("z")
  wait(7s)
  tab.press("c")
  wait(12s)
  tab.press("t")
  tab.press("6")
  tab.click(css(".moment:nth-child(2)"))
  expect tab.texts(css("h3")) == ["What clashed at 7.0 s"]
  tab.click("Fountain")
  expect tab.texts(css("h3")) == ["What clashed at 19.0 s"]
}

test "what's played after a take has ended adds no mud to its picture" {
  tab = open_page()
  tab.press("z")
  before = tab.attribute(css(".mud"), "d")
  tab.click("End this take")
  wait(500ms)
  tab.press("s")
  tab.type("Take", "Take 1: Your playing")
  expect tab.attribute(css(".mud"), "d") == before
}

test "a take that has ended can't be ended again" {
  tab = open_page()
  tab.press("z")
  wait(13s)
  expect not tab.is_disabled("End this take")
  wait(1500ms)
  expect tab.is_disabled("End this take")

  tab.press("c")
  expect not tab.is_disabled("End this take")
  tab.type("Take", "Take 1: Your playing")
  expect tab.is_disabled("End this take")
}
