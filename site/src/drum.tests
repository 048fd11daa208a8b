import test_tabs { BrowserTab, css, wait }
import ./helpers { arpeggio, link_from, open_page, summary }
import ./rules/bells { note_name }
import ./rules/links

with test_tabs

fn takes(tab: BrowserTab) -> Int { tab.count(css("[aria-label=Take] option")) }

fn is_turning(tab: BrowserTab) -> Bool { tab.count(css(".tunes [aria-pressed=true]")) > 0 }

// The drum's buttons that show as playing, in any panel.
fn shown_playing(tab: BrowserTab) -> List<Text> {
  tab.texts(css(":is(.tunes, .tools, .detail) [aria-pressed=true]"))
}

// The reviewed take's strikes, to the millisecond, as in "C4 0, D5 720".
fn strikes(tab: BrowserTab) -> Text {
  var listed = List<Text>(), at = 0
  for peg in links.parse(link_from(tab, panel: "#review")) else [] {
    at += peg.gap
    listed.push("{note_name(peg.bell)} {at}")
  }

  listed.join(", ")
}

fn play_link(written: Str) -> Text {
  tab = open_page("/?take={written}")
  tab.click("A friend's take")
  wait(3s)
  strikes(tab)
}

test "a tune is played in time as a take of its own, and what follows is another" {
  set_time_limit(120s)
  tab = open_page()
  tab.press("i")
  wait(1s)
  tab.click("Westminster Quarters")
  expect is_turning(tab)

  // There are 34 beats of 620 ms before its last note.
  wait(22s)
  expect summary(tab) == "19 strikes in 21.1 s" and not is_turning(tab)
  tab.press("i")
  expect tab.texts(css("[aria-label=Take] option"))
    == ["Take 1: Your playing", "Take 2: Westminster Quarters", "Take 3: Your playing"]
}

test "stopping the drum leaves its bells ringing" {
  tab = open_page()
  tab.click("Westminster Quarters")
  wait(700ms)
  tab.click("Westminster Quarters")
  wait(2s)
  expect summary(tab) == "2 strikes in 0.6 s" and not is_turning(tab)
  expect tab.count(css(".bar.tierce")) == 2
}

test "choosing another tune stops the first" {
  tab = open_page()
  tab.click("Greensleeves")
  wait(100ms)
  tab.click("Westminster Quarters")
  wait(1300ms)
  expect summary(tab) == "3 strikes in 1.2 s" and takes(tab) == 2
}

test "the drum and a player share each clapper" {
  tab = open_page()
  tab.click("Westminster Quarters")

  // The drum has just used C5, so that's refused. It wants E5 at 620 ms, and has to wait until 820.
  tab.press("q")
  wait(500ms)
  tab.press("e")
  wait(500ms)
  expect summary(tab) == "3 strikes in 0.8 s"
}

test "waiting for a clapper doesn't change when the later notes are due" {
  expect play_link("0.0.1-500.0.1-500.0.1-1000.12.1") == "C4 0, C4 720, C4 1440, C5 2000"
}

test "a note that came due during a wait follows at once, and the next is on time" {
  expect play_link("0.0.1-500.0.1-100.12.1-400.14.1") == "C4 0, C4 720, C5 720, D5 1000"
}

test "the rest are counted from a note that's more than a second late" {
  expect play_link("0.0.1-1.0.1-1.0.1-500.12.1") == "C4 0, C4 720, C4 1440, C5 1940"
}

test "a player who takes the drum's clapper delays only that note" {
  tab = open_page()
  tab.click("Westminster Quarters")
  wait(500ms)
  tab.press("e")
  wait(1500ms)
  expect strikes(tab) == "C5 0, E5 500, E5 820, D5 1240, G4 1860"
}

test "notes are counted from when the first one sounded, even if it had to wait" {
  tab = open_page("/?take=0.0.1-500.12.1")
  tab.press("z")
  wait(100ms)
  tab.click("A friend's take")
  wait(2s)
  expect strikes(tab) == "C4 0, C5 500"
}

test "a link that begins with a gap waits for it" {
  tab = open_page("/?take=800.0.1-500.12.1")
  tab.click("A friend's take")
  wait(700ms)
  expect takes(tab) == 0
  wait(1s)
  expect strikes(tab) == "C4 0, C5 500"
}

test "a take can be heard again, which makes no new take" {
  tab = open_page()
  tab.press("z")
  wait(1s)
  tab.press("c")
  wait(15s)
  tab.click("Hear this take")
  expect tab.texts(css(".returning .note")) == ["C4"]
  wait(1100ms)
  expect tab.texts(css(".returning .note")) == ["E4"]
  expect takes(tab) == 1 and summary(tab) == "2 strikes in 1.0 s"
}

test "the review stays on an earlier take that's heard again, until a player strikes" {
  tab = open_page()
  tab.press("z")
  tab.click("End this take")
  tab.press("c")
  wait(1s)
  tab.type("Take", "Take 1: Your playing")
  tab.click("Hear this take")
  expect tab.texts(css(".returning .note")) == ["C4"] and tab.value("Take") == "1"

  // The clapper isn't back, so this stroke is lost.
  tab.press("z")
  expect tab.value("Take") == "1"
  tab.press("b")
  expect tab.value("Take") == "3"
}

test "a moment is heard again from the first strike that has a part in it" {
  tab = open_page()
  tab.press("i")
  wait(8s)
  tab.press("z")
  tab.press("c")
  wait(1s)
  tab.click("Hear this moment")
  expect tab.texts(css(".returning .note")) == ["C4", "E4"]
}

test "a moment that's heard again has the bell that its culprits ran into" {
  tab = open_page()
  tab.press("b")
  wait(1s)
  for key in ["z", "s", "e"] { tab.press(key) }
  then = tab.texts(css(".counts"))
  expect tab.texts(css(".culprit strong")) == ["C♯4", "C4", "E5"]

  wait(14s)
  tab.click("Hear this moment")
  expect tab.texts(css(".returning .note")) == ["G4"]
  wait(1s)
  expect tab.texts(css(".counts")) == then
}

test "playing along with a replay makes a take of both" {
  tab = open_page()
  tab.press("z")
  wait(2s)
  tab.press("c")
  tab.click("Hear this take")
  wait(1s)
  tab.press("b")
  wait(2s)
  expect takes(tab) == 2 and summary(tab) == "2 strikes in 1.0 s"
}

test "a take or a moment that's heard again catches up too" {
  tab = open_page("/?take=0.0.1-500.16.1-500.13.1")
  tab.click("A friend's take")
  wait(2s)
  tab.click(each("Hear this take", "Hear this moment"))

  // This E5 begins a take, and holds up the drum's from 500 ms to 720.
  wait(400ms)
  tab.press("e")
  wait(1s)
  expect strikes(tab) == "E5 0, E5 320, C♯5 600"
}

test "while one take is being heard again, another's button plays that one" {
  tab = open_page()
  tab.press("z")
  wait(2s)
  tab.press("c")
  tab.click("End this take")
  tab.press("i")
  wait(1s)
  tab.type("Take", "Take 1: Your playing")
  tab.click("Hear this take")
  tab.type("Take", "Take 2: Your playing")
  tab.click("Hear this take")
  expect tab.texts(css(".returning .note")) == ["C4", "C6"]
}

test "a draft takes the drum over from a replay, and only the draft makes a take" {
  tab = open_page("/?from=mail&take={arpeggio}&x=1")
  tab.click("A friend's take")
  wait(2s)
  expect summary(tab) == "4 strikes in 1.5 s"
  tab.click("Rework this take")
  tab.click("Hear this take")
  wait(700ms)
  expect shown_playing(tab) == ["Hear this take"]
  tab.click("Play this draft")
  expect shown_playing(tab) == ["Play this draft"]
  wait(2s)
  expect shown_playing(tab).is_empty() and summary(tab) == "4 strikes in 1.5 s"
  expect tab.texts(css("[aria-label=Take] option"))
    == ["Take 1: A friend's take", "Take 2: Draft 1: A friend's take"]
}

// The review has a button for its take, and one for each of that take's moments.
table Offer     | take_label: Str        | rank: Int | button: Str {
  first_take    | "Take 1: Your playing" | 1         | "Hear this take"
  first_moment  | "Take 1: Your playing" | 1         | "Hear this moment"
  second_moment | "Take 1: Your playing" | 2         | "Hear this moment"
  other_take    | "Take 2: Your playing" | 1         | "Hear this take"
  other_moment  | "Take 2: Your playing" | 1         | "Hear this moment"
}

fn show(tab: BrowserTab, offer: Offer) {
  tab.type("Take", offer.take_label)
  tab.click(css(".moment:nth-child({offer.rank})"))
}

test "a replay's button is shown as playing just when it's the one that's being heard" {
  set_time_limit(180s)
  tab = open_page()
  for key in ["z", "s", "x"] {
    tab.press(key)
    wait(2s)
  }

  tab.click("End this take")
  for key in ["t", "6"] {
    tab.press(key)
    wait(1s)
  }

  for heard in Offer.all {
    show(tab, heard)
    tab.click(heard.button)
    for offer in Offer.all {
      show(tab, offer)
      expect tab.attribute(offer.button, "aria-pressed") == "{offer == heard}"
    }
  }
}
