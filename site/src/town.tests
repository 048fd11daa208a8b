import test_tabs { BrowserTab, css, open_tab, role, wait }

with test_tabs

const map = css("svg[role=application]")

fn standing(tab: BrowserTab) -> Text? { tab.attribute(css(".listener"), "transform") }

fn bar(tab: BrowserTab, bell: Str) -> Text? { tab.attribute(css("[data-bell={bell}]"), "style") }

test "the listener follows a drag, stays in the square, and stops when it's let go" {
  tab = open_tab("/")
  tab.point_at(map, 20.0, 40.0)
  tab.pointer_down()
  expect standing(tab) == "translate(20 40)"
  expect tab.texts(css(".where")) == ["50 m from the tower. The heavy bells hang on this side."]
  tab.point_at(map, 107.0, -20.0)
  tab.pointer_up()
  tab.point_at(map, 50.0, 50.0)
  expect standing(tab) == "translate(100 0)"
}

test "the arrow keys walk as far as the edge" {
  tab = open_tab("/")
  tab.click("Arcade")
  tab.press_in(map, "left")
  tab.press("down")
  tab.press("down")
  expect standing(tab) == "translate(30 76)"
}

test "the balance tips toward the bells on the listener's side" {
  // A nominal starts 45 dB above the murmur, on a scale of 50. That of C4 loses 6.88 dB on its way
  // to the west side, and 20.02 dB to the east. That of C6 loses 21.48 dB and 8.34 dB.
  tab = open_tab("/")
  tab.click("West side")
  expect bar(tab, "C4") == "height: 76%;" and bar(tab, "C6") == "height: 47%;"
  tab.click("East side")
  expect bar(tab, "C4") == "height: 49%;" and bar(tab, "C6") == "height: 73%;"
}

test "the balance at the fountain counts each overtone from the noise at its own pitch" {
  // The nominal of C4 arrives at 59.2 dB, where the noise is 34.08. Its prime arrives at 55.97,
  // where it's 26.88, and its hum at 52.97, where it's 26. So the prime stands out most, by 29.09.
  tab = open_tab("/")
  tab.click("Fountain")
  expect bar(tab, "C4") == "height: 58%;"
}

test "warnings go while the fountain drowns their overtones, and come back at the door" {
  tab = open_tab("/")
  tab.set_frame_rate(4)
  tab.press("z")
  wait(7s)
  tab.click("Fountain")
  expect tab.texts(css(".baton:not([data-tint=clear]) .note")) == ["C♯4"]
  expect tab.texts(css(".where"))
    == ["46 m from the tower. The fountain mostly drowns high overtones."]
  tab.click("Tower door")
  expect tab.texts(css(".baton[data-tint=faint] .note")).has("E4")
}

test "close beside the tower, the page says that its far side is hidden" {
  tab = open_tab("/")
  tab.point_at(map, 36.0, 0.0)
  tab.pointer_down()
  expect bar(tab, "C4") == "height: 86%;" and bar(tab, "C6") == "height: 68%;"
  expect tab.texts(css(".where")) == ["14 m from the tower. The heavy bells hang on this side."]
}

test "everywhere in the open, the words say which bells the tower takes 3 decibels or more from" {
  for x in 0..=square.width {
    for y in 0..square.arcade_line {
      place = Place { x, y }
      if place.full_noise() > square.murmur { continue }

      // The mirror image of a place differs from it only in the tower's shadow.
      mirror = Place { x: square.width - x, y }
      lost_from_lightest = place.loss(24, :hum) - mirror.loss(24, :hum)
      lost_from_heaviest = place.loss(0, :hum) - mirror.loss(0, :hum)

      // Each loss is rounded, so a difference of 299 or 300 could be on either side.
      if max(lost_from_lightest, lost_from_heaviest) is 299 | 300 { continue }
      expect surroundings(place).starts_with("The heavy") == (lost_from_lightest > 300)
      expect surroundings(place).starts_with("The light") == (lost_from_heaviest > 300)
    }
  }
}
