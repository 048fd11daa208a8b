import random
import test_tabs { BrowserTab, css, wait }
import ./helpers { link_from, open_page }

with test_tabs

fn returning(tab: BrowserTab) -> List<Text> { tab.texts(css(".returning .note")) }

fn tinted(tab: BrowserTab, tint: Str) -> List<Text> { tab.texts(css("[data-tint={tint}] .note")) }

test "a key or a click plays its own baton" {
  tab = open_page()
  tab.press("z")
  tab.press("2")
  tab.click("G5")
  expect returning(tab) == ["C4", "C♯5", "G5"]
}

test "a heavy baton comes back later than a light one" {
  tab = open_page()
  tab.set_frame_rate(60)
  tab.press("z")
  tab.press("i")
  wait(200ms)
  expect returning(tab) == ["C4"]
  wait(560ms)
  expect returning(tab).is_empty()
}

test "a held key doesn't strike again, and a browser's shortcut doesn't strike at all" {
  tab = open_page()
  tab.key_down("z")
  wait(1s)
  tab.key_repeat("z")
  tab.press("ctrl+c")
  expect returning(tab).is_empty()
}

test "a note tints the batons that would clash with it, until it has faded" {
  tab = open_page()
  expect tinted(tab, "clear").size == 25
  tab.press("z")
  expect tinted(tab, "harsh") == ["C♯4"]
  expect tinted(tab, "rough") == ["E4", "F♯4", "G♯4", "B4", "C♯5", "G♯5", "B5"]
  wait(10s)
  expect tinted(tab, "faint") == ["C♯4"] and tinted(tab, "clear").size == 24
  wait(2s)
  expect tinted(tab, "clear").size == 25
}

test "a soft touch leaves a shorter ring" {
  tab = open_page()
  tab.click("Soft")
  tab.press("z")
  wait(8s)
  expect tinted(tab, "faint") == ["C♯4"]
  wait(2s)
  expect tinted(tab, "clear").size == 25
}

type Hand = mouse | finger

// A hand that's down on a baton. `from` is the point of it that was pressed.
data Grip { tab: BrowserTab, hand: Hand, note: Text, from: (F64, F64) }

fn grab(tab: BrowserTab, note: Str, hand: Hand = :mouse, from: (F64, F64) = (20.0, 30.0)) -> Grip {
  if hand == :mouse {
    tab.point_at(note, from.0, from.1)
    tab.pointer_down()
  } else {
    tab.finger_down(note, from.0, from.1)
  }

  Grip { tab, hand, note, from }
}

// Goes through points that are this far right of the press, and this far below it.
fn Grip.move(self, path: [(Int, Int)]) {
  for (right, down) in path {
    (x, y) = (@from.0 + F64(right), @from.1 + F64(down))
    if @hand == :mouse { @tab.point_at(@note, x, y) } else { @tab.finger_move(@note, x, y) }
  }
}

fn Grip.release(self) {
  if @hand == :mouse { @tab.pointer_up() } else { @tab.finger_up() }
}

test "a baton strikes when it's pulled to the bottom, and not again when it's let go" {
  tab = open_page()
  grip = grab(tab, "C6")
  grip.move([(0, 20)])
  expect returning(tab).is_empty()
  grip.move([(0, 45)])
  expect returning(tab) == ["C6"]
  wait(1s)
  grip.release()
  expect returning(tab).is_empty()
}

test "a baton that's let go halfway down doesn't strike" {
  tab = open_page()
  grip = grab(tab, "C4")
  grip.move([(0, 20)])
  expect tab.attribute(css("[aria-label=C4]"), "style")?.contains("--drop: 0.5") == true
  grip.release()
  expect tinted(tab, "clear").size == 25
}

test "a press that slides off its baton is still a tap" {
  tab = open_page()
  grip = grab(tab, "G4")
  grip.move([each((180, 0), (0, -180))])
  expect returning(tab).is_empty()
  grip.release()
  expect returning(tab) == ["G4"]
}

fn middle_of_e4(tab: BrowserTab) -> (F64, F64) {
  box = tab.bounding_box("E4")
  (box.width / 2.0, box.height / 2.0)
}

test "a press that wavers strikes once with the chosen touch, when it's let go" {
  set_time_limit(120s)
  hand = each(Hand.mouse, Hand.finger)
  tab = open_page()
  tab.click("Hard")
  paths: List<List<(Int, Int)>> = [[(0, -80), (0, -70)], [(80, 10)], [(0, -15), (0, 0)], [(0, 9)]]
  for path in paths {
    grip = grab(tab, "E4", hand: hand, from: middle_of_e4(tab))
    grip.move(path)
    expect returning(tab).is_empty()
    grip.release()
    expect returning(tab) == ["E4"]
    wait(1s)
  }

  expect link_from(tab, panel: "#review") == "0.4.2-1000.4.2-1000.4.2-1000.4.2"
}

test "half a pull is silent, and a full one that slides off is no tap as well" {
  set_time_limit(120s)
  hand = each(Hand.mouse, Hand.finger)
  tab = open_page()
  halves: List<List<(Int, Int)>> = [[(0, 25)], [(0, 25), (0, 0)], [(0, 10)]]
  for path in halves {
    grip = grab(tab, "E4", hand: hand, from: middle_of_e4(tab))
    grip.move(path)
    grip.release()
    expect returning(tab).is_empty()
  }

  grip = grab(tab, "E4", hand: hand, from: middle_of_e4(tab))
  grip.move([(0, 45), (80, 45)])
  expect returning(tab) == ["E4"]
  wait(1s)
  grip.release()
  expect returning(tab).is_empty()
}

test "a press that has slid off is silent if the browser cancels it" {
  tab = open_page()
  grip = grab(tab, "E4", hand: :finger, from: middle_of_e4(tab))
  grip.move([(80, 0)])
  tab.cancel_touch()
  expect returning(tab).is_empty()
}

// A baton reaches the bottom once the hand is 40 px below the highest that it has been.
fn reaches_bottom(path: [(Int, Int)]) -> Bool {
  var highest = 0
  for (_, down) in path {
    if down - highest >= 40 { return true }
    highest = min(highest, down)
  }

  false
}

test "any press is a full pull, a tap or half a pull, and strikes as that does" {
  set_time_limit(300s)
  hand = each(Hand.mouse, Hand.finger)
  tab = open_page()
  tab.set_frame_rate(1)
  width = tab.bounding_box("E4").width
  var dice = random.new(3), kinds = Set<(Bool, Bool, Bool)>()
  for _ in 0..40 {
    from = (F64(13 + 10 * dice.below(4)), F64(13 + 10 * dice.below(6)))
    (rights, downs) = ([0, 0, 0, 0, 0, -10, 10, -50, 60], [-80, -20, -15, 0, 0, 9, 10, 10, 20, 40])
    path = List.filled_by(
      1 + dice.below(3),
      _ => (rights[dice.below(rights.size)], downs[dice.below(downs.size)]),
    )
    is_pulled = reaches_bottom(path)
    has_sunk = path.any(((_, down)) => down >= 10)
    has_left = path.any(((right, down)) => {
      from.1 + F64(down) < 0.0 or not (0.0 <= from.0 + F64(right) <= width)
    })

    kinds.add((is_pulled, has_sunk, has_left))

    grip = grab(tab, "E4", hand: hand, from: from)
    grip.move(path)
    expect returning(tab) == if is_pulled { ["E4"] } else { [] }
    if is_pulled { wait(1s) }
    grip.release()
    is_tap = not is_pulled and (has_left or not has_sunk)
    expect returning(tab) == if is_tap { ["E4"] } else { [] }
    if is_tap { wait(1s) }
    if hand == :finger { expect tab.count(css(".ghost-bar")) == 0 }
  }

  // Every kind of press came up, apart perhaps from a pull that neither sank nor left.
  expect kinds.size >= 7
}

test "a slow pull is a soft stroke, whichever touch is chosen" {
  tab = open_page()
  tab.click("Hard")
  grip = grab(tab, "C4")
  grip.move([(0, 20)])
  wait(400ms)
  grip.move([(0, 45)])
  wait(8s)
  expect tinted(tab, "faint") == ["C♯4"]
  wait(2s)
  expect tinted(tab, "clear").size == 25
}

test "two fingers pull two batons, and a touch that's interrupted strikes nothing" {
  set_time_limit(120s)
  tab = open_page()
  tab.finger_down("D4", 20.0, 30.0)
  tab.cancel_touch()
  tab.finger_down("C4", 20.0, 30.0, finger: 1)
  tab.finger_down("G4", 20.0, 30.0, finger: 2)
  tab.finger_move("G4", 20.0, 80.0, finger: 2)
  tab.finger_up(finger: 1)
  expect returning(tab) == ["C4", "G4"]
}

test "Enter plays the baton that has the focus" {
  tab = open_page()
  tab.press_in("D4", "enter")
  expect returning(tab) == ["D4"]
}

test "the other mouse button doesn't play" {
  tab = open_page()
  tab.right_click("C4")
  expect returning(tab).is_empty()
}

test "the tints are for a stroke with the chosen touch" {
  tab = open_page()
  tab.press("z")
  expect tinted(tab, "rough").has("B5")
  tab.click("Soft")
  expect tinted(tab, "faint").has("B5")
}
