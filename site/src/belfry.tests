import test_tabs { BrowserTab, css, open_tab, wait }

with test_tabs

// An attribute of a part of one bell. The heaviest bell is the first.
fn drawn(tab: BrowserTab, nth: Int, part: Str, attribute: Str) -> Text? {
  tab.attribute(css("svg > g:nth-of-type({nth}) {part}"), attribute)
}

test "a struck bell shines, and goes on shining after its key is let go" {
  tab = open_tab("/")
  tab.set_frame_rate(10)
  tab.key_down("z")
  expect drawn(tab, 1, ".halo", "opacity") == "1" and drawn(tab, 2, ".halo", "opacity") == "0"
  tab.key_up("z")

  // After five seconds the hum is the loudest overtone, at 20 of the 42 dB that shine fully.
  wait(5s)
  expect drawn(tab, 1, ".halo", "opacity") == "0.48"
  wait(7s)
  expect drawn(tab, 1, ".halo", "opacity") == "0"
}

test "a clapper is at the bell's lip as it strikes, and then swings back" {
  tab = open_tab("/")
  tab.press("z")
  expect drawn(tab, 1, ".clapper", "transform") == "rotate(-27 0 20)"
  wait(750ms)
  expect drawn(tab, 1, ".clapper", "transform") == "rotate(0 0 20)"
}
