import random
import test_tabs { BrowserTab, css, open_blank_tab, wait }
import ./helpers { open_page }
import ./layout
import ./rules/square { Spot }
import ./rules/tower { Force, Tower }

with test_tabs

fn shown_caption(tab: BrowserTab) -> Text { tab.texts(css(".caption")).join("") }

fn counts(tab: BrowserTab) -> Text { tab.texts(css(".counts")).join("") }

fn style_at(tab: BrowserTab, pitch: Str, part: Str) -> Text? {
  tab.attribute(css("[data-pitch=\"{pitch}\"] {part}"), "style")
}

test "one bell puts seven overtones in the air, and they fade one by one" {
  tab = open_page()
  expect counts(tab) == "0 overtones · 0 clashes · mud 0" and shown_caption(tab) == "All is quiet."
  tab.press("z")
  expect counts(tab) == "7 overtones · 0 clashes · mud 0"

  // The hum is 36.06 dB above the murmur, and the tierce 39.95, of the chart's 50.
  expect style_at(tab, "C3", ".bar") == "height: 72.1%;"
  expect style_at(tab, "E♭4", ".bar.tierce") == "height: 79.9%;"
  wait(10s)
  expect counts(tab) == "1 overtone · 0 clashes · mud 0" and tab.count(css(".bar")) == 1
}

test "a major third shows its three clashes, and names the worst" {
  tab = open_page()
  tab.press("z")
  tab.press("c")

  // The quieter tones are at 38.91, 28.16 and 19.65 dB, whose squares add up to 2,694.
  expect counts(tab) == "14 overtones · 3 clashes · mud 27"
  expect tab.count(css(".beating")) == 3 and style_at(tab, "E♭4", ".beating") == "height: 77.8%;"
  expect shown_caption(tab)
    == "The worst clash: the tierce of C4, struck 0.0 s ago, beats against the prime of E4, struck 0.0 s ago, 19 times a second."
}

test "the worst clash says which of a bell's two strokes is to blame" {
  tab = open_page()
  tab.click("Hard")
  tab.press("z")
  wait(1s)
  tab.click("Soft")
  tab.press("z")
  wait(500ms)
  tab.click("Medium")
  tab.press("c")
  wait(500ms)
  expect shown_caption(tab)
    == "The worst clash: the tierce of C4, struck 2.0 s ago, beats against the prime of E4, struck 0.5 s ago, 19 times a second."
}

test "the two strikes in the worst clash were really played, as long ago as it says" {
  set_time_limit(180s)
  tab = open_page()
  tab.set_frame_rate(1)
  var dice = random.new(1), played = Tower(), now = 0, older_strokes_named = 0
  for _ in 0..30 {
    stroke = Strike { bell: dice.below(3), force: Force.all[dice.below(3)], at: now }
    tab.click(stroke.force.label)
    tab.press(layout.key_of(stroke.bell).lower_ascii())
    _ = played.strike(stroke)

    found = clashes.clashes(played, Spot.door.place, now)
    if found.max_by(clash => clash.harshness()) is some(worst) {
      for named in [worst.lower, worst.upper] {
        (note, tenths) = (note_name(named.strike.bell), (now - named.strike.at) / 100)
        expect shown_caption(tab).contains(
          "the {named.partial.label} of {note}, struck {tenths / 10}.{tenths % 10} s ago,"
        )
        if played.last_strike_of(named.strike.bell) != named.strike { older_strokes_named += 1 }
      }
    }

    gap = 100 * (1 + dice.below(9))
    wait(Duration.from_ms(gap))
    now += gap
  }

  expect older_strokes_named > 0
}

fn panel_heights(tab: BrowserTab) -> List<F64> {
  var heights = List<F64>()
  for width in [320, 360, 390, 430, 650, 820, 1010, 1280] {
    tab.resize(width, 900)
    heights.push(tab.bounding_box(css("[aria-labelledby=air]")).height)
  }

  heights
}

test "the chart's panel keeps its height whatever it says, on any screen" {
  set_time_limit(180s)
  tab = open_page()
  tab.set_frame_rate(1)
  heights = panel_heights(tab)

  // Every bell makes the largest counts, and the last hums to fade make the longest ages.
  // A pointer would come to rest on some baton, so the touch is chosen by key.
  tab.press_in("Hard", "enter")
  for bell in 0..25 {
    tab.press(layout.key_of(bell).lower_ascii())
    if bell is 0 | 1 | 24 { expect panel_heights(tab) == heights }
  }

  for _ in 0..7 {
    wait(2s)
    expect panel_heights(tab) == heights
  }

  tab.press("d")
  tab.focus("E4")
  expect panel_heights(tab) == heights
}

test "pointing at a baton shows its overtones, and says what it would clash with" {
  tab = open_page()
  tab.press("z")
  tab.hover("E4")
  expect shown_caption(tab)
    == "E4 would make a rough clash: its prime would beat against the tierce of C4."
  expect tab.texts(css("[data-pitch=G4] .ghost-bar")) == ["tierce"]
  tab.hover("G4")
  expect shown_caption(tab) == "G4 is clear of everything that you can hear."
  tab.hover(css("h1"))
  expect tab.count(css(".ghost-bar")) == 0
}

test "tabbing to a baton explains it too" {
  tab = open_page()
  tab.focus("D4")
  expect shown_caption(tab) == "D4 is clear of everything that you can hear."
}

test "a finger points at a baton only while it's down" {
  set_time_limit(120s)
  tab = open_blank_tab()
  tab.add_touch_screen()
  tab.visit("/")
  tab.set_frame_rate(4)
  for (touch, note, pause) in [("Hard", "C4", 1s), ("Soft", "C4", 500ms), ("Medium", "E4", 500ms)] {
    tab.tap(touch)
    tab.tap(note)
    wait(pause)
  }

  expect shown_caption(tab)
    == "The worst clash: the tierce of C4, struck 2.0 s ago, beats against the prime of E4, struck 0.5 s ago, 19 times a second."
  expect tab.count(css(".ghost-bar")) == 0
  wait(18s)
  expect shown_caption(tab) == "All is quiet."
  tab.finger_down("E4", 20.0, 50.0)
  expect shown_caption(tab) == "E4 is clear of everything that you can hear."
  expect tab.count(css(".ghost-bar")) == 7
}

test "the baton that's explained is the latest that a mouse, a finger or Tab is still on" {
  set_time_limit(180s)
  tab = open_page()
  tab.set_frame_rate(1)
  tab.focus("Volume")

  // This is a plain model. It has what's on a baton and that baton's note, with the latest last.
  var dice = random.new(each(1, 2)), on_batons = List<(Text, Text)>()
  for _ in 0..60 {
    note = note_name(dice.below(3))
    finger = 1 + dice.below(2)
    fingers = on_batons.filter(((what, _)) => what.starts_with("finger"))
    match dice.below(8) {
      0 | 1 => {
        if not on_batons.has(("mouse", note)) { move_to(edit on_batons, "mouse", note) }
        tab.hover(note)
        if dice.below(2) == 0 {
          tab.click(note)
          move_to(edit on_batons, "keyboard", none)
        }
      }
      2 => {
        tab.hover(css("h1"))
        move_to(edit on_batons, "mouse", none)
      }
      3 => {
        tab.press(if dice.below(2) == 0 { "tab" } else { "shift+tab" })
        move_to(edit on_batons, "keyboard", tab.texts(css(".baton:focus .note")).first())
      }
      4 if fingers.is_empty() => {
        tab.tap(note)
        move_to(edit on_batons, "keyboard", none)
      }
      4 => {
        tab.cancel_touch()
        on_batons.retain(held => not fingers.has(held))
      }
      _ if fingers.any(((what, _)) => what == "finger {finger}") => {
        tab.finger_up(finger: finger)
        move_to(edit on_batons, "finger {finger}", none)
      }
      else => {
        tab.finger_down(note, 20.0, 50.0, finger: finger)
        move_to(edit on_batons, "keyboard", none)
        move_to(edit on_batons, "finger {finger}", note)
      }
    }

    (first_word, _) = shown_caption(tab).cut(' ')
    explained = if first_word is "All" | "Nothing" | "The" { none } else { some(Text(first_word)) }
    expect explained == on_batons.last()?.1
    expect tab.count(css(".ghost-bar")) == if on_batons.is_empty() { 0 } else { 7 }
  }
}

fn move_to(edit on_batons: List<(Text, Text)>, moved: Str, note: Text?) {
  on_batons.retain(((what, _)) => what != moved)
  if note is some(name) { on_batons.push((moved, name)) }
}

test "a clash that the fountain drowns isn't reported there" {
  tab = open_page()
  tab.press("z")
  wait(7s)
  tab.press("c")
  expect tab.count(css(".beating")) == 1
  tab.click("Fountain")
  expect tab.count(css(".beating")) == 0 and shown_caption(tab).starts_with("Nothing clashes.")
}

test "a hum that's still sounding is charted and warned of at the fountain" {
  tab = open_page()
  tab.click("Fountain")
  tab.press("z")
  wait(6s)

  // It's 7.77 dB above the noise.
  expect counts(tab) == "1 overtone · 0 clashes · mud 0"
  expect style_at(tab, "C3", ".bar") == "height: 15.5%;"
  expect tab.attribute("C♯4", "data-tint") == "faint"
    and tab.attribute("D4", "data-tint") == "clear"
  wait(3s)
  expect shown_caption(tab) == "All is quiet."
}
