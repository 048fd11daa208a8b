import test_tabs { BrowserTab, css, wait }
import ./helpers { open_page }

with test_tabs

fn shown_caption(tab: BrowserTab) -> Text { tab.texts(css(".caption")).join("") }

fn counts(tab: BrowserTab) -> Text { tab.texts(css(".counts")).join("") }

fn style_at(tab: BrowserTab, pitch: Str, part: Str) -> Text? {
  tab.attribute(css("[data-pitch=\"{pitch}\"] {part}"), "style")
}

test "one bell puts seven overtones in the air, and they fade one by one" {
  tab = open_page()
  expect counts(tab) == "0 overtones · 0 clashes · mud 0" and shown_caption(tab) == "All is quiet."
  tab.press("z")
  expect counts(tab) == "7 overtones · 0 clashes · mud 0"

  // The hum is 36.06 dB above the murmur, and the tierce 39.95, of the chart's 50.
  expect style_at(tab, "C3", ".bar") == "height: 72.1%;"
  expect style_at(tab, "E♭4", ".bar.tierce") == "height: 79.9%;"
  wait(10s)
  expect counts(tab) == "1 overtone · 0 clashes · mud 0" and tab.count(css(".bar")) == 1
}

test "a major third shows its three clashes, and names the worst" {
  tab = open_page()
  tab.press("z")
  tab.press("c")

  // The quieter tones are at 38.91, 28.16 and 19.65 dB, whose squares add up to 2,694.
  expect counts(tab) == "14 overtones · 3 clashes · mud 27"
  expect tab.count(css(".beating")) == 3 and style_at(tab, "E♭4", ".beating") == "height: 77.8%;"
  expect shown_caption(tab)
    == "The worst clash: the tierce of C4 beats against the prime of E4, 19 times a second."
}

test "the worst clash says which of a bell's two strokes is to blame" {
  tab = open_page()
  tab.click("Hard")
  tab.press("z")
  wait(1s)
  tab.click("Soft")
  tab.press("z")
  wait(500ms)
  tab.click("Medium")
  tab.press("c")
  wait(500ms)
  expect shown_caption(tab)
    == "The worst clash: the tierce of C4, struck 2.0 s ago, beats against the prime of E4, struck 0.5 s ago, 19 times a second."
}

test "pointing at a baton shows its overtones, and says what it would clash with" {
  tab = open_page()
  tab.press("z")
  tab.hover("E4")
  expect shown_caption(tab)
    == "E4 would make a rough clash: its prime would beat against the tierce of C4."
  expect tab.texts(css("[data-pitch=G4] .ghost-bar")) == ["tierce"]
  tab.hover("G4")
  expect shown_caption(tab) == "G4 is clear of everything that you can hear."
  tab.hover(css("h1"))
  expect tab.count(css(".ghost-bar")) == 0
}

test "tabbing to a baton explains it too" {
  tab = open_page()
  tab.focus("D4")
  expect shown_caption(tab) == "D4 is clear of everything that you can hear."
}

test "a clash that the fountain drowns isn't reported there" {
  tab = open_page()
  tab.press("z")
  wait(7s)
  tab.press("c")
  expect tab.count(css(".beating")) == 1
  tab.click("Fountain")
  expect tab.count(css(".beating")) == 0 and shown_caption(tab).starts_with("Nothing clashes.")
}

test "a hum that's still sounding is charted and warned of at the fountain" {
  tab = open_page()
  tab.click("Fountain")
  tab.press("z")
  wait(6s)

  // It's 7.77 dB above the noise.
  expect counts(tab) == "1 overtone · 0 clashes · mud 0"
  expect style_at(tab, "C3", ".bar") == "height: 15.5%;"
  expect tab.attribute("C♯4", "data-tint") == "faint"
    and tab.attribute("D4", "data-tint") == "clear"
  wait(3s)
  expect shown_caption(tab) == "All is quiet."
}
