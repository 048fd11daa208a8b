import ./helpers { Attempts, Press, draft_of, go_to, link_of, play, press }

// This is from before there were tempos.
const sample = `{"number":3,"title":"Test","first":"0.0.2-500.4.1-900.0.1","now":"0.4.0-900.0.1","origins":[1,2]}`

test "a saved draft is read with its first copy" {
  draft = parse(sample) else panic("it wasn't read")
  expect draft.name() == "Draft 3: Test" and link_of(draft) == "0.4.0-900.0.1"
  expect draft.first.strikes().size == 3 and draft.altered().map(strike => strike.bell) == [4]
  expect draft.tempo == 100 and write(draft) == sample.replace("]}", `],"tempo":100}`)
}

test "a draft is saved with its tempo and its written times" {
  text = sample.replace("]}", `],"tempo":80}`)
  draft = parse(text) else panic("it wasn't read")
  expect draft.tempo == 80 and link_of(draft) == "0.4.0-1125.0.1" and write(draft) == text
}

test "a draft that couldn't be played at 100% reads back the same" {
  var slowed = draft_of("0.0.1-760.0.1")
  go_to(edit slowed, 50)
  for _ in 0..4 { slowed.change(1, :narrow) }
  expect link_of(slowed) == "0.0.1-720.0.1" and parse(write(slowed)) == slowed

  // No written gap can be longer than this one.
  var quickened = draft_of("0.0.1-10499.4.1-10500.7.1")
  go_to(edit quickened, 150)
  quickened.change(1, :remove)
  expect link_of(quickened) == "0.0.1-13999.7.1" and parse(write(quickened)) == quickened
}

test "any draft reads back the same" (title: Text, copied: Attempts, presses: List<Press>) {
  var draft = Draft(title, Score.of(play(copied).0.strikes) catch _ { return }, [4])
  for pressed in presses {
    _ = press(edit draft, pressed) catch _ {}
  }

  expect parse(write(draft)) == draft
}

test "a damaged draft is refused" {
  (good, bad) = each(
    (sample, ""),
    (sample, "null"),
    ("]}", ""),
    (":3,", ":0,"),
    (":3,", ":9223372036854775807,"),
    ("0.4.0-900.0.1", ""),
    ("0.4.0-900", "0.0.0-700"),
    ("0.4.0-900", "0.4.0-14000"),
    ("500.4.1", "500.0.1"),
    ("500.4.1", "500.25.1"),
    ("[1,2]", "[1]"),
    ("[1,2]", "[1,3]"),
    ("[1,2]", "[1,1]"),
    ("[1,2]", "[-1,2]"),
    ("900.0.1\",\"now", "14000.0.1\",\"now"),
    ("]}", `],"tempo":0}`),
    ("]}", `],"tempo":40}`),
    ("]}", `],"tempo":85}`),
    ("]}", `],"tempo":160}`),
    (`0.4.0-900.0.1"`, `0.0.0-900.0.1","tempo":130`),
    (`0.4.0-900.0.1"`, `0.4.0-7000.0.1","tempo":50`),
  )
  expect parse(sample.replace(good, bad)) is none
}
