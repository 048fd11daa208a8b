import ./draft { Change }
import ./helpers { Attempts, link_of, play }

const sample = `{"number":3,"title":"Test","first":"0.0.2-500.4.1-900.0.1","now":"0.4.0-900.0.1","origins":[1,2]}`

test "a saved draft is read with its first copy" {
  draft = parse(sample) else panic("it wasn't read")
  expect draft.name() == "Draft 3: Test" and link_of(draft) == "0.4.0-900.0.1"
  expect draft.first.strikes().size == 3 and draft.altered().map(strike => strike.bell) == [4]
  expect write(draft) == sample
}

test "any draft reads back the same" (title: Text, copied: Attempts, changes: List<(u8, Change)>) {
  var draft = Draft(title, Score.of(play(copied).0.strikes) catch _ { return }, [4])
  for (number, change) in changes {
    _ = draft.change(Int(number) % draft.origins.size, change) catch _ {}
  }

  expect parse(write(draft)) == draft
}

test "a damaged draft is refused" {
  (good, bad) = each(
    (sample, ""),
    (sample, "null"),
    ("]}", ""),
    (":3,", ":0,"),
    (":3,", ":9223372036854775807,"),
    ("0.4.0-900.0.1", ""),
    ("0.4.0-900", "0.0.0-700"),
    ("0.4.0-900", "0.4.0-14000"),
    ("500.4.1", "500.0.1"),
    ("500.4.1", "500.25.1"),
    ("[1,2]", "[1]"),
    ("[1,2]", "[1,3]"),
    ("[1,2]", "[1,1]"),
    ("[1,2]", "[-1,2]"),
  )
  expect parse(sample.replace(good, bad)) is none
}
