import test_tabs { BrowserTab, css, open_blank_tab, wait }
import ./helpers {
  arpeggio, click_in_draft, delete_open, go_to, in_draft, link_from, names, open_draft, open_page,
  picked, reload, tempo_of, worst,
}
import ./rules/bells { note_name }

with test_tabs

fn notices(tab: BrowserTab) -> Text { tab.texts(css(".notice [role=alert], p.notice")).join(" ") }

test "changes, undoing and deleting all outlast a reload, and the history doesn't" {
  tab = open_draft(arpeggio)
  tab.click("Rework this take")
  delete_open(tab)
  for button in ["Remove this strike", "Change to E♭4", "Change to Hard", "Undo"] {
    click_in_draft(tab, button)
  }

  before = worst(tab)
  reload(tab)
  expect worst(tab) == before and before.starts_with("Worst mud 46 →") and notices(tab) == ""
  expect names(tab) == ["Draft 1: A friend's take"] and link_from(tab) == "0.3.1-500.7.1-500.11.0"
  expect in_draft(tab, ".altered").size == 1 and tab.is_disabled("Undo")
}

test "a draft that was saved before there were tempos opens at 100%" {
  tab = open_page()
  tab.store(
    :local,
    "draft/old",
    `{"number":1,"title":"X","first":"0.0.2-500.4.1-500.7.1-500.11.0","now":"0.0.0-500.4.1-500.7.1-500.11.0","origins":[0,1,2,3]}`,
  )
  reload(tab)
  expect tempo_of(tab) == "Tempo 100%" and worst(tab) == "Worst mud 46 → 35" and notices(tab) == ""
  go_to(tab, 80)
  expect worst(tab) == "Worst mud 46 → 29"

  // The marked C4 stays at the start, and the picked E4 is 625 ms into 4875.
  tab.click("Next strike")
  expect tab.attribute(css(".altered"), "cx") == "0%"
  expect tab.attribute(css(".picked"), "x") == "12.82%"
}

test "two tabs share a draft's tempo, and Undo doesn't take back the other's" {
  one = open_draft(arpeggio)
  other = open_page()
  go_to(one, 90)
  go_to(other, 80)
  expect tempo_of(one) == "Tempo 80%" and one.is_disabled("Undo")
  other.click("Undo")
  expect tempo_of(one) == "Tempo 90%" and worst(one) == "Worst mud 46 → 45"
}

test "when the browser won't store a draft, the page says so, works on and tries again" {
  tab = open_draft(arpeggio)
  tab.set_storage_full(true)
  tab.click("Rework this take")
  click_in_draft(tab, "Change to Soft")
  expect notices(tab).contains("won't store") and worst(tab) == "Worst mud 46 → 35"

  // Another tab's save doesn't cost what's only in this one.
  tab.set_storage_full(false)
  tab.store(
    :local,
    "draft/other",
    `{"number":7,"title":"X","first":"0.0.1","now":"0.0.1","origins":[0]}`,
  )
  expect names(tab).size == 3 and worst(tab) == "Worst mud 46 → 35"
  expect notices(tab).contains("won't store")

  tab.type("Draft", "Draft 1: A friend's take")
  click_in_draft(tab, "Remove this strike")
  expect notices(tab) == ""
  reload(tab)
  tab.type("Draft", "Draft 2: A friend's take")
  expect worst(tab) == "Worst mud 46 → 35"
}

test "the notice goes with the only draft that couldn't be stored" {
  tab = open_page()
  tab.set_storage_full(true)
  tab.press("z")
  tab.click("Rework this take")
  expect notices(tab).contains("won't store")
  expect tab.is_visible("That couldn't be saved in this browser.")
  delete_open(tab)
  expect notices(tab) == ""
}

test "a damaged draft gets a notice until it's discarded, and the others still open" {
  tab = open_draft(arpeggio)
  tab.store(:local, "draft/cut", `{"number":2,"ti`)
  tab.store(
    :local,
    "draft/hasty",
    `{"number":3,"title":"X","first":"0.0.1-9.0.1","now":"0.0.1","origins":[0]}`,
  )
  reload(tab)
  expect notices(tab) == "2 saved drafts are damaged, and can't be opened."
  expect worst(tab) == "Worst mud 46 → 46"
  tab.press("z")
  tab.click("Rework this take")
  expect names(tab) == ["Draft 1: A friend's take", "Draft 2: Your playing"]
  expect tab.stored(:local, "draft/cut") == `{"number":2,"ti`

  tab.click("Discard what's damaged")
  expect notices(tab) == ""
  reload(tab)
  expect notices(tab) == "" and names(tab).size == 2
}

test "two tabs share the drafts, and neither undoes the other's work" {
  one = open_draft(arpeggio)
  other = open_page()
  other.press("z")
  other.click("Rework this take")
  click_in_draft(one, "Change to Soft")
  click_in_draft(other, "Change to D4")
  expect names(one) == ["Draft 1: A friend's take", "Draft 2: Your playing"]
  expect not one.is_disabled("Undo") and not other.is_disabled("Undo")

  other.type("Draft", "Draft 1: A friend's take")
  expect worst(other) == "Worst mud 46 → 35"
  other.click("Remove this strike")
  expect worst(one) == "Worst mud 46 → 15" and one.is_disabled("Undo")

  // The question is about the draft that it names, even if that goes while it's being asked.
  one.click("Delete this draft")
  delete_open(other)
  one.click("Delete")
  expect names(one) == ["Draft 2: Your playing"] and link_from(one) == "0.2.1"
}

fn open_numbered(tab: BrowserTab, number: Int) {
  tab.type("Draft", "Draft {number}: A friend's take")
}

// Each draft, as in "Draft 2, Tempo 90%: 0.0.1".
fn contents(tab: BrowserTab) -> List<Text> {
  names(tab).map(name => {
    tab.type("Draft", name)
    "{name.cut(':').0}, {tempo_of(tab)}: {link_from(tab)}"
  })
}

fn kept_versions(tab: BrowserTab) -> List<Text> {
  said = tab.screen().lines().filter(line => line.contains("kept its version"))
  said.map(line => line.replace(" [Dismiss: ×]", ""))
}

// Two tabs have three drafts of the arpeggio. The first tab couldn't save its change to Draft 3.
fn open_with_unsaved_change() -> (BrowserTab, BrowserTab) {
  one = open_draft(arpeggio)
  for _ in 0..2 { one.click("Rework this take") }
  other = open_page()
  one.set_storage_full(true)
  click_in_draft(one, "Change to C6")
  expect notices(one).contains("won't store")
  (one, other)
}

test "an unsaved change becomes a new draft when another tab changes the same one" {
  set_time_limit(120s)
  (one, other) = open_with_unsaved_change()
  one.set_storage_full(false)
  for button in ["Change to Soft", "Slower", "Slower"] { click_in_draft(other, button) }
  open_numbered(one, 2)
  click_in_draft(one, "Faster")

  expected: List<Text> = [
    "Draft 1, Tempo 100%: {arpeggio}",
    "Draft 2, Tempo 110%: 0.0.2-455.4.1-454.7.1-455.11.0",
    "Draft 3, Tempo 80%: 0.0.0-625.4.1-625.7.1-625.11.0",
    "Draft 4, Tempo 100%: 0.24.2-500.4.1-500.7.1-500.11.0",
  ]
  expect contents(one) == expected and contents(other) == expected and notices(one) == ""

  // The tab may be out of sight when it says this.
  wait(1m)
  expect kept_versions(one) == [
    "Another tab changed or deleted Draft 3 before your change was saved, so this tab kept its version as Draft 4.",
  ]
  expect kept_versions(other).is_empty()
  reload(one)
  expect contents(one) == expected
}

test "an unsaved change is saved at the next change if no other tab has touched its draft" {
  (one, _) = open_with_unsaved_change()
  one.set_storage_full(false)
  open_numbered(one, 2)
  click_in_draft(one, "Faster")
  expect names(one).size == 3 and notices(one) == "" and kept_versions(one).is_empty()
  reload(one)
  expect contents(one)[2] == "Draft 3, Tempo 100%: 0.24.2-500.4.1-500.7.1-500.11.0"
}

test "an unsaved version keeps its tempo and first copy, and waits for room like any other" {
  set_time_limit(120s)
  (one, other) = open_with_unsaved_change()
  click_in_draft(one, "Slower")
  click_in_draft(one, "Next strike")
  before = (worst(one), picked(one), link_from(one))
  delete_open(other)

  // Draft 3 has gone, so that's one above the highest.
  expect names(one).size == 3 and names(other).size == 2 and notices(one).contains("won't store")
  expect kept_versions(one).size == 1 and kept_versions(one)[0].ends_with("as Draft 3.")
  expect (worst(one), picked(one), link_from(one)) == before and one.is_disabled("Undo")

  one.set_storage_full(false)
  open_numbered(one, 1)
  click_in_draft(one, "Faster")
  expect notices(one) == "" and kept_versions(one).size == 1
  reload(one)
  expect tempo_of(one) == "Tempo 90%" and in_draft(one, ".altered").size == 1
  expect (worst(one), link_from(one)) == (before.0, before.2) and names(one).size == 3
}

test "no draft is added when two tabs make the same change, or this one's was undone" {
  set_time_limit(120s)
  (one, other) = open_with_unsaved_change()
  (is_undone, button) = each((false, "Change to C6"), (true, "Slower"))
  if is_undone { click_in_draft(one, "Undo") }
  one.set_storage_full(false)
  click_in_draft(other, button)
  expect names(one).size == 3 and notices(one) == "" and kept_versions(one).is_empty()
  expect link_from(one) == link_from(other) and link_from(one) != arpeggio
}

test "an older draft that's only written in today's form hasn't been changed, in either tab" {
  older = one_strike(1, 0).replace(`,"tempo":100`, "")
  (here, there, expected) = each(("D4", 0, "D4"), ("C4", 4, "E4"))
  tab = open_blank_tab()
  tab.store(:local, "draft/1", older)
  tab.visit("/")
  tab.set_storage_full(true)
  click_in_draft(tab, "Change to {here}")
  tab.store(:local, "draft/1", one_strike(1, there))
  expect names(tab) == ["Draft 1: X"] and picked(tab) == "1. {expected} at 0.0 s, Medium"
}

test "an unsaved change isn't written over a draft that has since been damaged" {
  tab = open_blank_tab()
  tab.store(:local, "draft/1", one_strike(1, 0))
  tab.visit("/")
  tab.set_storage_full(true)
  click_in_draft(tab, "Change to D4")
  tab.set_storage_full(false)
  tab.store(:local, "draft/1", "cut")
  click_in_draft(tab, "Change to Soft")
  expect tab.stored(:local, "draft/1") == "cut" and picked(tab) == "1. D4 at 0.0 s, Soft"
  expect notices(tab) == "1 saved draft is damaged, and can't be opened."
}

test "a tab that hasn't heard of another's work doesn't write over it" {
  tab = open_blank_tab()
  tab.store(:local, "draft/1", one_strike(1, 0))
  tab.visit("/")
  theirs = each(none, some(one_strike(1, 4)))
  tab.store(:local, "draft/1", theirs, is_heard: false)
  click_in_draft(tab, "Change to D4")
  expect tab.stored(:local, "draft/1") == theirs and picked(tab) == "1. D4 at 0.0 s, Medium"
  expect kept_versions(tab).size == 1 and notices(tab) == ""
}

test "discarding what's damaged spares each draft that another tab has mended" {
  (cut, mended) = each((1, 1), (3, 2))
  tab = open_blank_tab()
  for number in 1..=cut { tab.store(:local, "draft/{number}", "cut") }
  tab.visit("/")
  for number in 1..=mended {
    tab.store(:local, "draft/{number}", one_strike(number, 0), is_heard: false)
  }

  tab.click("Discard what's damaged")
  for number in 1..=mended {
    expect tab.stored(:local, "draft/{number}") == one_strike(number, 0)
  }

  expect tab.stored_keys(:local).size == mended and notices(tab) == ""
  expect names(tab) == List.filled_by(mended, i => "Draft {i + 1}: X")
}

test "a deleted draft that another tab has changed comes back, and isn't opened again" {
  tab = open_blank_tab()
  for number in 1..=2 { tab.store(:local, "draft/{number}", one_strike(number, 0)) }
  tab.visit("/")
  tab.store(:local, "draft/2", one_strike(2, 4), is_heard: false)
  delete_open(tab)
  expect names(tab) == ["Draft 1: X", "Draft 2: X"] and picked(tab) == "1. C4 at 0.0 s, Medium"
}

// `at` chooses among the drafts that there are. A tab that's frozen or busy doesn't hear another's
// write at once.
type Step =
  | change_here(at: u8)
  | delete_here(at: u8)
  | change_there(at: u8, is_heard: Bool)
  | delete_there(at: u8, is_heard: Bool)
  | set_full(Bool)

type Steps = List<Step> where it.size <= 12

// This is a plain model of one tab and the browser. Each has a bell for each draft's number.
// `missed` has the drafts that the other tab has written since this one last heard from it.
data Plain {
  shown: Map<Int, Int>,
  stored: Map<Int, Int>,
  unsaved: List<Int> = [],
  missed: List<Int> = [],
  is_full: Bool = true,
  versions_kept: Int = 0,
}

fn Plain.hear(edit self) {
  (mine, missed) = (copy @shown, replace(edit @missed, []))
  disputed = @unsaved.filter(number => missed.has(number)).sorted()
  @unsaved.retain(number => not missed.has(number))
  for number in missed {
    if @stored.get(number) is some(bell) {
      @shown[number] = bell
    } else {
      _ = @shown.swap_remove(number)
    }
  }

  for number in disputed {
    bell = mine.get(number) else continue
    next = (@shown.keys().max() else 0) + 1
    @shown[next] = bell
    @versions_kept += 1
    if @is_full { @unsaved.push(next) } else { @stored[next] = bell }
  }
}

fn Plain.save(edit self, changed: Int) {
  if not @unsaved.has(changed) { @unsaved.push(changed) }
  if @unsaved.any(number => @missed.has(number)) { @hear() }
  for number in replace(edit @unsaved, []) {
    match @shown.get(number) {
      none => _ = @stored.swap_remove(number)
      some(bell) => if @is_full { @unsaved.push(number) } else { @stored[number] = bell }
    }
  }
}

fn one_strike(number: Int, bell: Int) -> Text {
  "\{\"number\":{number},\"title\":\"X\",\"first\":\"0.0.1\",\"now\":\"0.{bell}.1\",\"origins\":[0],\"tempo\":100}"
}

fn key_of(tab: BrowserTab, number: Int, bell: Int) -> Text {
  tab.stored_keys(:local).first_where(key => tab.stored(:local, key) == one_strike(number, bell))
    else panic("that draft isn't stored")
}

fn choose(drafts: Map<Int, Int>, at: u8) -> Int? {
  if drafts.size == 0 { none } else { drafts.keys().sorted()[Int(at) % drafts.size] }
}

test "neither tab's work is lost, however they take turns and the storage fills" (steps: Steps) {
  set_time_limit(180s)
  tab = open_blank_tab()
  for number in 1..=2 { tab.store(:local, "draft/{number}", one_strike(number, 0)) }
  tab.visit("/")
  tab.set_storage_full(true)
  drafts = Map<Int, Int>.of([1, 2], number => (number, 0))
  var plain = Plain { shown: drafts, stored: drafts }
  for i, step in steps {
    // Each change has a bell of its own, so no version can be taken for another.
    bell = i + 1
    match step {
      :change_here(at) | :delete_here(at) => {
        number = choose(plain.shown, at) else continue
        tab.type("Draft", "Draft {number}: X")
        if step is :change_here(_) {
          click_in_draft(tab, "Change to {note_name(bell)}")
          plain.shown[number] = bell
        } else {
          delete_open(tab)
          _ = plain.shown.swap_remove(number)
        }

        plain.save(number)
      }
      :change_there(at, is_heard) | :delete_there(at, is_heard) => {
        number = choose(plain.stored, at) else continue
        key = key_of(tab, number, plain.stored.swap_remove(number) else panic("it was chosen"))
        if step is :change_there(_, _) { plain.stored[number] = bell }
        text = plain.stored.get(number).map(now => one_strike(number, now))
        tab.store(:local, key, text, is_heard: is_heard)
        plain.missed.push(number)
        if is_heard { plain.hear() }
      }
      :set_full(is_full) => {
        tab.set_storage_full(is_full)
        plain.is_full = is_full
      }
    }

    stored = tab.stored_keys(:local).filter_map(key => tab.stored(:local, key))
    expect stored.sorted() == plain.stored.map((number, now) => one_strike(number, now)).sorted()
    expect kept_versions(tab).size == plain.versions_kept
    expect notices(tab).contains("won't store") == not plain.unsaved.is_empty()
  }

  expect names(tab).size == plain.shown.size
  for number, bell in plain.shown {
    tab.type("Draft", "Draft {number}: X")
    expect picked(tab) == "1. {note_name(bell)} at 0.0 s, Medium"
  }
}
