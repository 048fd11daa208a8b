// The state of the drafts: which there are, which one is open, how to undo their changes, and
// whether the browser has them.
import page
import storage
import extra/undo { History }
import widgets/toasts
import ./rules/draft { Change, Draft }
import ./rules/saving
import ./rules/score { Refusal, Score }
import ./rules/tempo { Nudge }

// Each draft is stored by itself, so that neither damage nor another tab's save can cost the rest.
const key_prefix = "draft/"

// A deleted draft's number can be used again, but its id never is.
pub data Kept { key id: Text, draft: Draft }

// These are in the order of their numbers.
pub var all = List<Kept>()

var open_id: Text? = none
pub live open = @all.first_where(kept => kept.id == @open_id)

var histories = Map<Text, History<Draft>>()
pub live can_undo = @open is some(kept) and @histories.get(kept.id)?.can_undo() == true

// The picked strike is known by its origin, so it stays picked as others come and go.
pub var picked: Size = 0

// Why the latest change was refused.
pub var refusal: Refusal? = none

// The ids of the drafts whose latest change the browser wouldn't store, and of those that it has
// but that can't be read.
pub var unsaved = List<Text>()
pub var damaged = List<Text>()

// The text that the browser had for each draft when this tab last read or wrote it.
var last_seen = Map<Text, Text>()

live other_tabs = storage.watch(key_prefix, on.outside_change: load())

task load_at_start { load() }

pub fn switch_to(id: Text?) {
  @open_id = id
  pick(0)
}

pub fn pick(origin: Size) {
  @picked = origin
  @refusal = none
}

pub fn add(title: Str, score: Score) {
  id = page.uuid()
  draft = Draft(title, score, @all.map(kept => kept.draft.number))
  @all.push(Kept { id, draft })
  switch_to(id)
  save(id)
}

pub fn delete(id: Str) {
  @all.retain(kept => kept.id != id)
  _ = @histories.swap_remove(id)
  if @open is none { switch_to(@all.last()?.id) }
  save(id)
}

pub fn change_picked(change: Change) {
  draft = @open?.draft else return
  index = draft.index_near(@picked)
  @picked = draft.origins[index]
  change_strike(index, change)
}

pub fn change_strike(index: Size, change: Change) {
  change_open(draft => draft.change(index, change))
}

pub fn change_tempo(nudge: Nudge) { change_open(draft => draft.change_tempo(nudge)) }

fn change_open(make_change: fn(edit Draft) fails Refusal) {
  id = @open_id else return
  edit kept = @all.first_where(listed => listed.id == id) else return
  edit history = @histories.get_or_insert(id, History<Draft>.new(max_steps: 1 << 56))
  history.change(edit kept.draft, make_change) catch why {
    @refusal = why
    return
  }

  @refusal = none
  save(id)
}

pub fn undo() {
  id = @open_id else return
  edit kept = @all.first_where(listed => listed.id == id) else return
  edit history = @histories.get(id) else return
  history.undo(edit kept.draft)
  @refusal = none
  save(id)
}

fn draft_with(id: Str) -> Draft? { @all.first_where(kept => kept.id == id)?.draft }

// Earlier failures are tried again afterward, since this change may have made room.
fn save(id: Str) {
  was_saved = @unsaved.is_empty()
  @unsaved.retain(other => other != id)
  @unsaved.insert(0, id)
  @unsaved = @unsaved.filter(other => not store(other))

  // This tab may not have heard yet of what another has done.
  if @unsaved.any(other => is_changed_elsewhere(other)) { load() }

  // The panel's lasting notice may be off the screen.
  if was_saved and not @unsaved.is_empty() {
    toasts.show("That couldn't be saved in this browser.")
  }
}

// Returns whether the browser now has the draft as it is here, or has lost it if it's gone.
fn store(id: Str) -> Bool {
  claim before Storage.set { last is_changed_elsewhere(id) returned false }

  if is_changed_elsewhere(id) { return false }
  (key, text) = (key_prefix + id, draft_with(id).map(draft => saving.write(draft)))
  if Storage.get(:local, key) != text and not Storage.set(:local, key, text) { return false }
  if text is some(written) { @last_seen[id] = written } else { _ = @last_seen.swap_remove(id) }
  true
}

// Two texts may hold the same draft, since one in an older form is rewritten when it's next saved.
fn is_changed_elsewhere(id: Str) -> Bool {
  Storage.get(:local, key_prefix + id) != @last_seen.get(id)
    and stored_draft(id) != last_seen_draft(id)
}

fn stored_draft(id: Str) -> Draft? { saving.parse(try Storage.get(:local, key_prefix + id)) }

fn last_seen_draft(id: Str) -> Draft? { saving.parse(try @last_seen.get(id)) }

// Another tab's work stands. What couldn't be saved here is kept too, as a new draft if the two
// disagree.
fn load() {
  overtaken = @unsaved.filter(id => is_changed_elsewhere(id))
  disputed = @all.filter(
    kept => overtaken.has(kept.id)
      and kept.draft != last_seen_draft(kept.id)
      and kept.draft != stored_draft(kept.id)
  )
  @unsaved.retain(id => not overtaken.has(id))

  var found = @all.filter(kept => @unsaved.has(kept.id))
  @damaged = []
  @last_seen.retain((id, _) => @unsaved.has(id))
  for key in Storage.keys(:local) {
    id = key.strip_prefix(key_prefix) else continue
    if @unsaved.has(id) { continue }
    text = Storage.get(:local, key) else continue
    @last_seen[id] = text
    if saving.parse(text) is some(draft) {
      found.push(Kept { id, draft })
    } else {
      @damaged.push(id)
    }
  }

  // Undo would erase what another tab has done, and a refusal may name strikes that it has changed.
  for kept in @all {
    if found.has(kept) { continue }
    _ = @histories.swap_remove(kept.id)
    if kept.id == @open_id { @refusal = none }
  }

  @all = found.sorted_by(kept => kept.draft.number)
  for kept in disputed { keep_as_new(kept) }
  if @open is none { switch_to(@all.last()?.id) }
}

// The new draft starts a history of its own, and is open if this version was.
fn keep_as_new(version: Kept) {
  id = page.uuid()
  draft = version.draft.renumbered(@all.map(kept => kept.draft.number))
  @all.push(Kept { id, draft })
  if @open_id == version.id { @open_id = id }
  if not store(id) { @unsaved.push(id) }

  // This stays until it's dismissed, since the person is likely to be in the other tab.
  toasts.show(
    "Another tab changed or deleted Draft {version.draft.number} before your change was saved, so this tab kept its version as Draft {draft.number}.",
    duration: 0s,
  )
}

pub fn discard_damaged() {
  for id in @damaged { save(id) }
  @damaged = []
}
