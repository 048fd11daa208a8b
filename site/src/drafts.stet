// The editor's state: which draft is open, which of its strikes is picked, and how to undo each
// draft's changes. The drafts themselves are in shelf.stet.
import extra/undo { History }
import ./rules/draft { Change, Draft, Refusal }
import ./rules/score { Score }
import ./rules/tempo { Nudge }
import ./shelf { News }

var open_id: Text? = none
pub live open = shelf.all.first_where(kept => kept.id == @open_id)

var histories = Map<Text, History<Draft>>()
pub live can_undo = @open is some(kept) and @histories.get(kept.id)?.can_undo() == true

// The picked strike is known by its origin, so it stays picked as others come and go.
pub var picked: Size = 0

// Why the latest change was refused.
pub var refusal: Refusal? = none

live other_tabs = shelf.watch(on.news: follow(value))

pub fn switch_to(id: Text?) {
  @open_id = id
  pick(0)
}

pub fn pick(origin: Size) {
  @picked = origin
  @refusal = none
}

pub fn add(title: Str, score: Score) {
  (id, news) = shelf.add(title, score)
  switch_to(id)
  follow(news)
}

pub fn delete(id: Str) {
  _ = @histories.swap_remove(id)
  if @open_id == id { switch_to(shelf.all.last_where(kept => kept.id != id)?.id) }
  follow(shelf.delete(id))
}

pub fn discard_damaged() { follow(shelf.discard_damaged()) }

pub fn change_picked(change: Change) {
  draft = @open?.draft else return
  index = draft.index_near(@picked)
  @picked = draft.origins[index]
  change_strike(index, change)
}

pub fn change_strike(index: Size, change: Change) {
  change_open(draft => draft.change(index, change))
}

pub fn change_tempo(nudge: Nudge) { change_open(draft => draft.change_tempo(nudge)) }

fn change_open(make_change: fn(edit Draft) fails Refusal) {
  var kept = copy @open else return
  edit history = @histories.get_or_insert(kept.id, History<Draft>.new(max_steps: 1 << 56))
  history.change(edit kept.draft, make_change) catch why {
    @refusal = why
    return
  }

  @refusal = none
  follow(shelf.update(kept))
}

pub fn undo() {
  var kept = copy @open else return
  edit history = @histories.get(kept.id) else return
  history.undo(edit kept.draft)
  @refusal = none
  follow(shelf.update(kept))
}

// Brings the editor into line with what other tabs have done.
fn follow(news: [News]) {
  for item in news {
    match item {
      // Undo would erase the other tab's work, and a refusal may name strikes that it has changed.
      :changed_or_deleted(id) => {
        _ = @histories.swap_remove(id)
        if @open_id == id { @refusal = none }
      }
      :kept_as_new(id, new_id) => if @open_id == id { @open_id = new_id }
    }
  }

  if @open is none { switch_to(shelf.all.last()?.id) }
}
