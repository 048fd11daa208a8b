// The state of the drafts: which there are, which one is open, and how to undo their changes.
import extra/undo { History }
import page
import ./rules/draft { Change, Draft }
import ./rules/score { Refusal, Score }

// A deleted draft's number can be used again, but its id never is.
pub data Kept { key id: Text, draft: Draft }

// These are in the order of their numbers.
pub var all = List<Kept>()

var open_id: Text? = none
pub live open = @all.first_where(kept => kept.id == @open_id)

var histories = Map<Text, History<Draft>>()
pub live can_undo = @open is some(kept) and @histories.get(kept.id)?.can_undo() == true

// The picked strike is known by its origin, so it stays picked as others come and go.
pub var picked: Size = 0

// Why the latest change was refused.
pub var refusal: Refusal? = none

pub fn switch_to(id: Text?) {
  @open_id = id
  pick(0)
}

pub fn pick(origin: Size) {
  @picked = origin
  @refusal = none
}

pub fn add(title: Str, score: Score) {
  id = page.uuid()
  draft = Draft(title, score, @all.map(kept => kept.draft.number))
  @all.push(Kept { id, draft })
  switch_to(id)
}

pub fn delete(id: Str) {
  @all.retain(kept => kept.id != id)
  _ = @histories.swap_remove(id)
  if @open is none { switch_to(@all.last()?.id) }
}

pub fn change_picked(change: Change) {
  draft = @open?.draft else return
  index = draft.index_near(@picked)
  @picked = draft.origins[index]
  change_strike(index, change)
}

pub fn change_strike(index: Size, change: Change) {
  id = @open_id else return
  edit kept = @all.first_where(listed => listed.id == id) else return
  edit history = @histories.get_or_insert(id, History<Draft>.new(max_steps: 1 << 56))
  history.change(edit kept.draft, draft => draft.change(index, change)) catch why {
    @refusal = why
    return
  }

  @refusal = none
}

pub fn undo() {
  id = @open_id else return
  edit kept = @all.first_where(listed => listed.id == id) else return
  edit history = @histories.get(id) else return
  history.undo(edit kept.draft)
  @refusal = none
}
