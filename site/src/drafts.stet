// The state of the drafts: which there are, and which one is open.
import page
import ./rules/draft { Draft }
import ./rules/score { Score }

// A deleted draft's number can be used again, but its id never is.
pub data Kept { key id: Text, draft: Draft }

// These are in the order of their numbers.
pub var all = List<Kept>()

var open_id: Text? = none
pub live open = @all.first_where(kept => kept.id == @open_id)

pub fn switch_to(id: Str) { @open_id = id }

pub fn add(title: Str, score: Score) {
  id = page.uuid()
  draft = Draft(title, score, @all.map(kept => kept.draft.number))
  @all.push(Kept { id, draft })
  switch_to(id)
}

pub fn delete(id: Str) {
  @all.retain(kept => kept.id != id)
  if @open is none { @open_id = @all.last()?.id }
}
