// The drafts that this tab has, kept in step with the browser and so with other tabs.
//
// - A draft is written when it's added or updated.
// - It's erased when it's deleted, or when it's damaged and is discarded.
// - A write or an erasure that fails is tried again at each later change.
// - The drafts are read at the start, and whenever this tab learns that another has changed one.
// - If that overtakes an unsaved version here, the version is kept as a new draft.
import page
import storage
import widgets/toasts
import ./draft_store
import ./rules/draft { Draft }
import ./rules/score { Score }

// A deleted draft's number can be used again, but its id never is.
pub data Kept { key id: Text, draft: Draft }

// These are in the order of their numbers.
pub var all = List<Kept>()

// The ids of the drafts that the browser has, but that can't be read.
pub var damaged = List<Text>()

type Request = write(Kept) | erase(id: Text)

// The requests that the browser hasn't carried out, with at most one for each draft.
var unsaved = List<Request>()
pub live is_saved = @unsaved.is_empty()

// What another tab's work did to one of the drafts here. Any change may bring some to light.
pub type News = changed_or_deleted(id: Text) | kept_as_new(id: Text, new_id: Text)

pub helper watch(on.news: List<News>) {
  live other_tabs = storage.watch(draft_store.key_prefix, on.outside_change: on.news(catch_up()))

  task catch_up_at_start { on.news(catch_up()) }
}

// Also gives the new draft's id.
pub fn add(title: Str, score: Score) -> (Text, List<News>) {
  kept = push_new(Draft(title, score, numbers()))
  (kept.id, send(:write(kept)))
}

pub fn update(kept: Kept) -> List<News> {
  edit listed = @all.first_where(other => other.id == kept.id) else panic("there's no such draft")
  listed = kept
  send(:write(kept))
}

pub fn delete(id: Str) -> List<News> {
  @all.retain(kept => kept.id != id)
  send(:erase(id))
}

pub fn discard_damaged() -> List<News> {
  var news = List<News>()
  for id in copy @damaged {
    // An earlier erasure may have found that another tab has mended this one.
    if @damaged.has(id) { news.append(send(:erase(id))) }
  }

  @damaged = []
  news
}

// Earlier failures are tried again after this request, since it may make room.
fn send(request: Request) -> List<News> {
  was_saved = @is_saved
  waiting: List<Request> = [request] + @unsaved.filter(other => other.id() != request.id())
  @unsaved = waiting.filter(next => not next.carry_out())

  // This tab may not have heard yet of what another has done.
  news = if @unsaved.any(left => left.is_overtaken()) { catch_up() } else { [] }

  // The panel's lasting notice may be off the screen.
  if was_saved and not @is_saved { toasts.show("That couldn't be saved in this browser.") }
  news
}

// Another tab's work stands, and what it has overtaken here is kept too.
fn catch_up() -> List<News> {
  disputed = give_way()
  var news = read_again()
  for version in disputed { news.push(keep_as_new(version)) }
  news
}

// Drops the requests that another tab has overtaken, and gives the versions that would be lost.
fn give_way() -> List<Kept> {
  overtaken = @unsaved.filter(request => request.is_overtaken()).map(request => request.id())
  @unsaved.retain(request => not overtaken.has(request.id()))
  @all.filter(kept => overtaken.has(kept.id) and not draft_store.has_held(kept.id, kept.draft))
}

// This only reads. A draft that's still unsaved stays as it is here.
fn read_again() -> List<News> {
  unsaved_ids = @unsaved.map(request => request.id())
  var found = @all.filter(kept => unsaved_ids.has(kept.id))
  @damaged = []
  for (id, stored) in take draft_store.read_all(except: unsaved_ids) {
    if stored is some(draft) { found.push(Kept { id, draft }) } else { @damaged.push(id) }
  }

  news = @all.filter(kept => not found.has(kept)).map(kept => News.changed_or_deleted(kept.id))
  @all = found.sorted_by(kept => kept.draft.number)
  news
}

fn keep_as_new(version: Kept) -> News {
  kept = push_new(version.draft.renumbered(numbers()))
  request = Request.write(kept)
  if not request.carry_out() { @unsaved.push(request) }

  // This stays until it's dismissed, since the person is likely to be in the other tab.
  toasts.show(
    "Another tab changed or deleted Draft {version.draft.number} before your change was saved, so this tab kept its version as Draft {kept.draft.number}.",
    duration: 0s,
  )
  :kept_as_new(version.id, kept.id)
}

fn push_new(draft: Draft) -> Kept {
  kept = Kept { id: page.uuid(), draft }
  @all.push(kept)
  kept
}

fn numbers() -> List<Int> { @all.map(kept => kept.draft.number) }

fn Request.id(self) -> Text {
  match self {
    :write(kept) => kept.id
    :erase(id) => id
  }
}

fn Request.carry_out(self) -> Bool {
  match self {
    :write(kept) => draft_store.write(kept.id, kept.draft)
    :erase(id) => draft_store.erase(id)
  }
}

fn Request.is_overtaken(self) -> Bool { draft_store.is_changed_elsewhere(@id()) }
