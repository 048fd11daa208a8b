// The browser's copies of the drafts. shelf.stet decides when they're read, written and erased.
import ./rules/draft { Draft }
import ./rules/saving

// Each draft is stored by itself, so that neither damage nor another tab's save can cost the rest.
pub const key_prefix = "draft/"

// The text that the browser had for each draft when this tab last read or wrote it.
var last_seen = Map<Text, Text>()

// Gives each stored id with its draft, or with none if that's damaged.
pub fn read_all(except: [Text]) -> List<(Text, Draft?)> {
  @last_seen.retain((id, _) => except.has(id))
  var found = List<(Text, Draft?)>()
  for key in Storage.keys(:local) {
    id = key.strip_prefix(key_prefix) else continue
    if except.has(id) { continue }
    text = Storage.get(:local, key) else continue
    @last_seen[id] = text
    found.push((id, saving.parse(text)))
  }

  found
}

// These two return false if the browser refuses, or if another tab has changed the draft.
pub fn write(id: Str, draft: Draft) -> Bool { set_text(id, saving.write(draft)) }
pub fn erase(id: Str) -> Bool { set_text(id, none) }

fn set_text(id: Str, text: Text?) -> Bool {
  claim before Storage.set { last is_changed_elsewhere(id) returned false }

  if is_changed_elsewhere(id) { return false }
  key = key_prefix + id
  if Storage.get(:local, key) != text and not Storage.set(:local, key, text) { return false }
  if text is some(written) { @last_seen[id] = written } else { _ = @last_seen.swap_remove(id) }
  true
}

// Two texts may hold the same draft, since one in an older form is rewritten when it's next saved.
pub fn is_changed_elsewhere(id: Str) -> Bool {
  Storage.get(:local, key_prefix + id) != @last_seen.get(id)
    and stored_draft(id) != last_seen_draft(id)
}

// Whether the browser has this version of a draft, or had it when this tab last looked.
pub fn has_held(id: Str, draft: Draft) -> Bool {
  draft == last_seen_draft(id) or draft == stored_draft(id)
}

fn stored_draft(id: Str) -> Draft? { saving.parse(try Storage.get(:local, key_prefix + id)) }

fn last_seen_draft(id: Str) -> Draft? { saving.parse(try @last_seen.get(id)) }
