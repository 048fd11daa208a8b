// Which baton a mouse, a finger or the keyboard's focus is pointing at.
import ./rules/bells { Bell }

pub type Source = pointer(id: Int) | focus

// What's on a baton now, with the latest to arrive last.
var on_batons = List<(Source, Bell)>()

// The baton whose warnings are explained.
pub live pointed_at = @on_batons.last()?.1

// A press gives its baton the focus too, and a finger's does so after it has lifted. So the focus
// points at nothing from a press until the next Tab.
var does_focus_point = true

pub fn point_at(bell: Bell, source: Source) {
  if source == :focus and not @does_focus_point { return }
  look_away(source)
  @on_batons.push((source, bell))
}

pub fn look_away(source: Source) { @on_batons.retain(((other, _)) => other != source) }

pub fn notice_press() {
  @does_focus_point = false
  look_away(:focus)
}

pub fn notice_key(event: KeyEvent) {
  if event.key == "Tab" { @does_focus_point = true }
}
