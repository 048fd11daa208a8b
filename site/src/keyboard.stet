// The keyboard of wooden batons.
import ./carillon
import ./layout
import ./pointing { look_away, point_at }
import ./rules/bells { Bell, bell_count, is_sharp, note_name }
import ./rules/clashes { Tint }
import ./rules/pull { Pull }
import ./rules/tower { Force }

pub fn play_key(event: KeyEvent) {
  if event.repeat or event.ctrl or event.alt or event.meta { return }
  bell = layout.bell_for_key(event.code) else return

  // Without this, a letter would also pick an option in a list that has the focus.
  event.prevent_default()
  carillon.strike(bell, carillon.touch)
}

pub view Keyboard() {
  <div class="keyboard" role="group" aria-label="Batons">
    for bell in 0..bell_count { <Baton bell={bell}/> }
  </div>
}

view Baton(bell: Bell) {
  var hand: Pull? = none

  live tint = clashes.tint(carillon.baton_warnings[bell])
  live swing = carillon.clapper_swing(bell)
  live drop = max(@swing, @hand?.fraction() else 0.0)

  fn grab(event: PointerEvent) {
    pointing.notice_press()
    if event.button == 0 { @hand = Pull(event.id, event.client_y) }
  }

  fn follow(event: PointerEvent) {
    if edit @hand is some(held) and held.pointer == event.id {
      is_off = event.y < 0.0 or event.x < 0.0 or event.x > event.width
      force = held.follow(event.client_y, event.time_stamp, is_off) else return
      carillon.strike(bell, force)
    }
  }

  fn let_go(event: PointerEvent) {
    held = @hand else return
    if held.pointer != event.id { return }
    if held.is_tap() { carillon.strike(bell, carillon.touch) }
    @hand = none
  }

  <button
    class="plain baton"
    class.sharp={is_sharp(bell)}
    class.upper={bell >= 12}
    class.returning={@swing > 0.0}
    data-tint={@tint.name}
    aria-label={note_name(bell)}
    aria-description={@tint.label}
    style.--column={layout.first_column(bell) + 1}
    style.--drop={@drop}
    on.pointerenter={point_at(bell, :pointer(event.id))}
    on.pointerleave={look_away(:pointer(event.id))}
    on.focus={point_at(bell, :focus)}
    on.blur={look_away(:focus)}
    on.pointerdown={grab(event)}
    on.pointermove={follow(event)}
    on.pointerup={let_go(event)}
    on.pointercancel={@hand = none}
    // A menu would take the pointer away, and leave the baton held.
    on.contextmenu={event.prevent_default()}
    // Enter and Space make a click that no pointer is behind.
    on.click={if event.click_count == 0 { carillon.strike(bell, carillon.touch) }}
  >
    <span class="rod">
      <span class="handle">
        <span class="mark">{@tint.mark}</span>
        <span class="note">{note_name(bell)}</span>
      </span>
    </span>
    <span class="key">{layout.key_of(bell)}</span>
  </button>
}

pub view TouchPicker() {
  <div class="segmented" role="group" aria-label="How hard keys and taps strike">
    for force in Force.all {
      <button
        class="small"
        aria-pressed={force == carillon.touch}
        on.click={carillon.set_touch(force)}
      >
        {force.label}
      </button>
    }
  </div>
}

pub view TintLegend() {
  <ul class="legend hint" aria-label="What a baton's color means">
    for tint in Tint.all {
      <li data-tint={tint.name}><span class="swatch">{tint.mark}</span>{tint.label}</li>
    }
  </ul>
}
