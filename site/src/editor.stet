// The controls that set the open draft's tempo, and that pick one of its strikes and change it.
import icons { Icon }
import widgets/list_keys
import ./drafts
import ./rules/bells { Bell, bell_count, is_sharp, note_name }
import ./rules/draft { Draft, gap_step }
import ./rules/score { gap_before }
import ./rules/tempo { Nudge, Tempo, nudged }
import ./rules/tower { Force }
import ./words

pub view Editor(draft: Draft) {
  live index = draft.index_near(drafts.picked)
  live strike = draft.score.strikes()[@index]
  live gap = gap_before(draft.score.strikes(), @index)

  // At a quick tempo, a written gap of 1 ms may be played as none.
  live written_gap = gap_before(draft.written, @index)
  live step = words.at_tempo(gap_step, draft.tempo)
  live narrowing = if 0 < @written_gap < gap_step { "to nothing" } else { "by {@step}" }

  <div class="editor" role="group" aria-label="Change this draft" tabindex="-1">
    <TempoPicker current={draft.tempo}/>
    <StrikePicker draft={draft} index={@index}/>
    <BellPicker current={@strike.bell}/>
    <div class="controls">
      <div class="segmented" role="group" aria-label="This strike's touch">
        for force in Force.all {
          <button
            aria-label="Change to {force.label}"
            aria-pressed={force == @strike.force}
            on.click={drafts.change_picked(:touch(force))}
          >
            {force.label}
          </button>
        }
      </div>
      <div class="gap">
        <button
          aria-label="Narrow the gap"
          title="Narrow the gap before this strike {@narrowing}"
          disabled={@written_gap == 0}
          on.click={drafts.change_picked(:narrow)}
        >
          "Narrow"
        </button>
        <span class="hint">
          if @index == 0 { "No gap to change" } else { "Gap before: {@gap} ms" }
        </span>
        <button
          aria-label="Widen the gap"
          title="Widen the gap before this strike by {@step}"
          disabled={@index == 0}
          on.click={drafts.change_picked(:widen)}
        >
          "Widen"
        </button>
      </div>
      <div class="tools">
        <button on.click={drafts.change_picked(:remove)}>
          <Icon name={icons.x}/>"Remove this strike"
        </button>
        <button disabled={not drafts.can_undo} on.click={drafts.undo()}>
          <Icon name={icons.undo_2}/>"Undo"
        </button>
      </div>
    </div>
    <p class="refusal" class.given={drafts.refusal is not none} role="alert">
      if drafts.refusal is some(why) { {words.refusal(why)} }
    </p>
  </div>
}

view TempoPicker(current: Tempo) {
  <div class="tempo" id="tempo" role="group" aria-label="This draft's tempo">
    <NudgeButton current={current} nudge={:slower}/>
    <span role="status">"Tempo {current}%"</span>
    <NudgeButton current={current} nudge={:faster}/>
  </div>
}

view NudgeButton(current: Tempo, nudge: Nudge) {
  fn press() {
    drafts.change_tempo(nudge)
    if drafts.refusal is not none { Window.scroll_into_view("tempo") }
  }

  <button disabled={nudged(current, nudge) is none} on.click={press()}>{nudge.label}</button>
}

view StrikePicker(draft: Draft, index: Size) {
  <div class="picker">
    <button
      class="icon"
      aria-label="Previous strike"
      disabled={index == 0}
      on.click={drafts.pick(draft.origins[index - 1])}
    >
      <Icon name={icons.chevron_left}/>
    </button>
    <select aria-label="Strike" value={draft.origins[index]} on.change={drafts.pick(value)}>
      for i, strike in draft.score.strikes() key i {
        <option value="{draft.origins[i]}">
          "{i + 1}. {words.strike(strike, 0)}, {strike.force.label}"
        </option>
      }
    </select>
    <button
      class="icon"
      aria-label="Next strike"
      disabled={index + 1 == draft.origins.size}
      on.click={drafts.pick(draft.origins[index + 1])}
    >
      <Icon name={icons.chevron_right}/>
    </button>
  </div>
}

// In a <select>, each arrow would be a change, and typing a note's name would strike a bell. Here
// Tab stops once, and the arrows only move the focus.
view BellPicker(current: Bell) {
  fn move_focus(event: KeyEvent, from: Bell) {
    move = list_keys.move_for(event.key, :row) else return
    event.prevent_default()
    if list_keys.item_after(move, from, bell_count, :stop, _ => true) is some(bell) {
      Window.focus("change-to-{bell}")
    }
  }

  <div class="bells" role="toolbar" aria-label="This strike's bell">
    for bell in 0..bell_count {
      <button
        id="change-to-{bell}"
        class.sharp={is_sharp(bell)}
        aria-label="Change to {note_name(bell)}"
        aria-pressed={bell == current}
        tabindex={if bell == current { 0 } else { -1 }}
        on.keydown={move_focus(event, bell)}
        on.click={drafts.change_picked(:bell(bell))}
      >
        {note_name(bell)}
      </button>
    }
  </div>
}
