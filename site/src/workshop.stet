// The panel in which a take is reworked as a draft.
import icons { Icon }
import widgets/dialog
import ./carillon
import ./drafts
import ./drum { PlayButton }
import ./forecaster { Forecaster }
import ./rules/pegs { pegs_for }
import ./rules/score { Score }
import ./rules/tunes { Tune }
import ./sharing { ShareButton, UncopiedLink }
import ./shelf { Kept }

fn rework() {
  shown = carillon.reviewed else return
  if carillon.takes.is_under_way(shown.number, carillon.read_clock()) { drum.stop() }
  copied = Score.of(shown.strikes(carillon.tower)) catch _ { panic("a take can't be played") }
  drafts.add(shown.title, copied)
  Window.focus("drafts-title")
  Window.scroll_to("drafts")
}

pub view ReworkButton() {
  <button class="small" on.click={rework()}><Icon name={icons.pencil}/>"Rework this take"</button>
}

action ask_to_delete(kept: Kept) {
  skip if running

  question = "Delete “{kept.draft.name()}”?"
  if await dialog.confirm(
    question,
    detail: "This can't be undone.",
    accept: "Delete",
    is_destructive: true,
  ) {
    drafts.delete(kept.id)
  }
}

pub view Workshop() {
  <section class="panel" id="drafts" aria-labelledby="drafts-title" tabindex="-1">
    <header>
      <h2 id="drafts-title" tabindex="-1">"Drafts"</h2>
      if drafts.open is some(kept) { <DraftPicker kept={kept}/> }
    </header>
    <Notices/>
    <UncopiedLink subject={:a_draft}/>
    if drafts.open is some(kept) {
      <Forecaster key={kept.id}/>
    } else {
      <p class="hint">
        "Rework a take from the review, and you can correct it here strike by strike."
      </p>
    }
  </section>
}

view DraftPicker(kept: Kept) {
  live tune = Tune { title: kept.draft.name(), pegs: pegs_for(kept.draft.score.strikes()) }

  <div class="tools">
    <select aria-label="Draft" value={kept.id} on.change={drafts.switch_to(value)}>
      for listed in shelf.all { <option value={listed.id}>{listed.draft.name()}</option> }
    </select>
    <PlayButton
      class="small"
      label="Play this draft"
      piece={:draft(kept.id)}
      performance={:new_take(@tune)}
    />
    <ShareButton subject={:a_draft} strikes={kept.draft.score.strikes()}/>
    <button class="small" on.click={ask_to_delete(kept)}>
      <Icon name={icons.trash}/>"Delete this draft"
    </button>
  </div>
}

view Notices() {
  if not shelf.is_saved {
    <p class="notice" role="alert">
      "This browser won't store your latest changes to drafts. You can work on, but they'll be lost when the page is closed or reloaded, so copy a link to keep one."
    </p>
  }
  if not shelf.damaged.is_empty() {
    <div class="notice">
      <p role="alert">
        "{shelf.damaged.size.with_noun("saved draft is", "saved drafts are")} damaged, and can't be opened."
      </p>
      <button class="small" on.click={drafts.discard_damaged()}>"Discard what's damaged"</button>
    </div>
  }
}
