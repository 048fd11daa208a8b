import icons { Icon }
import widgets/dialog
import widgets/toasts
import ./town { Town }
import ./belfry { Belfry }
import ./carillon
import ./draft_store
import ./drafts
import ./drum { Drum }
import ./guide { Guide }
import ./keyboard { Keyboard, TintLegend, TouchPicker }
import ./pointing
import ./reviewer { Reviewer }
import ./rules/score { Score }
import ./rules/takes { Takes }
import ./rules/tower { Tower }
import ./shelf
import ./sound
import ./spectrum { Spectrum }
import ./synth
import ./workshop { Workshop }

// No handler can sound a bell without asking the tower.
claim never uses sound.ring except [carillon.strike]
claim never uses synth.Voice.start except [sound.ring]
claim never uses synth.Voice.strike_again except [sound.ring]

claim never uses synth.Voice.swell except [
  synth.Voice.start,
  synth.Voice.strike_again,
  synth.Voice.catch_up,
]

claim never uses synth.clank except [sound.ring]

// Nor can one record a strike that wasn't sounded. A score strikes an imagined tower of its own,
// and the real one can only be struck through the takes that hold it.
claim never uses Tower.strike except [carillon.strike, Score.of]
claim never uses Takes.strike except [carillon.strike]

// Catching up after a pause only brings a voice to its level at the present time.
claim never uses synth.Voice.catch_up except [sound.catch_up]
claim never uses synth.ClankTone.fade_from except [synth.clank, sound.catch_up]

// Otherwise only walking and the volume slider can turn a ringing bell down. So no key, baton, drum
// or take can.
claim never uses synth.glide except [sound.hear_from, sound.set_volume]
claim never uses sound.hear_from except [carillon.walk_to]
claim never uses carillon.walk_to except [Town]
claim never uses sound.set_volume except [Volume]

claim before drafts.delete(_) { dialog.confirm returned true }
claim never uses shelf.delete except [drafts.delete]

// Only this writes or erases a draft, and it first checks that no other tab has changed it.
claim never uses Storage.set except [draft_store.set_text]

view Page() {
  // No handler can start the tower's record again, which would forget what's ringing.
  claim never uses Tower.new except [carillon.takes, Score.of]
  claim never uses Takes.new except [carillon.takes]

  fn pass_on_key(event: KeyEvent) {
    pointing.notice_key(event)
    keyboard.play_key(event)
  }

  <div class="page dark" on.keydown={pass_on_key(event)} on.pointerup={sound.wake()}>
    <header class="masthead">
      <hgroup>
        <h1>"The Town Carillon"</h1>
        <p class="hint">
          "Nothing damps these bells, so every note has to live with the ones before it."
        </p>
      </hgroup>
      <Volume/>
    </header>
    <main>
      <section class="instrument" aria-label="The carillon">
        <div class="belfry">
          <Belfry/>
          if carillon.tower.strikes.is_empty() {
            <p class="welcome">
              "Pull a baton down or tap it"
              <span class="wide-only">", or press the key beneath it"</span>
            </p>
          }
        </div>
        <Keyboard/>
        <footer><TintLegend/><TouchPicker/></footer>
      </section>
      <Spectrum/>
      <aside><Drum/><Town/></aside>
      <Reviewer/>
      <Workshop/>
      <Guide/>
    </main>
    <toasts.ToastList/>
    <dialog.ConfirmDialog/>
  </div>
}

view Volume() {
  <label class="volume">
    <Icon name={if sound.volume_percent == 0 { icons.volume_x } else { icons.volume_2 }}/>
    <input
      type="range"
      aria-label="Volume"
      min="0"
      max="100"
      value={sound.volume_percent}
      on.input={sound.set_volume(value)}
    />
  </label>
}
