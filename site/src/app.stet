import icons { Icon }
import widgets/toasts
import ./town { Town }
import ./belfry { Belfry }
import ./carillon
import ./drum { Drum }
import ./guide { Guide }
import ./keyboard { Keyboard, TintLegend, TouchPicker }
import ./reviewer { Reviewer }
import ./sound
import ./spectrum { Spectrum }

// No handler can sound a bell without asking the tower.
claim never uses sound.ring except [carillon.strike]

view Page() {
  <div class="page dark" on.keydown={keyboard.play_key(event)} on.pointerup={sound.wake()}>
    <header class="masthead">
      <hgroup>
        <h1>"The Town Carillon"</h1>
        <p class="hint">
          "Nothing damps these bells, so every note has to live with the ones before it."
        </p>
      </hgroup>
      <Volume/>
    </header>
    <main>
      <section class="instrument" aria-label="The carillon">
        <div class="belfry">
          <Belfry/>
          if carillon.tower.strikes.is_empty() {
            <p class="welcome">
              "Pull a baton down or tap it"
              <span class="wide-only">", or press the key beneath it"</span>
            </p>
          }
        </div>
        <Keyboard/>
        <footer><TintLegend/><TouchPicker/></footer>
      </section>
      <Spectrum/>
      <aside><Drum/><Town/></aside>
      <Reviewer/>
      <Guide/>
    </main>
    <toasts.ToastList/>
  </div>
}

view Volume() {
  <label class="volume">
    <Icon name={if sound.volume_percent == 0 { icons.volume_x } else { icons.volume_2 }}/>
    <input
      type="range"
      aria-label="Volume"
      min="0"
      max="100"
      value={sound.volume_percent}
      on.input={sound.set_volume(value)}
    />
  </label>
}
