import ./belfry { Belfry }
import ./keyboard { Keyboard, TintLegend, TouchPicker }

view Page() {
  <div class="page dark" on.keydown={keyboard.play_key(event)}>
    <header class="masthead">
      <hgroup>
        <h1>"The Town Carillon"</h1>
        <p class="hint">
          "Nothing damps these bells, so every note has to live with the ones before it."
        </p>
      </hgroup>
    </header>
    <main>
      <section class="instrument" aria-label="The carillon">
        <Belfry/>
        <Keyboard/>
        <footer><TintLegend/><TouchPicker/></footer>
      </section>
    </main>
  </div>
}
