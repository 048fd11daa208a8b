// The drum plays a tune, or a take again, on the same clappers as the batons.
import icons { Icon }
import ./sharing
import ./carillon
import ./rules/tower { Strike }
import ./rules/tunes { Peg, Tune }

// The title of what's playing.
pub var playing: Text? = none

pub fn play_tune(tune: Tune) {
  carillon.start_take(tune.title)
  turn(tune.title, tune.pegs, is_replay: false)
}

// A replay makes no take of its own, so the review stays on the one that's being heard.
pub fn replay(title: Str, strikes: [Strike]) {
  carillon.end_take()
  turn(title, tunes.pegs_for(strikes), is_replay: true)
}

// The bells that the drum has struck ring on.
pub fn stop() {
  turn.stop()
  finish()
}

fn finish() {
  @playing = none
  carillon.end_take()
}

action turn(title: Text, pegs: List<Peg>, is_replay: Bool) {
  restart if running

  @playing = title
  for peg in pegs {
    if peg.gap > 0 { await sleep(Duration.from_ms(peg.gap)) }

    // Someone who's playing along may have just used this clapper.
    while carillon.clapper_wait(peg.bell) > 0s { await sleep(carillon.clapper_wait(peg.bell)) }
    carillon.strike(peg.bell, peg.force, is_replay: is_replay)
  }

  finish()
}

pub view Drum() {
  <section class="panel" aria-labelledby="drum">
    <header>
      <h2 id="drum">"The drum"</h2>
      <p class="hint">"Let the tower play"</p>
    </header>
    if sharing.is_link_broken {
      <p class="hint" role="alert">"The take in this link is damaged, so it can't be played."</p>
    }
    <div class="tunes">
      if sharing.sent_tune is some(tune) { <div class="sent"><TuneButton tune={tune}/></div> }
      for tune in tunes.all { <TuneButton tune={tune}/> }
    </div>
  </section>
}

view TuneButton(tune: Tune) {
  live is_playing = @playing == tune.title

  <button aria-pressed={@is_playing} on.click={if @is_playing { stop() } else { play_tune(tune) }}>
    <Icon name={if @is_playing { icons.square } else { icons.play }}/>
    {tune.title}
  </button>
}

pub view ReplayButton(label: Str, strikes: List<Strike>) {
  live is_playing = @playing == label

  <button
    class="small"
    aria-pressed={@is_playing}
    on.click={if @is_playing { stop() } else { replay(label, strikes) }}
  >
    <Icon name={if @is_playing { icons.square } else { icons.play }}/>
    {label}
  </button>
}
