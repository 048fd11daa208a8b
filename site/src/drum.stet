// The drum plays a tune, a draft or a take again, on the same clappers as the batons.
import icons { Icon }
import ./sharing
import ./carillon
import ./rules/pegs { Peg, pegs_for }
import ./rules/timing
import ./rules/tower { Strike, Time }
import ./rules/tunes { Tune }

// What the drum can play. A take is known by its number, and a draft by its id.
pub type Piece =
  | tune(title: Text)
  | draft(id: Text)
  | whole_take(number: Int)
  | moment(number: Int, at: Time)

// A replay makes no take of its own, so the review stays on the one that's being heard.
pub type Performance = new_take(Tune) | replay(List<Strike>)

var playing: Piece? = none

fn start(piece: Piece, performance: Performance) {
  match performance {
    :new_take(tune) => {
      carillon.start_take(tune.title)
      turn(piece, tune.pegs, is_replay: false)
    }
    :replay(strikes) => {
      carillon.end_take()
      turn(piece, pegs_for(strikes), is_replay: true)
    }
  }
}

// The bells that the drum has struck ring on.
pub fn stop() {
  turn.stop()
  finish()
}

fn finish() {
  @playing = none
  carillon.end_take()
}

action turn(piece: Piece, pegs: List<Peg>, is_replay: Bool) {
  restart if running

  @playing = piece
  var due: Int = carillon.read_clock()
  for i, peg in pegs {
    due += peg.gap

    // A timer may go off early, and someone who's playing along may take the clapper meanwhile.
    while wait_for(peg, due) > 0s { await sleep(wait_for(peg, due)) }
    carillon.strike(peg.bell, peg.force, is_replay: is_replay)
    due = timing.start_of_next_gap(due, carillon.now, is_first: i == 0)
  }

  finish()
}

// How long it is until the peg is due and its clapper is back.
fn wait_for(peg: Peg, due: Int) -> Duration {
  max(Duration.from_ms(due - carillon.read_clock()), carillon.clapper_wait(peg.bell))
}

pub view Drum() {
  <section class="panel" aria-labelledby="drum">
    <header>
      <h2 id="drum">"The drum"</h2>
      <p class="hint">"Let the tower play"</p>
    </header>
    if sharing.is_link_broken {
      <p class="hint" role="alert">"The take in this link is damaged, so it can't be played."</p>
    }
    <div class="tunes">
      if sharing.sent_tune is some(tune) { <div class="sent"><TuneButton tune={tune}/></div> }
      for tune in tunes.all { <TuneButton tune={tune}/> }
    </div>
  </section>
}

view TuneButton(tune: Tune) {
  <PlayButton label={tune.title} piece={:tune(tune.title)} performance={:new_take(tune)}/>
}

pub view PlayButton(label: Str, piece: Piece, performance: Performance, ...button) {
  live is_playing = @playing == piece

  <button
    aria-pressed={@is_playing}
    on.click={if @is_playing { stop() } else { start(piece, performance) }}
    ...
  >
    <Icon name={if @is_playing { icons.square } else { icons.play }}/>
    {label}
  </button>
}
