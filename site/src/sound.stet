// The page's sound: a voice for each ringing overtone, and the way from there to the speakers.
// Nothing here can damp a bell. It can only ring one, keep it up with the chart, or change how all
// of them are heard.
import browser
import ./carillon
import ./rules/bells { Bell, Partial, bell_count }
import ./rules/square { Place }
import ./rules/tower { Strike }
import ./synth { ClankTone, Voice, glide }

const echo_gain = 0.3
const echo_seconds = 1.6

// The sound's clock moves a buffer at a time, so it can seem nearly this many seconds behind when
// there's been no pause.
const longest_buffer = 0.2

// Levels and times are rounded, so a voice that's no further behind than this is on time.
const rounding_seconds = 0.01

// Each bell has a panner of its own, which puts it to the left or the right.
data Mixer {
  context: AudioContext,
  panners: List<StereoPannerNode>,
  echo_volume: GainNode,
  fountain: GainNode,
  volume: GainNode,
}

// A browser allows sound only after a click or a key press, so this is made for the first strike.
var mixer: Mixer? = none
var voices = Map<(Bell, Partial), Voice>()
var clanks = List<ClankTone>()

// Strikes that are waiting for the sound go by this copy of its state.
var is_running = false

pub var volume_percent = 80

pub fn prepare(place: Place) {
  if @mixer is none and window.supports("AudioContext") { @mixer = build_mixer(place) }
}

// The sound's own clock stands still while a browser holds it back, so strikes would pile up on one
// instant. Each one waits instead, and is then heard as far as it has faded.
pub action ring(strike: Strike) {
  overlap if running

  ready = @mixer else return
  if ready.context.state != :running {
    @is_running = false
    wake()
    await until @is_running
  }

  (place, now) = (carillon.listener, carillon.read_clock())
  panner = ready.panners[strike.bell]
  @clanks.retain(tone => not tone.is_spent())
  @clanks.append(synth.clank(strike, place, now, panner))
  @voices.retain((_, voice) => not voice.is_spent())
  for partial in Partial.all {
    if edit @voices.get((strike.bell, partial)) is some(voice) {
      voice.strike_again(strike, now)
    } else {
      @voices[(strike.bell, partial)] = Voice.start(strike, partial, place, now, panner)
    }
  }
}

pub fn hear_from(place: Place) {
  ready = @mixer else return
  for _, voice in @voices { voice.hear_from(place) }
  for bell, panner in ready.panners { glide(panner.pan, pan_of(bell, place), ready.context) }
  glide(ready.fountain.gain, fountain_gain(place), ready.context)
}

// The fountain is heard just where the rules say that it hides overtones.
fn fountain_gain(place: Place) -> F64 {
  0.012 * (synth.gain_of(place.full_noise() - square.murmur) - 1.0)
}

// A phone keeps sound suspended until a finger has lifted, and suspends it again for a call.
pub action wake() {
  overlap if running

  ready = @mixer else return
  if ready.context.state == :running { return }
  await ready.context.resume() catch e {
    Log.line("The sound couldn't start: {e}")
    return
  }

  note_state(ready.context)
}

// The sound may also come back by itself, even in a tab that's hidden.
task watch_state {
  run while @mixer is not none

  ready = @mixer else return
  loop {
    _ = await ready.context.next_statechange()
    note_state(ready.context)
  }
}

fn note_state(context: AudioContext) {
  catch_up(rounding_seconds)
  @is_running = context.state == :running
}

// This keeps the bells fading through a pause, so that they don't blare in the instant before the
// page hears that it's over. It also finds a pause that the browser says nothing of.
task follow_the_chart {
  restart on carillon.now

  catch_up(longest_buffer)
}

// If the sound is more than `slack` seconds behind the chart, this brings it down to there.
fn catch_up(slack: F64) {
  claim before Voice.catch_up(_, at) { last carillon.read_clock() returned at }

  ready = @mixer else return
  now = carillon.read_clock()
  var behind = 0.0
  for _, voice in @voices { behind = max(behind, voice.seconds_behind(now)) }
  if behind <= slack { return }

  for _, edit voice in @voices { voice.catch_up(now) }
  for tone in @clanks { tone.fade_from(now) }
  if behind > longest_buffer { skip_old_echoes(ready) }
}

// The echoes of what was ringing before a pause are still to come, and can only be waited out.
fn skip_old_echoes(ready: Mixer) {
  (setting, start) = (ready.echo_volume.gain, ready.context.current_time)
  setting.cancel_scheduled_values(start)
  setting.set_value_at_time(0.0, start)
  setting.set_target_at_time(echo_gain, start + echo_seconds, 0.1)
}

pub fn set_volume(percent: Int) {
  @volume_percent = percent
  if @mixer is some(ready) { glide(ready.volume.gain, volume_gain(), ready.context) }
}

fn volume_gain() -> F64 { (F64(@volume_percent) / 100.0).powi(2) }

// The listener faces the tower, and its bells seem closer together from further away.
fn pan_of(bell: Bell, place: Place) -> F64 {
  spread = 0.6 - place.meters_to(square.tower) / 200.0
  (square.side_of(bell) * spread + F64(square.tower.x - place.x) / 150.0).clamp(-1.0, 1.0)
}

fn build_mixer(place: Place) -> Mixer {
  context = AudioContext(latency_hint: AudioContextLatencyCategory.interactive)
  volume = GainNode(context, gain: volume_gain())
  volume.connect(context.destination)

  // However many bells ring at once, this keeps them from distorting.
  limiter = DynamicsCompressorNode(context, threshold: -9, knee: 6, ratio: 20, attack: 0.002)
  limiter.connect(volume)

  // The house fronts send a little of the sound back.
  air = GainNode(context)
  echoes = ConvolverNode(context, buffer: synth.noise(context, echo_seconds, 4.0))
  echo_volume = GainNode(context, gain: echo_gain)
  air.connect(limiter)
  air.connect(echoes).connect(echo_volume).connect(limiter)

  panners = List.filled_by(bell_count, bell => StereoPannerNode(context, pan: pan_of(bell, place)))
  for panner in panners { panner.connect(air) }

  fountain = GainNode(context, gain: fountain_gain(place))
  synth.splashing(context).connect(fountain).connect(limiter)
  Mixer { context, panners, echo_volume, fountain, volume }
}
