// The page's sound: a voice for each ringing overtone, and the way from there to the speakers.
// Nothing here can damp a bell. It can only ring one, or change how all of them are heard.
import browser
import ./carillon
import ./rules/bells { Bell, Partial, bell_count }
import ./rules/square { Place }
import ./rules/tower { Strike }
import ./synth { Voice, glide }

// Each bell has a panner of its own, which puts it to the left or the right.
data Mixer {
  context: AudioContext,
  panners: List<StereoPannerNode>,
  fountain: GainNode,
  volume: GainNode,
}

// A browser allows sound only after a click or a key press, so this is made for the first strike.
var mixer: Mixer? = none
var voices = Map<(Bell, Partial), Voice>()

pub var volume_percent = 80

pub fn prepare(place: Place) {
  if @mixer is none and window.supports("AudioContext") { @mixer = build_mixer(place) }
}

// The sound's own clock stands still while a browser holds it back, so strikes would pile up on one
// instant. Each one waits instead, and is then heard as far as it has faded.
pub action ring(strike: Strike) {
  overlap if running

  ready = @mixer else return
  if ready.context.state != :running and not await resume(ready.context) { return }

  (place, now) = (carillon.listener, carillon.read_clock())
  panner = ready.panners[strike.bell]
  synth.clank(strike, place, now, panner)
  @voices.retain((_, voice) => not voice.is_spent())
  for partial in Partial.all {
    if edit @voices.get((strike.bell, partial)) is some(voice) {
      voice.strike_again(strike, now)
    } else {
      @voices[(strike.bell, partial)] = Voice.start(strike, partial, place, now, panner)
    }
  }
}

pub fn hear_from(place: Place) {
  ready = @mixer else return
  for _, voice in @voices { voice.hear_from(place) }
  for bell, panner in ready.panners { glide(panner.pan, pan_of(bell, place), ready.context) }
  glide(ready.fountain.gain, fountain_gain(place), ready.context)
}

// The fountain is heard just where the rules say that it hides overtones.
fn fountain_gain(place: Place) -> F64 {
  0.012 * (synth.gain_of(place.full_noise() - square.murmur) - 1.0)
}

// A phone keeps sound suspended until a finger has lifted, and suspends it again for a call.
pub action wake() {
  overlap if running

  ready = @mixer else return
  if ready.context.state != :running { _ = await resume(ready.context) }
}

// Waits until sound is allowed, and returns false if it's refused.
fn resume(context: AudioContext) -> Bool {
  await context.resume() catch e {
    Log.line("The sound couldn't start: {e}")
    return false
  }

  true
}

pub fn set_volume(percent: Int) {
  @volume_percent = percent
  if @mixer is some(ready) { glide(ready.volume.gain, volume_gain(), ready.context) }
}

fn volume_gain() -> F64 { (F64(@volume_percent) / 100.0).powi(2) }

// The listener faces the tower, and its bells seem closer together from further away.
fn pan_of(bell: Bell, place: Place) -> F64 {
  spread = 0.6 - place.meters_to(square.tower) / 200.0
  (square.side_of(bell) * spread + F64(square.tower.x - place.x) / 150.0).clamp(-1.0, 1.0)
}

fn build_mixer(place: Place) -> Mixer {
  context = AudioContext(latency_hint: AudioContextLatencyCategory.interactive)
  volume = GainNode(context, gain: volume_gain())
  volume.connect(context.destination)

  // However many bells ring at once, this keeps them from distorting.
  limiter = DynamicsCompressorNode(context, threshold: -9, knee: 6, ratio: 20, attack: 0.002)
  limiter.connect(volume)

  // The house fronts send a little of the sound back.
  air = GainNode(context)
  echoes = ConvolverNode(context, buffer: synth.noise(context, 1.6, 4.0))
  air.connect(limiter)
  air.connect(echoes).connect(GainNode(context, gain: 0.3)).connect(limiter)

  panners = List.filled_by(bell_count, bell => StereoPannerNode(context, pan: pan_of(bell, place)))
  for panner in panners { panner.connect(air) }

  fountain = GainNode(context, gain: fountain_gain(place))
  synth.splashing(context).connect(fountain).connect(limiter)
  Mixer { context, panners, fountain, volume }
}
