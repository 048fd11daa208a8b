// Makes a bell's sound out of sine waves, with the same levels and fading that the rules use.
import browser
import random
import ./rules/bells { Partial, fade_rate, hertz, pitch_of }
import ./rules/overtones { level_at_bell }
import ./rules/square { Place, murmur }
import ./rules/tower { Strike, Time }

// The rules' level that's played at full scale. It leaves room for a chord.
const full_scale = 8800

// A tone is only stopped once it's far too quiet to hear from anywhere.
const silence: Int = murmur - 2000

const attack_seconds = 0.006

// A tone begins to fade this long after it's given a level.
const settling_seconds = attack_seconds * 3.0

// The gain that changes a level by this many hundredths of a decibel.
pub fn gain_of(level: Int) -> F64 { 10.0.pow(F64(level) / 2000.0) }

// One overtone of one bell. Another stroke adds to the same voice, as it does to the same bronze.
pub type Voice {
  partial: Partial,
  strike: Strike,
  tones: List<OscillatorNode>,
  envelope: GainNode,
  distance: GainNode,
  ends_at: F64 = 0.0,
}

pub fn Voice.start(
  strike: Strike,
  partial: Partial,
  place: Place,
  now: Time,
  output: AudioNode,
) -> Voice {
  context = output.context
  envelope = GainNode(context, gain: 0.0)
  distance = GainNode(context, gain: gain_of(-place.loss(strike.bell, partial)))
  envelope.connect(distance).connect(output)

  // No bell is perfectly round, so each overtone has a weak twin that makes it shimmer.
  frequency = hertz(pitch_of(strike.bell, partial))
  tone = OscillatorNode(context, frequency: frequency)
  twin = OscillatorNode(context, frequency: frequency + 0.4 + frequency.sqrt() / 30.0)
  tone.connect(envelope)
  twin.connect(GainNode(context, gain: 0.2)).connect(envelope)
  tone.start()
  twin.start()

  var voice = Voice { partial, strike, tones: [tone, twin], envelope, distance }
  voice.swell(now)
  voice
}

// A voice that's about to stop can't be relied on to take another stroke.
pub fn Voice.is_spent(self) -> Bool { @envelope.context.current_time > @ends_at - 0.25 }

// A stroke that's weaker than what's still ringing leaves the voice as it is.
pub fn Voice.strike_again(edit self, strike: Strike, now: Time) {
  spec ringing = old @strike

  // At any later time, the voice follows whichever of the two strikes is louder.
  claim every later: Time {
    if strike.bell == ringing.bell and ringing.at <= strike.at <= later {
      level_at_bell(@strike, @partial, later)
        == max(level_at_bell(ringing, @partial, later), level_at_bell(strike, @partial, later))
    }
  }

  // A strike that waited for the sound may come after a newer one.
  latest = max(strike.at, @strike.at)
  if level_at_bell(strike, @partial, latest) < level_at_bell(@strike, @partial, latest) { return }

  @strike = strike
  @swell(now)
}

// The sound's clock stands still in a pause and the page's doesn't, so a voice can fall behind.
pub fn Voice.seconds_behind(self, now: Time) -> F64 { @ends_at - @end_by_the_chart(now) }

pub fn Voice.catch_up(edit self, now: Time) {
  // It's still the same ring, and it's only given the level that it has at this time.
  claim @strike == old @strike and @partial == old @partial
  claim before Voice.swell(_, at) { at == now }

  if @seconds_behind(now) > 0.0 { @swell(now) }
}

// Brings the voice to the level that the rules give it, from which it fades.
fn Voice.swell(edit self, now: Time) {
  start = @envelope.context.current_time
  level = level_at_bell(@strike, @partial, now)
  rate = F64(fade_rate(@strike.bell, @partial))

  // A fade that was about to begin would stop it short of that level.
  @envelope.gain.cancel_scheduled_values(start)
  @envelope.gain.set_target_at_time(gain_of(level - full_scale), start, attack_seconds / 5.0)

  // A sound falls to 1/e of its size when it has lost 8.686 decibels.
  @envelope.gain.set_target_at_time(0.0, start + settling_seconds, 868.6 / rate)
  @ends_at = @end_by_the_chart(now)
  for tone in @tones { tone.stop(@ends_at) }
}

// When the voice should fall silent, by the sound's clock.
fn Voice.end_by_the_chart(self, now: Time) -> F64 {
  left = max(level_at_bell(@strike, @partial, now) - silence, 0)
  fading_seconds = F64(left) / F64(fade_rate(@strike.bell, @partial))
  @envelope.context.current_time + settling_seconds + fading_seconds
}

pub fn Voice.hear_from(self, place: Place) {
  glide(@distance.gain, gain_of(-place.loss(@strike.bell, @partial)), @distance.context)
}

// Changes a setting smoothly enough that it doesn't click.
pub fn glide(setting: AudioParam, value: F64, context: BaseAudioContext) {
  setting.set_target_at_time(value, context.current_time, 0.03)
}

// The untuned tones of iron hitting bronze, as multiples of the bell's note. They're gone in a
// fraction of a second, so the rules don't track them.
const clank_ratios = [2.52, 2.69, 5.42, 6.71, 8.13, 10.6]

pub type ClankTone { struck_at: Time, level: Int, ratio: F64, envelope: GainNode, ends_at: F64 }

pub fn clank(strike: Strike, place: Place, now: Time, output: AudioNode) -> List<ClankTone> {
  context = output.context
  start = context.current_time
  ends_at = start + 0.7
  level = 6200 - strike.force.softening * 3 / 2 - place.loss(strike.bell, :octave)
  var started = List<ClankTone>()
  for ratio in clank_ratios {
    tone = OscillatorNode(context, frequency: ratio * hertz(strike.bell))
    envelope = GainNode(context, gain: 0.0)
    fading = ClankTone { struck_at: strike.at, level, ratio, envelope, ends_at }
    fading.fade_from(now)
    tone.connect(envelope).connect(output)
    tone.start(start)
    tone.stop(ends_at)
    started.push(fading)
  }

  started
}

pub fn ClankTone.is_spent(self) -> Bool { @envelope.context.current_time > @ends_at }

// It carries on from as far as it has faded by the page's clock.
pub fn ClankTone.fade_from(self, now: Time) {
  start = @envelope.context.current_time
  (seconds_late, fade_seconds) = (F64(now - @struck_at) / 1000.0, 0.22 / @ratio)
  gain = gain_of(@level - full_scale) * (-seconds_late / fade_seconds).exp()
  @envelope.gain.set_value_at_time(gain, start)
  @envelope.gain.set_target_at_time(0.0, start, fade_seconds)
}

pub fn splashing(context: BaseAudioContext) -> AudioNode {
  water = AudioBufferSourceNode(context, buffer: noise(context, 2.0, 0.0), loop_value: true)
  water.start()
  water.connect(BiquadFilterNode(context, type: :bandpass, frequency: 1400, q: 0.4))
}

// Stereo noise that falls to 1/e of its size `fade` times a second.
pub fn noise(context: BaseAudioContext, seconds: F64, fade: F64) -> AudioBuffer {
  rate = context.sample_rate
  length = (seconds * rate).to_int_clamped(1, 1_000_000)
  buffer = AudioBuffer(length: length, number_of_channels: 2, sample_rate: rate)
  var dice = random.new(1)
  for channel in 0..2 {
    samples =
      List.filled_by(length, i => F32((dice.float() * 2.0 - 1.0) * (-fade * F64(i) / rate).exp()))
    buffer.copy_to_channel(samples, channel)
  }

  buffer
}
