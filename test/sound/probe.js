// Runs in the built page. It swaps in an audio context that renders to memory, plays a short
// score on the page's keys, and reports how loud some frequencies are at some times.

let rate = null;
let recording = null;
const charts = [];

// While the browser holds the sound back, this has its state and the requests to resume it.
let held = null;
let secondsHeld = 0;

function recordFor(seconds) {
  window.AudioContext = class extends OfflineAudioContext {
    constructor() {
      super(2, seconds * rate, rate);
      recording = this;

      // The page isn't told when the recording stops for a step of the score.
      this.addEventListener("statechange", event => event.isTrusted && event.stopImmediatePropagation());
    }
    get state() { return held?.state ?? "running"; }
    async resume() {
      if (held?.is_allowed) actions.release();
      if (held?.state == "interrupted") throw new DOMException("There's a call.", "InvalidStateError");
      if (held) await new Promise(done => held.requests.push(done));
    }
  };
}

function setHeld(value) {
  const before = held?.state ?? "running";
  held = value;
  if (recording && recording.state != before) recording.dispatchEvent(new Event("statechange"));
}

// Leaves out what the rules don't track, so that what's left can be compared with them exactly: the
// echoes, the limiter, the fountain, and the tones between the notes, which shimmer and clank.
// `spared` has the frequencies of any of those tones that are wanted.
function keepOnlyOvertones(spared) {
  window.ConvolverNode = function (context) { return new GainNode(context, { gain: 0 }); };
  bypassLimiter();
  AudioBufferSourceNode.prototype.start = () => {};
  OscillatorNode.prototype.connect = function (output) {
    const semitones = 12 * Math.log2(this.frequency.value / 440);
    const isOnNote = Math.abs(semitones - Math.round(semitones)) < 0.001;
    const isSpared = spared.some(hertz => Math.abs(hertz - this.frequency.value) < 0.01);
    return isOnNote || isSpared ? AudioNode.prototype.connect.call(this, output) : output;
  };
}

// Leaves out the limiter, which also makes quiet sounds louder than the rules have them.
function bypassLimiter() {
  window.DynamicsCompressorNode = function (context) { return new GainNode(context); };
}

// The page's clock follows the recording's, so the result doesn't depend on the machine's speed.
performance.now = () => 1000 + 1000 * (secondsHeld + (recording?.currentTime ?? 0));

// A hidden tab gets no frames until it's shown.
let missedFrames = null;
const requestFrame = requestAnimationFrame.bind(window);
window.requestAnimationFrame = draw => requestFrame(time => missedFrames ? missedFrames.push(draw) : draw(time));

const actions = {
  click,
  key,

  // The pointer is `down` pixels below the middle of the baton.
  baton(note, type, down) {
    const baton = `[aria-label="${note}"]`, { x, y, width, height } = all(baton)[0].getBoundingClientRect();
    const place = { clientX: x + width / 2, clientY: y + height / 2 + down };
    send(baton, new PointerEvent(type, { ...place, pointerId: 1, bubbles: true }));
  },

  volume(percent) {
    all(".volume input")[0].value = percent;
    send(".volume input", new Event("input", { bubbles: true }));
  },

  // A phone holds sound back until a finger has lifted, and for a call, when it also refuses to
  // resume. A laptop that sleeps may say that it's still running. The page's clock runs on, and
  // nothing is recorded.
  hold(state = "suspended") { setHeld({ state, requests: [] }); },
  async wait(seconds) {
    await pause(50);
    secondsHeld += seconds;
  },
  release() {
    for (const done of held.requests) done();
    setHeld(null);
  },

  // The sound comes back only if the page asks for it.
  touch() {
    held.is_allowed = true;
    send(".page", new PointerEvent("pointerup", { bubbles: true }));
  },

  hide() { missedFrames = []; },
  show() {
    for (const draw of missedFrames) requestFrame(draw);
    missedFrames = null;
  },

  // The map is drawn in meters.
  walk(x, y) {
    const map = "svg[role=application]";
    const point = new DOMPoint(x, y).matrixTransform(all(map)[0].getScreenCTM());
    for (const type of ["pointerdown", "pointerup"]) {
      send(map, new PointerEvent(type, { clientX: point.x, clientY: point.y, pointerId: 1, bubbles: true }));
    }
  },

  // Notes the height of each bar in the chart of overtones, as a percentage, or 0 if there's none.
  async look() {
    await untilDrawn();
    charts.push(all(".slot").map(slot => parseFloat(slot.querySelector(".bar")?.style.height ?? 0)));
  },
};

async function perform(steps) {
  for (const [kind, ...details] of steps) await actions[kind](...details);
  await pause(50);
}

function at(seconds, steps) {
  recording.suspend(seconds).then(async () => {
    await perform(steps);
    OfflineAudioContext.prototype.resume.call(recording);
  });
}

// The level of one frequency in decibels, over the quarter of a second after a time. The left
// channel is 0, and the right is 1.
function level(sound, hertz, seconds, channels = [0, 1]) {
  const length = rate / 4;
  let power = 0;
  for (const channel of channels) {
    const samples = sound.getChannelData(channel).subarray(Math.round(seconds * rate));
    let real = 0, imaginary = 0;
    for (let i = 0; i < length; i++) {
      const weighted = samples[i] * Math.sin(Math.PI * i / length) ** 2;
      real += weighted * Math.cos(2 * Math.PI * hertz * i / rate);
      imaginary += weighted * Math.sin(2 * Math.PI * hertz * i / rate);
    }
    power += (real ** 2 + imaginary ** 2) * (4 / length) ** 2;
  }
  return 10 * Math.log10(power + 1e-20);
}

// The level of the third of an octave round a frequency, over the two seconds after a time. It's on
// the same scale as a tone's level.
function bandLevel(sound, hertz, seconds) {
  const length = 2 * rate;
  let power = 0;
  for (const channel of [0, 1]) {
    const samples = sound.getChannelData(channel).subarray(Math.round(seconds * rate));
    for (let bin = Math.ceil(2 * hertz / 2 ** (1 / 6)); bin < 2 * hertz * 2 ** (1 / 6); bin++) {
      // This is Goertzel's way to find the power at one frequency.
      const turn = 2 * Math.cos(2 * Math.PI * bin / length);
      let last = 0, earlier = 0;
      for (let i = 0; i < length; i++) {
        const next = samples[i] + turn * last - earlier;
        earlier = last;
        last = next;
      }
      power += (last ** 2 + earlier ** 2 - turn * last * earlier) * (2 / length) ** 2;
    }
  }
  return 10 * Math.log10(power + 1e-20);
}

// The level of the whole sound in decibels, for each quarter of a second, on the left and the right.
function course(sound) {
  const length = rate / 4;
  return Array.from({ length: sound.length / length }, (_, quarter) => [0, 1].map(channel => {
    const samples = sound.getChannelData(channel).subarray(quarter * length, (quarter + 1) * length);
    return 10 * Math.log10(samples.reduce((sum, sample) => sum + sample ** 2, 0) / length + 1e-12);
  }));
}

// A recording can only pause after each 128 samples, which at the usual rate is exactly 5 ms.
async function record({
  score, readings = [], bands = [], length = 16, sample_rate = 25600,
  only_overtones = false, spared = [], no_limiter = false,
}) {
  rate = sample_rate;
  recordFor(length);
  if (no_limiter) bypassLimiter();
  if (only_overtones) keepOnlyOvertones(spared);
  await until(".page");
  for (const [seconds, steps] of score) {
    if (seconds == 0) await perform(steps);
    else at(seconds, steps);
  }
  const sound = await recording.startRendering();
  const peak = Math.max(...[0, 1].map(channel =>
    sound.getChannelData(channel).reduce((most, sample) => Math.max(most, Math.abs(sample)), 0)));
  const levels = readings.map(reading => level(sound, ...reading));
  return { peak, levels, bands: bands.map(band => bandLevel(sound, ...band)), course: course(sound), charts };
}

doJob(record);
