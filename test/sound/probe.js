// Runs in the built page. It swaps in an audio context that renders to memory, plays a short
// score on the page's keys, and reports how loud some frequencies are at some times.
const rate = 24000;
let recording = null;

window.AudioContext = class extends OfflineAudioContext {
  constructor() {
    super(2, 16 * rate, rate);
    recording = this;
  }
  async resume() {}
};

// The page's clock follows the recording's, so the result doesn't depend on the machine's speed.
performance.now = () => 1000 + 1000 * (recording?.currentTime ?? 0);

const pause = () => new Promise(done => setTimeout(done, 50));

const all = selector => [...document.querySelectorAll(selector)];
const send = (selector, event) => document.querySelector(selector).dispatchEvent(event);

const actions = {
  click: label => all("button").find(button => button.textContent == label).click(),
  key: (type, code) => send(".page", new KeyboardEvent(type, { code, bubbles: true })),
  baton: (note, type, clientY) =>
    send(`[aria-label="${note}"]`, new PointerEvent(type, { clientY, pointerId: 1, bubbles: true })),
};

function at(seconds, step) {
  recording.suspend(seconds).then(async () => {
    step();
    await pause();
    OfflineAudioContext.prototype.resume.call(recording);
  });
}

// The level of one frequency in decibels, over the quarter of a second after a time.
function level(sound, hertz, seconds) {
  const length = rate / 4;
  let power = 0;
  for (const channel of [0, 1]) {
    const samples = sound.getChannelData(channel).subarray(Math.round(seconds * rate));
    let real = 0, imaginary = 0;
    for (let i = 0; i < length; i++) {
      const weighted = samples[i] * Math.sin(Math.PI * i / length) ** 2;
      real += weighted * Math.cos(2 * Math.PI * hertz * i / rate);
      imaginary += weighted * Math.sin(2 * Math.PI * hertz * i / rate);
    }
    power += (real ** 2 + imaginary ** 2) * (4 / length) ** 2;
  }
  return 10 * Math.log10(power + 1e-20);
}

// The level of the whole sound in decibels, for each quarter of a second, on the left and the right.
function course(sound) {
  const length = rate / 4;
  return Array.from({ length: sound.length / length }, (_, quarter) => [0, 1].map(channel => {
    const samples = sound.getChannelData(channel).subarray(quarter * length, (quarter + 1) * length);
    return 10 * Math.log10(samples.reduce((sum, sample) => sum + sample ** 2, 0) / length + 1e-12);
  }));
}

async function record({ score, readings }) {
  while (!document.querySelector(".page")) await pause();
  const perform = ([kind, ...details]) => actions[kind](...details);
  for (const [seconds, steps] of score) {
    if (seconds == 0) steps.forEach(perform);
    else at(seconds, () => steps.forEach(perform));
    await pause();
  }
  const sound = await recording.startRendering();
  const peak = Math.max(...[0, 1].map(channel =>
    sound.getChannelData(channel).reduce((most, sample) => Math.max(most, Math.abs(sample)), 0)));
  const levels = readings.map(([hertz, seconds]) => level(sound, hertz, seconds));
  return { peak, levels, course: course(sound) };
}

fetch("/job").then(reply => reply.json()).then(record)
  .catch(error => ({ error: String(error) }))
  .then(result => fetch("/result", { method: "POST", body: JSON.stringify(result) }));
