// Runs in the built page. It presses buttons and keys at set times, and reports when each bell was
// sounded and what the review says. Times are in milliseconds from the end of the first step.
const realTimeout = setTimeout.bind(window);
const pause = time => new Promise(done => realTimeout(done, time));
const all = selector => [...document.querySelectorAll(selector)];

let zero = Infinity;
const strikes = [];

// Each strike starts one tone at 2.52 times its bell's note, which is the lowest of its clank.
const startTone = OscillatorNode.prototype.start;
OscillatorNode.prototype.start = function (...args) {
  const semitones = 12 * Math.log2(this.frequency.value / 2.52 / 261.6256);
  const bell = Math.round(semitones);
  if (args.length > 0 && Math.abs(semitones - bell) < 0.001) {
    strikes.push([performance.now(), bell]);
  }
  startTone.apply(this, args);
};

let link = null;
navigator.clipboard.writeText = async text => { link = text; };

function perform(kind, name) {
  if (kind == "click") all("button").find(button => button.textContent == name).click();
  else all(".page")[0].dispatchEvent(new KeyboardEvent("keydown", { code: name, bubbles: true }));
}

// Puts the page on a clock that skips from one timer to the next, so that the result doesn't depend
// on the machine's speed. A timer that comes due in one of the stalls waits until that's over.
// Returns a function that runs the timers until none is left.
function simulateTime({ stalls, sound_setup, haste }) {
  let now = Math.ceil(performance.now()) + 1, timers = [], lastId = 1e6;
  performance.now = () => now;
  window.setTimeout = (run, delay = 0) => {
    const isHasty = delay > haste && !run.isStep;
    timers.push({ id: ++lastId, run, at: now + delay - (isHasty ? haste : 0) });
    return lastId;
  };
  window.clearTimeout = id => { timers = timers.filter(timer => timer.id != id); };
  window.AudioContext = class extends OfflineAudioContext {
    constructor() {
      super(2, 1, 24000);
      now += sound_setup;
    }
    get state() { return "running"; }
  };

  return async () => {
    while (timers.length > 0) {
      now = Math.max(now, Math.min(...timers.map(timer => timer.at)));
      for (const [from, to] of stalls) {
        if (zero + from <= now && now < zero + to) now = zero + to;
      }

      // If a key and the drum are both waiting, the key goes first.
      const ready = timers.filter(timer => timer.at <= now);
      const timer = ready.find(timer => timer.run.isStep) ?? ready[0];
      clearTimeout(timer.id);
      timer.run();
      await pause(0);
    }
  };
}

async function untilDrumStops() {
  do await pause(500); while (all(".tunes [aria-pressed=true]").length > 0);
}

async function play({ first, steps, simulated }) {
  while (all(".page").length == 0) await pause(50);
  const finish = simulated ? simulateTime(simulated) : untilDrumStops;
  perform(...first);
  await pause(0);
  zero = performance.now();
  for (const [at, ...step] of steps) {
    setTimeout(Object.assign(() => perform(...step), { isStep: true }), at);
  }
  await finish();

  perform("click", "Copy a link");
  await pause(50);
  const shown = all(".strike title").map(title => title.textContent);
  return { strikes, link, shown, summary: all(".summary")[0].textContent };
}

fetch("/job").then(reply => reply.json()).then(play)
  .catch(error => ({ error: String(error) }))
  .then(result => fetch("/result", { method: "POST", body: JSON.stringify(result) }));
