// Runs in the built page. It presses buttons and keys at set times, and reports when each bell was
// sounded and what the review says. Times are in milliseconds from the end of the first step.
let zero = Infinity;
const strikes = [];

// Each strike starts one tone at 2.52 times its bell's note, which is the lowest of its clank.
const startTone = OscillatorNode.prototype.start;
OscillatorNode.prototype.start = function (...args) {
  const semitones = 12 * Math.log2(this.frequency.value / 2.52 / 261.6256);
  const bell = Math.round(semitones);
  if (args.length > 0 && Math.abs(semitones - bell) < 0.001) {
    strikes.push([performance.now(), bell]);
  }
  startTone.apply(this, args);
};

let link = null;
navigator.clipboard.writeText = async text => { link = text; };

const actions = { click, key };
const perform = (kind, name) => actions[kind](name);

// Puts the page on a clock that skips from one timer to the next. A timer that comes due in one of
// the stalls waits until that's over. Returns a function that runs the timers until none is left.
function simulateTime({ stalls, sound_setup, haste }) {
  const clock = new FakeClock(Math.ceil(performance.now()) + 1);
  clock.takeOverTimers((run, delay) => delay > haste && !run.isStep ? delay - haste : delay);
  window.AudioContext = class extends OfflineAudioContext {
    constructor() {
      super(2, 1, 24000);
      clock.now += sound_setup;
    }
    get state() { return "running"; }
  };

  return async () => {
    while (clock.timers.length > 0) {
      clock.now = Math.max(clock.now, Math.min(...clock.timers.map(timer => timer.at)));
      for (const [from, to] of stalls) {
        if (zero + from <= clock.now && clock.now < zero + to) clock.now = zero + to;
      }

      // If a key and the drum are both waiting, the key goes first.
      const due = clock.dueTimers();
      clock.fire(due.find(timer => timer.run.isStep) ?? due[0]);
      await pause(0);
    }
  };
}

async function untilDrumStops() {
  do await pause(500); while (all(".tunes [aria-pressed=true]").length > 0);
}

async function play({ first, steps, simulated }) {
  await until(".page");
  const finish = simulated ? simulateTime(simulated) : untilDrumStops;
  perform(...first);
  await pause(0);
  zero = performance.now();
  for (const [at, ...step] of steps) {
    setTimeout(Object.assign(() => perform(...step), { isStep: true }), at);
  }
  await finish();

  click("Copy a link");
  await pause(50);
  const shown = all(".strike title").map(title => title.textContent);
  return { strikes, link, shown, summary: all(".summary")[0].textContent };
}

doJob(play);
