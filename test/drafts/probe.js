// Runs in the built page. It takes some steps in a browser whose worker or storage may misbehave,
// and reports what the drafts' panel shows after each one.
const options = new URLSearchParams(location.search);

if (options.has("no_storage")) {
  Object.defineProperty(window, "localStorage", {
    get() { throw new DOMException("It's not allowed.", "SecurityError"); },
  });
}

// While `held` is a list, what the page asks of its workers waits there.
let asked = 0, held = null;
window.Worker = class extends Worker {
  constructor(address, ...rest) { super(options.has("no_worker") ? "/missing.js" : address, ...rest); }
  postMessage(...message) {
    asked++;
    if (held) held.push(() => super.postMessage(...message));
    else super.postMessage(...message);
  }
};

// A take has each strike at the time when it really sounded, so a busy machine would spread a chord
// out or run several together, and change its mud and its offers. Here the clock stands still until
// the page next waits, and then moves by at most 100 ms.
const readClock = performance.now.bind(performance);
let now = 0, lastReading = 0, isStill = false;
performance.now = () => {
  if (!isStill) {
    const reading = readClock();
    now += Math.min(reading - lastReading, 100);
    lastReading = reading;
    isStill = true;
    setTimeout(() => { isStill = false; });
  }
  return now;
};

let redraws = 0, tones = 0;
const startTone = OscillatorNode.prototype.start;
OscillatorNode.prototype.start = function (...args) {
  tones++;
  startTone.apply(this, args);
};

const actions = {
  click,
  key,
  until,
  take_offer: () => all(".offer")[0].click(),
  async hear() { while (tones == 0) await pause(20); },
  hold() { held = []; },
  release() {
    for (const post of held) post();
    held = null;
  },
};

async function play({ steps }) {
  await until("#drafts");
  const everything = { subtree: true, childList: true, attributes: true, characterData: true };
  new MutationObserver(() => redraws++).observe(all("#drafts")[0], everything);
  const looks = [];
  for (const [kind, detail] of steps) {
    await actions[kind](detail);
    await pause(30);
    const [worst, notice, strike, tempo] = [".worst", ".notice", "[aria-label=Strike] :checked", ".tempo span"]
      .map(selector => all(selector)[0]?.textContent ?? null);
    looks.push({ worst, notice, strike, tempo, marks: all(".altered").length, asked, redraws, tones });
  }
  return { looks };
}

doJob(play);
