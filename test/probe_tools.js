// What the probes share. chromium.py runs this in the built page, ahead of the probe's own code.

// A probe waits in real time, even once the page's timers are fake.
const realTimeout = setTimeout.bind(window);
const pause = time => new Promise(done => realTimeout(done, time));

const all = selector => [...document.querySelectorAll(selector)];
const send = (selector, event) => all(selector)[0].dispatchEvent(event);

async function until(selector) {
  while (all(selector).length == 0) await pause(20);
}

async function untilDrawn() {
  for (let frame = 0; frame < 2; frame++) await new Promise(requestAnimationFrame);
}

// A button is known by its whole label, as in the page's own tests. The first that has it counts.
const findButton = (label, within = "body") =>
  all(`${within} button`).find(button => (button.ariaLabel ?? button.textContent) == label);

const click = (label, within) => findButton(label, within).click();
const key = (code, type = "keydown") => send(".page", new KeyboardEvent(type, { code, bubbles: true }));

// The page's clock stands at `now` until a probe moves it, so that the result doesn't depend on the
// machine's speed.
class FakeClock {
  timers = [];

  constructor(now) {
    this.now = now;
    performance.now = () => this.now;
  }

  // From here on, a timer only goes off when it's fired. `delayFor` may change how long one is set for.
  takeOverTimers(delayFor = (run, delay) => delay) {
    let lastId = 1e6;
    window.setTimeout = (run, delay = 0) => {
      this.timers.push({ id: ++lastId, run, at: this.now + delayFor(run, delay) });
      return lastId;
    };
    window.clearTimeout = id => { this.timers = this.timers.filter(timer => timer.id != id); };
  }

  dueTimers() { return this.timers.filter(timer => timer.at <= this.now); }

  fire(timer) {
    clearTimeout(timer.id);
    timer.run();
  }
}

// Gives the script's job to `work`, and sends back its result or its error.
function doJob(work) {
  fetch("/job").then(reply => reply.json()).then(work)
    .catch(error => ({ error: String(error) }))
    .then(result => fetch("/result", { method: "POST", body: JSON.stringify(result) }));
}
