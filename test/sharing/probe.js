// Runs in the built page. It takes some steps with a clipboard that may refuse, and reports what
// the page shows after each one.
const realTimeout = setTimeout.bind(window);
const pause = time => new Promise(done => realTimeout(done, time));
const all = selector => [...document.querySelectorAll(selector)];

// The page's clock only moves in a wait, and it has no sound.
let now = 1000, timers = [], lastId = 1e6;
performance.now = () => now;
delete window.AudioContext;

function simulateTimers() {
  window.setTimeout = (run, delay = 0) => {
    timers.push({ id: ++lastId, run, at: now + delay });
    return lastId;
  };
  window.clearTimeout = id => { timers = timers.filter(timer => timer.id != id); };
}

let copied = null;
const clipboards = {
  willing: { async writeText(text) { copied = text; } },
  refusing: { async writeText() { throw new DOMException("It's not allowed.", "NotAllowedError"); } },
  missing: undefined,
};

const actions = {
  click: label => all("button").find(button => button.textContent == label)?.click(),
  click_in_draft: label => all("#drafts button").find(button => button.textContent == label).click(),
  key: code => all(".page")[0].dispatchEvent(new KeyboardEvent("keydown", { code, bubbles: true })),
  clipboard: kind => Object.defineProperty(navigator, "clipboard", { value: clipboards[kind], configurable: true }),
  async until(selector) { while (all(selector).length == 0) await pause(50); },
  wait(time) { now += time; },
};

function look() {
  const text = document.body.innerText;
  return { links: text.match(/http\S*/g) ?? [], is_refusal_told: text.includes("wouldn't copy"), copied };
}

async function play({ steps }) {
  while (all(".page").length == 0) await pause(50);
  simulateTimers();
  const looks = [];
  for (const [kind, detail] of steps) {
    await actions[kind](detail);
    await pause(10);
    for (const timer of timers.filter(timer => timer.at <= now)) {
      clearTimeout(timer.id);
      timer.run();
    }
    for (let frame = 0; frame < 2; frame++) await new Promise(requestAnimationFrame);
    looks.push(look());
  }
  const box = document.activeElement.getBoundingClientRect();
  const is_in_view = box.top < innerHeight && box.bottom > 0 && box.right <= innerWidth;
  const panel = document.activeElement.closest(".panel")?.id;
  return { origin: location.origin, panel, looks, selected: String(getSelection()), is_in_view };
}

fetch("/job").then(reply => reply.json()).then(play)
  .catch(error => ({ error: String(error) }))
  .then(result => fetch("/result", { method: "POST", body: JSON.stringify(result) }));
