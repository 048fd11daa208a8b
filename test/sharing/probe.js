// Runs in the built page. It takes some steps with a clipboard that may refuse, and reports what
// the page shows after each one.

// The page's clock only moves in a wait, and it has no sound.
const clock = new FakeClock(1000);
delete window.AudioContext;

let copied = null;
const clipboards = {
  willing: { async writeText(text) { copied = text; } },
  refusing: { async writeText() { throw new DOMException("It's not allowed.", "NotAllowedError"); } },
  missing: undefined,
};

const actions = {
  click,
  key,
  until,
  click_in_draft: label => click(label, "#drafts"),
  click_if_shown: label => findButton(label)?.click(),
  clipboard: kind => Object.defineProperty(navigator, "clipboard", { value: clipboards[kind], configurable: true }),
  wait(time) { clock.now += time; },
};

function look() {
  const text = document.body.innerText;
  return { links: text.match(/http\S*/g) ?? [], is_refusal_told: text.includes("wouldn't copy"), copied };
}

async function play({ steps }) {
  await until(".page");
  clock.takeOverTimers();
  const looks = [];
  for (const [kind, detail] of steps) {
    await actions[kind](detail);
    await pause(10);
    for (const timer of clock.dueTimers()) clock.fire(timer);
    await untilDrawn();
    looks.push(look());
  }
  const box = document.activeElement.getBoundingClientRect();
  const is_in_view = box.top < innerHeight && box.bottom > 0 && box.right <= innerWidth;
  const panel = document.activeElement.closest(".panel")?.id;
  return { origin: location.origin, panel, looks, selected: String(getSelection()), is_in_view };
}

doJob(play);
