// Runs in the built page. It plays on a clock that stands still, and reads pictures of the page.
const clock = new FakeClock(0);

// Leaves the arpeggio at 1.5 s, with a changed draft of it, and with F4 pointed at.
async function playArpeggio() {
  await until(".baton");
  for (const [i, [touch, note]] of [["Hard", "C4"], ["Medium", "E4"], ["Medium", "G4"], ["Soft", "B4"]].entries()) {
    clock.now = 500 * i;
    click(touch);
    click(note);
  }
  await until(".moment");
  click("Rework this take");
  await until(".editor");
  click("Change to Medium");
  await pause(50);
  await until(".forecast[aria-busy=false]");
  send("[aria-label=F4]", new PointerEvent("pointerenter"));
  await until(".ghost-bar");
  await settle();
}

// Waits until the page has been drawn, and its colors and sizes have stopped changing.
async function settle() {
  scrollTo({ top: 0, behavior: "instant" });
  await untilDrawn();
  for (const transition of document.getAnimations()) transition.finish();
}

const sheet = new CSSStyleSheet();
function hide(selector) {
  sheet.replaceSync(selector ? `${selector} { opacity: 0 !important; transition: none !important; }` : "");
  document.adoptedStyleSheets = [sheet];
}

// A box of whole pixels, which reaches `margin` beyond the rectangle.
function boxOf(rectangle, margin) {
  const [x, y] = [Math.round(rectangle.left) - margin, Math.round(rectangle.top) - margin];
  return [x, y, Math.round(rectangle.right) + margin - x, Math.round(rectangle.bottom) + margin - y];
}

// Controls that are off may be faint.
const isExempt = element => element.closest(":disabled, [aria-disabled=true], .sr-only");

const markBoxes = selector => all(selector.replace("::before", "")).map(mark => boxOf(mark.getBoundingClientRect(), 1));

// Each line of text that shows in these elements.
function textBoxes(selector) {
  const found = [];
  for (const root of all(selector)) {
    const walker = document.createTreeWalker(root, NodeFilter.SHOW_TEXT);
    while (walker.nextNode()) {
      const node = walker.currentNode, range = new Range();
      if (!node.data.trim() || isExempt(node.parentElement)) continue;
      range.selectNode(node);
      for (const line of range.getClientRects()) found.push([node.data, boxOf(line, 0)]);
    }
  }
  return found;
}

// The pixels in each of these boxes of a picture, a row at a time, as 0xRRGGBB.
async function pixels(png, boxes) {
  const picture = await createImageBitmap(new Blob([Uint8Array.from(atob(png), letter => letter.charCodeAt(0))]));
  const canvas = new OffscreenCanvas(picture.width, picture.height).getContext("2d", { willReadFrequently: true });
  canvas.drawImage(picture, 0, 0);
  return boxes.map(box => {
    const { data } = canvas.getImageData(...box);
    return Array.from({ length: data.length / 4 }, (_, i) => data[4 * i] << 16 | data[4 * i + 1] << 8 | data[4 * i + 2]);
  });
}

// A selector for each kind of element that's drawn and has nothing in it.
function markKinds() {
  const nameOf = element => [element.localName, ...element.classList].join(".");
  const isMark = element => [...element.childNodes].every(node => node.nodeName == "title" || !node.textContent.trim() && !node.tagName);
  const isDrawn = element => { const box = element.getBoundingClientRect(); return box.width + box.height > 0; };
  const marks = all("main *").filter(element => isMark(element) && isDrawn(element) && !isExempt(element));
  const kinds = new Map(marks.map(mark => {
    const state = mark.closest("[aria-pressed]")?.ariaPressed ?? "";
    return [`${nameOf(mark.parentElement)} > ${nameOf(mark)} ${state}`, mark];
  }));
  return [...kinds].map(([name, mark], i) => {
    mark.dataset.kind = i;
    return [name, `[data-kind="${i}"]`];
  });
}

// At half speed the draft has a second moment, which isn't chosen.
async function slowDraft() {
  for (let i = 0; i < 5; i++) click("Slower");
  await until("#drafts .moment[aria-pressed=false]");
  await pause(50);
  await until(".forecast[aria-busy=false]");
}
