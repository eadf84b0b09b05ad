// Measures the page, or the sheet that's on top of it, and lists what a keeper couldn't read or press.
async function layoutFaults(textSize) {
  await new Promise(requestAnimationFrame);
  const faults = new Set();
  const html = document.documentElement;
  const sheet = [...document.querySelectorAll("dialog[open]")].at(-1);
  const front = sheet ?? document.querySelector(".watch");

  const all = selector => [...front.querySelectorAll(selector)].filter(isShown);
  const box = element => element.getBoundingClientRect();
  const name = element => `"${(element.ariaLabel ?? element.textContent).slice(0, 30)}"`;
  const isWithin = (inner, outer) => outer.left - 1 <= inner.left && inner.right <= outer.right + 1;

  // What's only for a screen reader is in a box of one pixel.
  function isShown(element) {
    for (let it = element; it; it = it.parentElement) {
      if (it.clientWidth == 1) return false;
    }
    return element.checkVisibility();
  }

  // A line of text has some room above and below its letters, which its neighbors may share.
  const overlap = (a, b, slack = 1) =>
    Math.min(a.right, b.right) - Math.max(a.left, b.left) > 1 &&
    Math.min(a.bottom, b.bottom) - Math.max(a.top, b.top) > slack;

  scrollTo(0, 0);
  for (const scroller of [html, front, ...all(".pages, [role=tablist]")]) {
    if (scroller.scrollWidth > scroller.clientWidth) faults.add("it scrolls sideways");
  }

  if (!sheet && all(".strip").length != 8) faults.add("there aren't eight traces");
  for (const strip of all(".strip")) {
    if (box(strip).width < 160) faults.add(`a trace is ${Math.floor(box(strip).width)} px wide`);
  }

  const controls = all("button, input, summary").map(element => ({ element, at: box(element) }));
  const lines = [];
  for (const element of all(":not(svg, svg *)")) {
    for (const node of element.childNodes) {
      if (node.nodeType != Node.TEXT_NODE || !node.data.trim()) continue;
      const range = new Range();
      range.selectNode(node);
      for (const at of range.getClientRects()) lines.push({ element, at });
      if (/^\w+$/.test(node.data) && range.getClientRects().length > 1) {
        faults.add(`${name(element)} is broken in two`);
      }

      // The smallest print is about three fifths of the chosen size, and a clam's name is all of it.
      const least = element.matches(".who b") ? textSize : textSize * 0.6;
      if (parseFloat(getComputedStyle(element).fontSize) < least) faults.add(`${name(element)} has shrunk`);
    }
  }

  for (const { element, at } of [...controls, ...lines]) {
    const holder = element.closest("button, .notice, .panel, td, dialog");
    if (!isWithin(at, box(html)) || (holder && !isWithin(at, box(holder)))) {
      faults.add(`${name(element)} is cut off`);
    }
  }

  // The logbook has a scroll bar of its own, so its older lines lie under whatever comes next.
  const pieces = [...controls, ...lines].filter(({ element }) => !element.closest(".pages"));
  for (const [i, a] of pieces.entries()) {
    for (const b of pieces.slice(0, i)) {
      if (!overlap(a.at, b.at, textSize / 3)) continue;
      if (a.element.contains(b.element) || b.element.contains(a.element)) continue;
      faults.add(`${name(a.element)} overlaps ${name(b.element)}`);
    }
  }

  for (const notice of all(".notice")) {
    if (box(notice).bottom > innerHeight) faults.add("the notice runs off the screen");
    for (const { element, at } of controls) {
      if (overlap(box(notice), at)) faults.add(`the notice covers ${name(element)}`);
    }
  }

  for (const button of all(".controls button, .tools button")) {
    const { x, y, width, height } = box(button);
    if (!button.contains(document.elementFromPoint(x + width / 2, y + height / 2))) {
      faults.add(`${name(button)} can't be pressed`);
    }
  }

  // What stays on the screen as the page scrolls is a bar that leaves room to play, or covers nothing.
  scrollTo(0, html.scrollHeight);
  for (const notice of all(".notice")) {
    const barEnd = box(notice.closest("header")).bottom;
    if (barEnd > innerHeight * 0.75) faults.add("the top bar fills the screen");
    if (box(notice).bottom > Math.max(barEnd, box(all(".desk")[0]).top)) {
      faults.add("the notice floats over the controls");
    }
  }

  return [...faults];
}
