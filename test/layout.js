// Judges the page's layout, for large_text.py. Each fault is a line of words.
const all = selector => [...document.querySelectorAll(selector)];
const parts = () => all(".dock, .top, .served");
const boxOf = element => element.getBoundingClientRect();
const nameOf = element => `"${element.ariaLabel || element.innerText || element.tagName}"`;

// A line's box is a little taller than its letters, and may overlap its neighbor's by that much.
function wordsIn(element) {
  const walker = document.createTreeWalker(element, NodeFilter.SHOW_TEXT), lines = [];
  while (walker.nextNode()) {
    const node = walker.currentNode, range = new Range();
    if (!node.data.trim()) continue;
    range.selectNode(node);
    const size = parseFloat(getComputedStyle(node.parentElement).fontSize);
    for (const { x, y, width, height } of range.getClientRects()) {
      const box = new DOMRect(x, y + (height - size) / 2, width, size);
      lines.push({ name: `"${node.data}"`, box, size });
    }
  }
  return lines;
}

const slack = 0.5;
const isInside = (a, b) => a.left >= b.left - slack && a.right <= b.right + slack
  && a.top >= b.top - slack && a.bottom <= b.bottom + slack;
const overlap = (a, b) => a.left < b.right - slack && b.left < a.right - slack
  && a.top < b.bottom - slack && b.top < a.bottom - slack;

// Everything in a part has to be inside it and on the screen, with nothing over anything else.
function* faultsIn(part) {
  const controls = [...part.querySelectorAll("button, input")];
  const words = wordsIn(part), screen = new DOMRect(0, 0, innerWidth, innerHeight);
  const things = controls.map(control => ({ name: nameOf(control), box: boxOf(control) }));
  for (const control of controls) {
    for (const { name, box } of wordsIn(control)) {
      if (!isInside(box, boxOf(control))) yield `${name} spills out of its button`;
    }
  }
  if (!isInside(boxOf(part), screen)) yield `the ${part.className} is off the screen`;
  for (const { name, box } of [...things, ...words]) {
    if (!isInside(box, boxOf(part))) yield `${name} is outside the ${part.className}`;
    if (!isInside(box, screen)) yield `${name} is off the screen`;
  }
  const labels = new Set(controls.flatMap(wordsIn).map(line => line.name));
  for (const group of [words, [...things, ...words.filter(line => !labels.has(line.name))]]) {
    for (const [index, one] of group.entries()) {
      for (const other of group.slice(index + 1)) {
        if (overlap(one.box, other.box)) yield `${one.name} overlaps ${other.name}`;
      }
    }
  }
}

// A dialog may scroll down, but nothing in it may be cut off at the side.
function* faultsInDialog(dialog) {
  const [left, right] = [boxOf(dialog).left, boxOf(dialog).right];
  for (const control of dialog.querySelectorAll("button, input, textarea")) {
    if (boxOf(control).left < left || boxOf(control).right > right) yield `${nameOf(control)} is cut off`;
  }
  for (const box of [dialog, ...dialog.querySelectorAll("div, button")]) {
    if (box.scrollWidth > box.clientWidth) yield `${nameOf(box).slice(0, 40)} is too wide`;
  }
}

function faults() {
  const dialog = all("dialog").at(-1);
  if (dialog) return [...faultsInDialog(dialog)];

  const found = parts().flatMap(part => [...faultsIn(part)]);
  for (const box of all("html, .served")) {
    if (box.scrollWidth > box.clientWidth || box.scrollHeight > box.clientHeight) {
      found.push(`the ${box.className || "page"} scrolls`);
    }
  }
  return [...new Set(found), ...streetFaults()];
}

// The camera keeps its promises on a canvas of 320 by 200, with 0.26 of its height for the sign.
function streetFaults() {
  const street = boxOf(document.querySelector(".stage > canvas"));
  return [
    street.width < 320 || street.height < Math.max(200, innerHeight / 2) ? "the street is too small" : [],
    all(".sign, .tools").some(box => boxOf(box).bottom > 0.26 * street.height) ? "the sign is too low" : [],
  ].flat();
}

const textSizes = () => Object.fromEntries(parts().flatMap(wordsIn).map(line => [line.name, line.size]));
