// The phones that the page has to fit, and what a player has to see on them.
import assert from "node:assert/strict";

// This runs in the page, and lists whatever a player needs but can't see. `labels` picks the buttons.
function findHidden(labels) {
  for (const animation of document.getAnimations()) {
    if (animation.effect.getTiming().iterations != Infinity) animation.finish();
  }

  const all = (selector) => [...document.querySelectorAll(selector)];
  const hidden = [];

  // At its middle and near each edge, the topmost thing has to belong to `owner`.
  function check(name, element, owner = element) {
    if (!element) return hidden.push(`${name} is missing`);
    const { left, top, right, bottom } = element.getBoundingClientRect();
    const [x, y] = [(left + right) / 2, (top + bottom) / 2];
    const points = [[x, y], [left + 1, y], [right - 1, y], [x, top + 1], [x, bottom - 1]];
    const isSeen = points.every((point) => owner.contains(document.elementFromPoint(...point)));
    const spills = element.matches("p, button") && element.scrollHeight > element.clientHeight + 1;
    if (!isSeen || spills) hidden.push(name);
  }

  const house = document.querySelector("[aria-label='The house']");
  check("the piano", document.querySelector(".piano"), house);
  for (const room of all(".room")) check(room.ariaLabel, room.querySelector(".paper"), room.parentNode);
  for (const door of all(".door")) {
    check(door.ariaLabel, door, house);
    const { width } = door.querySelector(".plaque circle").getBoundingClientRect();
    if (width < 15) hidden.push(`${door.ariaLabel} has a badge of ${width} pixels`);
  }

  for (const key of all(".key")) check(key.ariaLabel, key, key.parentNode);
  for (const part of all(".brackets li, .brackets .mark")) {
    check(`bracket ${part.textContent}`, part, part.closest(".brackets"));
  }

  check("the sentence", document.querySelector(".desk [role=status]"));
  check("the count of notes", document.querySelector(".tally strong"));
  for (const arrow of all(".pad button")) check(arrow.ariaLabel, arrow);

  // A disabled button may let the pointer through, to its row.
  for (const label of labels) {
    const button = all("button").find((button) => button.textContent.match(label));
    check(label, button, button?.parentNode);
  }

  if (scrollY > 0) hidden.push("the page has scrolled");
  if (document.documentElement.scrollWidth > innerWidth) hidden.push("the page is too wide");
  return hidden;
}

export async function checkInView(page, labels, when) {
  const hidden = await page.run(findHidden, labels);
  assert.ok(hidden.length == 0, `${when}: ${hidden.join("; ")}`);
}

export const fullStorage = `Storage.prototype.setItem = () => { throw new DOMException("", "QuotaExceededError"); }`;

// Stet's look makes text and buttons larger on a touch screen.
export const phones = [[844, 390], [740, 360], [360, 740]].flatMap((size) =>
  [true, false].map((hasTouch) => ({ size, hasTouch, label: `${size.join(" by ")} with ${hasTouch ? "a finger" : "a mouse"}` })));
