#!/usr/bin/env node
// Plays the built page at phones' sizes, and checks that all that's needed is in view together. A
// Stet page test can measure a box, but can't tell what's covering it or cutting it off.
import assert from "node:assert/strict";
import { test } from "node:test";
import { largestHouse, openPage } from "./support/page.mjs";

// This runs in the page, and lists whatever a player needs but can't see. `labels` picks the buttons.
function findHidden(labels) {
  for (const animation of document.getAnimations()) {
    if (animation.effect.getTiming().iterations != Infinity) animation.finish();
  }

  const all = (selector) => [...document.querySelectorAll(selector)];
  const hidden = [];

  // At its middle and near each edge, the topmost thing has to belong to `owner`.
  function check(name, element, owner = element) {
    if (!element) return hidden.push(`${name} is missing`);
    const { left, top, right, bottom } = element.getBoundingClientRect();
    const [x, y] = [(left + right) / 2, (top + bottom) / 2];
    const points = [[x, y], [left + 1, y], [right - 1, y], [x, top + 1], [x, bottom - 1]];
    const isSeen = points.every((point) => owner.contains(document.elementFromPoint(...point)));
    const spills = element.matches("p, button") && element.scrollHeight > element.clientHeight + 1;
    if (!isSeen || spills) hidden.push(name);
  }

  const house = document.querySelector("[aria-label='The house']");
  check("the piano", document.querySelector(".piano"), house);
  for (const room of all(".room")) check(room.ariaLabel, room.querySelector(".paper"), room.parentNode);
  for (const door of all(".door")) {
    check(door.ariaLabel, door, house);
    const { width } = door.querySelector(".plaque circle").getBoundingClientRect();
    if (width < 15) hidden.push(`${door.ariaLabel} has a badge of ${width} pixels`);
  }

  for (const key of all(".key")) check(key.ariaLabel, key, key.parentNode);
  for (const part of all(".brackets li, .brackets .mark")) {
    check(`bracket ${part.textContent}`, part, part.closest(".brackets"));
  }

  check("the sentence", document.querySelector(".desk [role=status]"));
  check("the count of notes", document.querySelector(".tally strong"));
  for (const arrow of all(".pad button")) check(arrow.ariaLabel, arrow);

  // A disabled button may let the pointer through, to its row.
  for (const label of labels) {
    const button = all("button").find((button) => button.textContent.match(label));
    check(label, button, button?.parentNode);
  }

  if (scrollY > 0) hidden.push("the page has scrolled");
  if (document.documentElement.scrollWidth > innerWidth) hidden.push("the page is too wide");
  return hidden;
}

async function checkInView(page, labels, when) {
  const hidden = await page.run(findHidden, labels);
  assert.ok(hidden.length == 0, `${when}: ${hidden.join("; ")}`);
}

const indoors = ["Hint", "Undo"];
const inGarden = (house) => ["Stop|Play it back", ...(house < 12 ? ["Next house"] : [])];

const labelOf = (page, selector) => page.run((selector) => document.querySelector(selector)?.ariaLabel, selector);

const fullStorage = `Storage.prototype.setItem = () => { throw new DOMException("", "QuotaExceededError"); }`;

// Stet's look makes text and buttons larger on a touch screen.
const phones = [[844, 390], [740, 360], [360, 740]].flatMap((size) => [{ size, hasTouch: true }, { size, hasTouch: false }]);

for (const device of phones) {
  const phone = `${device.size.join(" by ")} with ${device.hasTouch ? "a finger" : "a mouse"}`;

  test(`at ${phone}, all that's needed is in view at every step of every house`, async (test) => {
    const page = await openPage(test, "/?house=1", device);
    assert.equal(await page.run(() => matchMedia("(pointer: coarse)").matches), device.hasTouch);
    for (let house = 1; house <= 12; house++) {
      if (house > 1) {
        await page.run(() => document.querySelector("#roll").scrollIntoView());
        await page.click("Next house");
      }
      while (!(await labelOf(page, ".verdict .stars"))) {
        await checkInView(page, indoors, `in house ${house}`);
        await page.click("Hint");
        await checkInView(page, indoors, `after a hint in house ${house}`);
        await page.click(await labelOf(page, ".hinted"));
      }
      await checkInView(page, inGarden(house), `in the garden of house ${house}`);
    }

    // The garden has more to say once every house has been left.
    for (let house = 1; house <= 12; house++) {
      await page.click(await labelOf(page, `nav button:nth-child(${house})`));
      await checkInView(page, inGarden(house), `back in the garden of house ${house}`);
    }

    await page.click("House 1, The Gatehouse", "Start over", "Roll right", "C3", "C4", "F4", "Roll right");
    await checkInView(page, inGarden(1), "with the longest verdict");
  });

  test(`at ${phone}, it's still in view with the longest tip, the longest hint and a warning`, async (test) => {
    const page = await openPage(test, "/?house=1", { ...device, script: fullStorage });
    await page.click("Roll right", "C3", "C3", "C3", "Hint");
    assert.match(await page.run(() => document.body.innerText), /isn't saving/);
    assert.match(await page.run(() => document.body.innerText), /you'd have to undo/);
    await checkInView(page, indoors, "indoors");
    await page.click("F3", "Roll right");
    await checkInView(page, inGarden(1), "in the garden");
  });

  test(`at ${phone}, it's in view all through the largest built house, with the longest names`, async (test) => {
    const page = await openPage(test, largestHouse("W".repeat(30)), { ...device, script: fullStorage });
    while (!(await labelOf(page, ".verdict .stars"))) {
      await checkInView(page, indoors, "indoors");
      await page.click("Hint");
      await page.waitFor(".hinted");
      await checkInView(page, indoors, "after a hint");
      await page.click(await labelOf(page, ".hinted"));
    }
    await checkInView(page, ["Stop|Play it back", "My houses"], "in the garden");
    assert.ok(await page.run(() => [...document.querySelectorAll("h2")].every((name) => name.scrollHeight <= name.clientHeight + 1)));

    await checkInView(await openPage(test, largestHouse("﷽".repeat(30)), device), indoors, "with the widest character");
  });

  test(`at ${phone}, it's still in view once a link is copied, and for the friend who opens it`, async (test) => {
    const page = await openPage(test, "/?house=1", { ...device, script: "navigator.clipboard.writeText = async () => {}" });
    await page.click("Roll right", "A4", "Roll right", "Copy link");
    assert.match(await page.run(() => document.body.innerText), /has been copied/);
    await checkInView(page, inGarden(1), "with a toast");

    const friend = await openPage(test, "/?house=12&route=RLooUyfoRtURLoDrRRoDR", device);
    await checkInView(friend, ["Play it back", "Try it yourself"], "from a link");
  });
}
