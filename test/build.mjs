#!/usr/bin/env node
// Builds a house in the built page. A Stet page test has no real second thread, so it can't tell
// whether the page freezes, and it can't tell what a finger would really land on.
import assert from "node:assert/strict";
import { test } from "node:test";
import { largestHouse, openPage } from "./support/page.mjs";
import { phones } from "./support/phone.mjs";

const textOf = (page, selector) => page.run((selector) => document.querySelector(selector).textContent, selector);

// Puts a finger on the middle of an element, after scrolling to it as a person would.
async function tap(page, selector) {
  const point = await page.run((selector) => {
    const element = document.querySelector(selector);
    element.scrollIntoView({ block: "nearest" });
    const { left, top, width, height } = element.getBoundingClientRect();
    return { x: left + width / 2, y: top + height * (element.role == "checkbox" ? 0.8 : 0.5) };
  }, selector);
  await page.send("Input.dispatchTouchEvent", { type: "touchStart", touchPoints: [point] });
  await page.send("Input.dispatchTouchEvent", { type: "touchEnd", touchPoints: [] });
  await page.run(() => new Promise((resolve) => setTimeout(resolve, 100)));
}

async function pick(page, label, choice) {
  await page.run((label, choice) => {
    const { control } = [...document.querySelectorAll("label")].find(({ textContent }) => textContent.startsWith(label));
    control.value = [...control.options].find(({ text }) => text == choice).value;
    for (const type of ["input", "change"]) control.dispatchEvent(new Event(type, { bubbles: true }));
    return new Promise((resolve) => requestAnimationFrame(resolve));
  }, label, choice);
}

const room = (place) => `.room[data-place='${place}'] .paper`;

async function openWorkshop(test, options) {
  const page = await openPage(test, largestHouse("W".repeat(30)), options);
  await page.click("Build", `Copy “${"W".repeat(30)}” as last played`);
  return page;
}

// Returns the longest time between two frames while the steps are taken, as a share of all their time.
async function longestFreeze(page, steps) {
  await page.run(() => {
    window.frameTimes = [performance.now()];
    (function note() {
      frameTimes.push(performance.now());
      requestAnimationFrame(note);
    })();
  });
  await steps();
  return page.run(() => {
    frameTimes.push(performance.now());
    return Math.max(...frameTimes.slice(1).map((time, i) => time - frameTimes[i])) / (frameTimes.at(-1) - frameTimes[0]);
  });
}

test("the page goes on while it works out the hardest house, and takes the next change at once", async (test) => {
  const page = await openWorkshop(test, { hasTouch: true });

  // Each set of these keys that the piano may have found is searched by itself.
  for (const [place, note] of [["0,2", "B♭3"], ["2,2", "C4"], ["3,2", "C♯4"]]) {
    await tap(page, `[role=checkbox][aria-label='${note}']`);
    await tap(page, room(place));
    await pick(page, "Lost key", note);
  }
  await tap(page, room("0,0"));
  await pick(page, "Stairs up", "1");
  await tap(page, room("3,0"));

  await pick(page, "Door to the garden", "6");
  assert.match(await textOf(page, ".standing"), /Working out/);
  await pick(page, "Door to the garden", "1");
  await page.waitFor(".standing b");
  assert.equal(await textOf(page, ".standing b"), "3 notes");

  const freeze = await longestFreeze(page, async () => {
    await pick(page, "Door to the garden", "6");
    await page.waitFor(".unreached");
  });
  assert.ok(freeze < 0.25, `one frame took ${freeze} of the time`);
  assert.equal(await page.run(() => document.querySelectorAll(".unreached").length), 1);
});

test("a hint in a built house is worked out on another thread", async (test) => {
  const script = `const { postMessage } = Worker.prototype;
    Worker.prototype.postMessage = function (...message) { window.jobs = (window.jobs ?? 0) + 1; postMessage.apply(this, message); };`;
  const page = await openPage(test, largestHouse("Manor"), { script });
  const before = await page.run(() => jobs);
  await page.click("Hint");
  await page.waitFor(".hinted");
  assert.ok((await page.run(() => jobs)) > before);
});

test("if that thread can't start, the page says so and offers nothing", async (test) => {
  const script = `window.Worker = class extends Worker { constructor(_, options) { super("/missing.js", options); } };`;
  const page = await openPage(test, largestHouse("Manor"), { script });
  assert.match(await textOf(page, ".desk [role=status]"), /couldn't be worked out/);
  await page.click("Build", "New house");
  await page.waitFor(".standing .answer:not(.waiting)");
  assert.match(await textOf(page, ".standing"), /couldn't be worked out/);
  assert.ok(await page.run(() => document.querySelector("main .primary").disabled));
});

for (const phone of phones.filter(({ hasTouch }) => hasTouch)) {
  test(`at ${phone.label}, every room and key can be reached, and a refusal is seen`, async (test) => {
    const page = await openWorkshop(test, phone);
    for (let i = 0; i < 12; i++) {
      const place = `${i % 4},${Math.floor(i / 4)}`;
      await tap(page, room(place));
      assert.equal(await page.run(() => document.querySelector(".room.here").dataset.place), place);
    }
    await tap(page, ".plot[data-place='-1,1']");
    assert.match(await textOf(page, ".sentence"), /four rooms across/);

    await pick(page, "Room", "attic");
    for (const note of await page.run(() => [...document.querySelectorAll("[role=checkbox]")].map((key) => key.ariaLabel))) {
      await tap(page, `[role=checkbox][aria-label='${note}']`);
    }
    assert.equal(await page.run(() => document.querySelectorAll("[aria-checked=false]").length), 25);

    await pick(page, "Lost key", "C5");
    await tap(page, "[role=checkbox][aria-label='C5']");
    assert.match(await textOf(page, ".sentence"), /can't both/);
    assert.ok(await page.run(() => {
      const sentence = document.querySelector(".sentence");
      const { left, top, width, height } = sentence.getBoundingClientRect();
      return document.elementFromPoint(left + width / 2, top + height / 2) == sentence;
    }));
    assert.ok(await page.run(() => document.documentElement.scrollWidth <= innerWidth));
  });
}
