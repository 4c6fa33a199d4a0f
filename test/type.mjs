#!/usr/bin/env node
// Uses the built page with nothing but a computer's keyboard. A Stet page test has only the US layout,
// and can't see what's scrolled or selected.
import assert from "node:assert/strict";
import { test } from "node:test";
import { keyNames, openPage } from "./support/page.mjs";

const shift = 8;

// `key` is what's written on the key, and `code` is where it is.
async function press(page, key, code, options = {}) {
  for (const type of ["rawKeyDown", "keyUp"]) {
    await page.send("Input.dispatchKeyEvent", { type, key, code, ...options });
  }
  await page.run(() => new Promise((resolve) => requestAnimationFrame(resolve)));
}

const newestNote = (page) => page.run(() => document.querySelector(".held li:last-child b").textContent);

test("E4 can be typed on a Dvorak keyboard, which has its full stop there", async (test) => {
  const page = await openPage(test, "/?house=1");
  await press(page, ".", "KeyE");
  assert.equal(await newestNote(page), "E4");
});

test("a key plays the note at its place, whatever a layout has written on it", async (test) => {
  const page = await openPage(test, "/?house=1");
  const places = [..."ZSXDCVGBHNJMQ2W3ER5T6Y7UI"].map((us) => (/\d/.test(us) ? `Digit${us}` : `Key${us}`));

  // These are what the common layouts have on those keys, without Shift.
  const written = [..."abcdefghijklmnopqrstuvwxyz0123456789.,;:'\"/\\-+=_<([«éèàüяς", "Dead"];
  for (const [i, key] of written.entries()) {
    await press(page, key, places[i % places.length]);
    assert.equal(await newestNote(page), keyNames[i % places.length], `the key that says ${key}`);
  }
});

test("a question mark gives a hint, even where it's above a note, as on a French keyboard", async (test) => {
  const page = await openPage(test, "/?house=1");
  await press(page, "?", "KeyM", { modifiers: shift });
  assert.equal(await page.run(() => document.querySelector(".hinted").ariaLabel), "Roll right");
  assert.equal(await newestNote(page), "G4");
});

// These run in the page. A scroller is known by its place in this list.
function findScrollers() {
  window.scrollers = [document.scrollingElement, ...document.body.querySelectorAll("*")].flatMap((element) => {
    const style = getComputedStyle(element);
    const scrolls = (overflow) => element == document.scrollingElement || ["auto", "scroll"].includes(overflow);
    return [
      scrolls(style.overflowX) && { element, at: "scrollLeft", end: element.scrollWidth - element.clientWidth },
      scrolls(style.overflowY) && { element, at: "scrollTop", end: element.scrollHeight - element.clientHeight },
    ].filter((scroller) => scroller.end > 1);
  });
  return scrollers.map(({ element, at, end }) => ({ name: element.id || element.localName, at, end }));
}

function focusIn(index) {
  const { element } = scrollers[index];
  (element.matches("[tabindex='0']") ? element : element.querySelector("button:enabled")).focus();
}

async function scrolledBy(index) {
  await new Promise((resolve) => setTimeout(resolve, 100));
  const { element, at } = scrollers[index];
  return element[at];
}

const scrollKeys = {
  scrollLeft: [["ArrowLeft", 37], ["ArrowRight", 39]],
  scrollTop: [["PageUp", 33], ["PageDown", 34]],
};

for (const size of [[864, 512], [740, 360]]) {
  test(`at ${size.join(" by ")}, keys scroll whatever a wheel can, from end to end`, async (test) => {
    const page = await openPage(test, "/?house=1", { size });
    await page.click(...keyNames.slice(0, 14));
    const scrollers = await page.run(findScrollers);
    assert.ok(scrollers.some(({ name }) => name == "roll"));

    for (const [index, { name, at, end }] of scrollers.entries()) {
      await page.run(focusIn, index);
      const [back, forward] = scrollKeys[at];
      for (const [[key, windowsVirtualKeyCode], goal] of [[forward, end], [back, 0], [forward, end]]) {
        for (let presses = 0; Math.abs((await page.run(scrolledBy, index)) - goal) > 1; presses++) {
          assert.ok(presses < 40, `${key} doesn't scroll the ${name}`);
          await press(page, key, key, { windowsVirtualKeyCode });
        }
      }
    }
  });
}

// A toast can take the focus while a dialog is open, and the focus can be nowhere.
test("keys do nothing to the game while the rules are open, wherever the focus is", async (test) => {
  const page = await openPage(test, "/?house=1", { script: "navigator.clipboard.writeText = async () => {}" });
  await page.click("Roll right", "A4", "Roll right", "Copy link", "Rules");
  await page.run(() => document.querySelector(".toast button").focus());
  await press(page, "Backspace", "Backspace");
  await press(page, "z", "KeyZ");
  assert.equal(await newestNote(page), "A4");
  await page.run(() => document.activeElement.blur());
  await press(page, "Backspace", "Backspace");
  await press(page, "z", "KeyZ");
  assert.equal(await newestNote(page), "A4");
});

// A page that isn't served by HTTPS has no clipboard.
test("a link that the page can't copy is selected, for the player to copy", async (test) => {
  const page = await openPage(test, "/?house=1", { script: "delete Navigator.prototype.clipboard" });
  await page.click("Roll right", "A4", "Roll right", "Copy link");
  const selected = await page.run(async () => {
    while (!/by hand/.test(document.body.textContent)) await new Promise((resolve) => setTimeout(resolve, 20));
    await new Promise((resolve) => requestAnimationFrame(resolve));
    const { value = "", selectionStart, selectionEnd } = document.activeElement;
    return value.slice(selectionStart, selectionEnd);
  });
  assert.match(selected, /^http:.*\/\?house=1&route=RvR$/);
});
