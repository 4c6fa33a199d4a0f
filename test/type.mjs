#!/usr/bin/env node
// Uses the built page with nothing but a computer's keyboard. A Stet page test has only the US layout,
// and can't see what's scrolled or selected.
import assert from "node:assert/strict";
import { test } from "node:test";
import { keyNames, openPage } from "./support/page.mjs";

const shift = 8;

// `key` is what's written on the key, and `code` is where it is.
async function press(page, key, code, options = {}) {
  for (const type of ["rawKeyDown", "keyUp"]) {
    await page.send("Input.dispatchKeyEvent", { type, key, code, ...options });
  }
  await page.run(() => new Promise((resolve) => requestAnimationFrame(resolve)));
}

const newestNote = (page) => page.run(() => document.querySelector(".held li:last-child b").textContent);

test("E4 can be typed on a Dvorak keyboard, which has its full stop there", async (test) => {
  const page = await openPage(test, "/?house=1");
  await press(page, ".", "KeyE");
  assert.equal(await newestNote(page), "E4");
});

test("a key plays the note at its place, whatever a layout has written on it", async (test) => {
  const page = await openPage(test, "/?house=1");
  const places = [..."ZSXDCVGBHNJMQ2W3ER5T6Y7UI"].map((us) => (/\d/.test(us) ? `Digit${us}` : `Key${us}`));

  // These are what the common layouts have on those keys, without Shift.
  const written = [..."abcdefghijklmnopqrstuvwxyz0123456789.,;:'\"/\\-+=_<([«éèàüяς", "Dead"];
  for (const [i, key] of written.entries()) {
    await press(page, key, places[i % places.length]);
    assert.equal(await newestNote(page), keyNames[i % places.length], `the key that says ${key}`);
  }
});

test("a question mark gives a hint, even where it's above a note, as on a French keyboard", async (test) => {
  const page = await openPage(test, "/?house=1");
  await press(page, "?", "KeyM", { modifiers: shift });
  assert.equal(await page.run(() => document.querySelector(".hinted").ariaLabel), "Roll right");
  assert.equal(await newestNote(page), "G4");
});
