#!/usr/bin/env node
// Checks that the longest tips can be read on a phone, and hide nothing that a player needs. A Stet
// page test can't tell what's covering a box or cutting it off.
import assert from "node:assert/strict";
import { test } from "node:test";
import { largestHouse, openPage } from "./support/page.mjs";
import { checkInView, fullStorage, phones } from "./support/phone.mjs";

// This runs in the page. It scrolls to the tip's first and last characters, as far as a person could.
function canReadBothEnds() {
  const tip = document.querySelector(".tip");
  const text = [...tip.childNodes].find((node) => node.nodeType == Node.TEXT_NODE && node.length > 0);
  return [0, text.length - 1].every((at) => {
    tip.scrollIntoView({ block: "center" });
    if (getComputedStyle(tip).overflowY == "auto") tip.scrollTop = at && tip.scrollHeight;
    const range = new Range();
    range.setStart(text, at);
    range.setEnd(text, at + 1);
    const { left, top, width, height } = range.getBoundingClientRect();
    return document.elementFromPoint(left + width / 2, top + height / 2) == tip;
  });
}

// The last takes the most bytes of any emoji, and so makes the longest link.
const letters = ["W", "家", "﷽", "👩🏻‍❤️‍💋‍👨🏿"];

for (const phone of phones) {
  for (const letter of letters) {
    test(`at ${phone.label}, a tip of 120 ${letter} can be read, and all that's needed is in view`, async (test) => {
      const tip = letter.repeat(120);
      const page = await openPage(test, largestHouse("W".repeat(30), tip), { ...phone, script: fullStorage });
      assert.equal(await page.run(() => document.querySelector(".tip").textContent), tip);
      await checkInView(page, ["Hint", "Undo"], "at the start");

      await page.click("C3", "C3", "Hint");
      await page.waitFor(".hinted");
      assert.match(await page.run(() => document.body.innerText), /isn't saving/);
      await checkInView(page, ["Hint", "Undo"], "with a hint and a warning");
      assert.ok(await page.run(canReadBothEnds));
    });
  }
}
