#!/usr/bin/env node
// Checks that "My houses" can be read and used on a phone, with the longest names and tips. A Stet
// page test can't tell what's covering a box or cutting it off.
import assert from "node:assert/strict";
import { test } from "node:test";
import { largestHouse, openPage } from "./support/page.mjs";
import { phones } from "./support/phone.mjs";

// This runs in the page. It returns the characters that show once a person has scrolled to each.
function readText(selector) {
  const element = document.querySelector(selector);
  const scroller = element.closest("dialog") ?? document.scrollingElement;
  const texts = document.createTreeWalker(element, NodeFilter.SHOW_TEXT);
  let seen = "";
  while (texts.nextNode()) {
    for (const { segment, index } of new Intl.Segmenter().segment(texts.currentNode.data)) {
      const range = new Range();
      range.setStart(texts.currentNode, index);
      range.setEnd(texts.currentNode, index + segment.length);
      scroller.scrollTop += range.getBoundingClientRect().top - innerHeight / 2;
      const { left, top, width, height } = range.getBoundingClientRect();
      const topmost = document.elementFromPoint(left + width / 2, top + height / 2);
      if (segment == " " || element.contains(topmost)) seen += segment;
    }
  }
  return seen;
}

// This runs in the page too. It lists the buttons that can't be reached, and what scrolls sideways.
function findFaults(selector) {
  const area = document.querySelector(selector);
  const scroller = area.closest("dialog") ?? document.scrollingElement;
  const faults = scroller.scrollWidth > scroller.clientWidth ? ["it scrolls sideways"] : [];
  for (const button of area.querySelectorAll("button")) {
    scroller.scrollTop += button.getBoundingClientRect().top - innerHeight / 2;
    const { left, top, right, height } = button.getBoundingClientRect();
    const y = top + Math.min(height, 40) / 2;
    const isReached = [left + 2, right - 2].every((x) => button.contains(document.elementFromPoint(x, y)));
    if (!isReached || button.scrollWidth > button.clientWidth) faults.push(button.textContent);
  }
  return faults;
}

for (const phone of phones) {
  for (const letter of ["W", "家", "﷽"]) {
    const name = letter.repeat(30);

    test(`at ${phone.label}, a name of 30 ${letter} doesn't hide "as last played"`, async (test) => {
      const page = await openPage(test, largestHouse(name), phone);
      await page.click("Build");
      assert.equal(await page.run(readText, ".copy"), `Copy “${name}” as last played`);
      assert.deepEqual(await page.run(findFaults, "main"), []);
    });

    test(`at ${phone.label}, a tip of 120 ${letter} can be read in the list and before deleting`, async (test) => {
      const tip = letter.repeat(120);
      const page = await openPage(test, largestHouse(name, tip), phone);
      await page.waitFor(".keeping button");
      await page.click("Keep this house", "Build");
      await page.run(() => document.querySelector(".toast button").click());
      await page.waitFor("body:not(:has(.toast))");
      assert.equal(await page.run(readText, "li .tip"), tip);
      assert.deepEqual(await page.run(findFaults, "main"), []);

      await page.click("Delete");
      await page.run(() => document.querySelector("dialog").getAnimations().forEach((opening) => opening.finish()));
      assert.equal(await page.run(readText, "dialog .tip"), tip);
      assert.deepEqual(await page.run(findFaults, "dialog"), []);
    });
  }
}
