#!/usr/bin/env node
// Plays the built page at phones' sizes, and checks that all that's needed is in view together. A
// Stet page test can measure a box, but can't tell what's covering it or cutting it off.
import assert from "node:assert/strict";
import { test } from "node:test";
import { largestHouse, openPage } from "./support/page.mjs";
import { checkInView, fullStorage, phones } from "./support/phone.mjs";

const indoors = ["Hint", "Undo"];
const inGarden = (house) => ["Stop|Play it back", ...(house < 12 ? ["Next house"] : [])];

const labelOf = (page, selector) => page.run((selector) => document.querySelector(selector)?.ariaLabel, selector);

for (const phone of phones) {
  test(`at ${phone.label}, all that's needed is in view at every step of every house`, async (test) => {
    const page = await openPage(test, "/?house=1", phone);
    assert.equal(await page.run(() => matchMedia("(pointer: coarse)").matches), phone.hasTouch);
    for (let house = 1; house <= 12; house++) {
      if (house > 1) {
        await page.run(() => document.querySelector("#roll").scrollIntoView());
        await page.click("Next house");
      }
      while (!(await labelOf(page, ".verdict .stars"))) {
        await checkInView(page, indoors, `in house ${house}`);
        await page.click("Hint");
        await checkInView(page, indoors, `after a hint in house ${house}`);
        await page.click(await labelOf(page, ".hinted"));
      }
      await checkInView(page, inGarden(house), `in the garden of house ${house}`);
    }

    // The garden has more to say once every house has been left.
    for (let house = 1; house <= 12; house++) {
      await page.click(await labelOf(page, `nav button:nth-child(${house})`));
      await checkInView(page, inGarden(house), `back in the garden of house ${house}`);
    }

    await page.click("House 1, The Gatehouse", "Start over", "Roll right", "C3", "C4", "F4", "Roll right");
    await checkInView(page, inGarden(1), "with the longest verdict");
  });

  test(`at ${phone.label}, it's still in view with the longest tip, the longest hint and a warning`, async (test) => {
    const page = await openPage(test, "/?house=1", { ...phone, script: fullStorage });
    await page.click("Roll right", "C3", "C3", "C3", "Hint");
    assert.match(await page.run(() => document.body.innerText), /isn't saving/);
    assert.match(await page.run(() => document.body.innerText), /you'd have to undo/);
    await checkInView(page, indoors, "indoors");
    await page.click("F3", "Roll right");
    await checkInView(page, inGarden(1), "in the garden");
  });

  test(`at ${phone.label}, it's in view all through the largest built house, with the longest names`, async (test) => {
    const page = await openPage(test, largestHouse("W".repeat(30)), { ...phone, script: fullStorage });
    while (!(await labelOf(page, ".verdict .stars"))) {
      await checkInView(page, indoors, "indoors");
      await page.click("Hint");
      await page.waitFor(".hinted");
      await checkInView(page, indoors, "after a hint");
      await page.click(await labelOf(page, ".hinted"));
    }
    await checkInView(page, ["Stop|Play it back", "My houses"], "in the garden");
    assert.ok(await page.run(() => [...document.querySelectorAll("h2")].every((name) => name.scrollHeight <= name.clientHeight + 1)));

    await checkInView(await openPage(test, largestHouse("﷽".repeat(30)), phone), indoors, "with the widest character");
  });

  test(`at ${phone.label}, it's still in view once a link is copied, and for the friend who opens it`, async (test) => {
    const page = await openPage(test, "/?house=1", { ...phone, script: "navigator.clipboard.writeText = async () => {}" });
    await page.click("Roll right", "A4", "Roll right", "Copy link");
    assert.match(await page.run(() => document.body.innerText), /has been copied/);
    await checkInView(page, inGarden(1), "with a toast");

    const friend = await openPage(test, "/?house=12&route=RLooUyfoRtURLoDrRRoDR", phone);
    await checkInView(friend, ["Play it back", "Try it yourself"], "from a link");
  });
}
