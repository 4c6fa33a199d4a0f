#!/usr/bin/env node
// Takes pictures of the built page, and reads the keys and the doors from their pixels. The page
// tests stop at classes and attributes, which a style sheet could draw in any way.
import assert from "node:assert/strict";
import { test } from "node:test";
import { keyNames, openPage } from "./support/page.mjs";

// This runs in the page, and describes a picture of it as a player would.
async function describe(png) {
  const bytes = Uint8Array.from(atob(png), (letter) => letter.charCodeAt(0));
  const picture = await createImageBitmap(new Blob([bytes]));
  const pen = new OffscreenCanvas(picture.width, picture.height).getContext("2d");
  pen.drawImage(picture, 0, 0);
  const { data, width } = pen.getImageData(0, 0, picture.width, picture.height);

  // Every `step`th pixel of an element's box, starting that share of the way down it.
  function pixelsOf(element, { step = 1, from = 0 } = {}) {
    const box = element.getBoundingClientRect();
    const pixels = [];
    for (let y = Math.ceil(box.top + box.height * from); y < box.bottom - 1; y += step) {
      for (let x = Math.ceil(box.left); x < box.right - 1; x += step) {
        const [r, g, b] = data.slice((y * width + x) * 4, (y * width + x) * 4 + 3);
        pixels.push({ x, y, r, g, b, light: 0.3 * r + 0.6 * g + 0.1 * b });
      }
    }
    return pixels;
  }

  const all = (selector) => [...document.querySelectorAll(selector)];
  const share = (pixels, isCounted) => pixels.filter(isCounted).length / pixels.length;
  const isGold = ({ r, g, b }) => r > 200 && g > 150 && r - g > 35 && g - b > 80;
  const isPaleGold = ({ r, g, b }) => r > 200 && g > 180 && r - g > 12 && 35 < g - b && g - b <= 80;

  // A lost key shows its light only at the bottom, and a mark on a key may be gold itself.
  function finishOf(element) {
    const pixels = pixelsOf(element, { step: 5, from: 0.55 }).filter(({ x, y }) => {
      const topmost = document.elementFromPoint(x, y);
      return element.contains(topmost) && !topmost.matches(".mark");
    });
    const [gold, pale] = [share(pixels, isGold), share(pixels, isPaleGold)];
    if (gold < 0.05 && pale < 0.05) return "unlit";
    if (gold > 0.2 && pale > 0.2) return "striped";
    return gold > 0.5 ? "gold" : `unclear (${gold}, ${pale})`;
  }

  // An open door shows the lit doorway behind it, and its plaque lights up.
  function stateOf(door) {
    const doorway = share(pixelsOf(door.querySelector(".doorway")), ({ light }) => light > 220);
    const plaque = share(pixelsOf(door.querySelector(".plaque circle")), ({ light }) => light > 130);
    if (doorway > 0.35 && plaque > 0.5) return "open";
    return doorway < 0.05 && plaque < 0.5 ? "shut" : `unclear (${doorway}, ${plaque})`;
  }

  // A number can be read if something in the middle of its badge stands out from the rest.
  function numberOn(badge, text) {
    const box = badge.getBoundingClientRect();
    const lights = pixelsOf(badge)
      .filter(({ x, y }) => Math.hypot(x - box.x - box.width / 2, y - box.y - box.height / 2) < box.width / 3)
      .map(({ light }) => light);
    return Math.max(...lights) - Math.min(...lights) > 70 ? text : "?";
  }

  // Every room has a little blue in it, if only a window or a door's badge.
  function colorOf(room) {
    const blue = share(pixelsOf(room.querySelector(".paper"), { step: 3 }), ({ r, g, b }) => b - r > 40 && b - g > 35);
    return blue > 0.3 ? "blue" : blue < 0.2 ? "not blue" : `unclear (${blue})`;
  }

  // These are for a white key, whose front isn't hidden by any black one.
  const isIvory = (key) => share(pixelsOf(key, { step: 3, from: 0.6 }), ({ b }) => b > 200) > 0.4;
  const isOutlined = (key) => share(pixelsOf(key, { from: 0.6 }), ({ r, g }) => g - r > 100) > 0.05;
  const whiteKeys = (isChosen) => all(".key:not(.black)").filter(isChosen).map((key) => key.ariaLabel);

  const keys = all(".key").map((key) => [key.ariaLabel, finishOf(key)]);
  return {
    keys: Object.fromEntries(keys.filter(([, finish]) => finish != "unlit")),
    ivoryKeys: whiteKeys(isIvory),
    outlinedKeys: whiteKeys(isOutlined),
    heldNotes: all(".held li").map(finishOf),
    doors: all(".door").map((door) =>
      `${numberOn(door.querySelector(".plaque circle"), door.textContent)} ${stateOf(door)}`),
    rooms: all(".room:not(.garden)").map((room) => [room.ariaLabel.match(/The (\w+)/)[1], colorOf(room)]),
    brackets: all(".brackets .mark").map((mark) => numberOn(mark, mark.textContent)),
    marksOnKeys: all(".key .mark").map((mark) => numberOn(mark, mark.textContent)),
  };
}

// Whatever is still sliding or fading is first taken to its end.
const settle = (page) =>
  page.run(() => {
    for (const animation of document.getAnimations()) {
      if (animation.effect.getTiming().iterations != Infinity) animation.finish();
    }
  });

async function glance(page) {
  const { data } = await page.send("Page.captureScreenshot", { optimizeForSpeed: true });
  return page.run(describe, data);
}

async function look(page) {
  await settle(page);
  return glance(page);
}

// This runs in the page. Nothing is hurried, and it's all frozen so that the picture can't be late.
async function freezeAfter(ms) {
  await Promise.allSettled(document.getAnimations().map((animation) => animation.ready));
  await new Promise((resolve) => setTimeout(resolve, ms));
  for (const animation of document.getAnimations()) animation.pause();
}

// This runs in the page, and lists whatever will take longer than that to show a chord. Only a hint's
// outline may go on.
function slowerThan(ms) {
  const parts = [...document.querySelectorAll(".keyboard, .held, .door")];
  return document.getAnimations()
    .filter(({ effect: { target } }) => parts.some((part) => part.contains(target) || target.contains(part)))
    .filter(({ effect, animationName }) => effect.getComputedTiming().endTime > ms && animationName != "beckon")
    .map(({ effect, transitionProperty, animationName }) =>
      `${transitionProperty ?? animationName} of ${effect.target.localName}.${effect.target.classList}`);
}

for (const [device, size] of [["a desktop", [1280, 800]], ["a phone", [360, 740]], ["a phone on its side", [740, 360]]]) {
  test(`on ${device}, every key is gold while it's held, and striped when it goes next`, async (test) => {
    const page = await openPage(test, "/?house=1", { size });
    let chord = ["C4", "E4", "G4"];

    // The first two keys come round again, so that the last two get to be the oldest.
    for (const name of [...keyNames, "C3", "C♯3"]) {
      await page.click(name);
      chord = [chord[1], chord[2], name];
      assert.deepEqual((await look(page)).keys, { [chord[0]]: "striped", [chord[1]]: "gold", [name]: "gold" });
    }
  });

  test(`on ${device}, a note shows on a lost key, in a hushed room and in the garden`, async (test) => {
    const lost = await openPage(test, "/?house=6", { size });
    assert.deepEqual((await look(lost)).keys, { E4: "striped", C4: "gold", A3: "gold" });
    await lost.click("Roll upstairs");
    assert.deepEqual((await look(lost)).keys, { "A♭4": "striped", E4: "gold", "C♯4": "gold" });

    const hushed = await openPage(test, "/?house=3", { size });
    await hushed.click("Roll right", "C4", "G4", "Roll right");
    assert.deepEqual((await look(hushed)).keys, { E4: "striped", C4: "gold", G4: "gold" });

    const garden = await openPage(test, "/?house=1&route=RvR", { size });
    assert.deepEqual((await look(garden)).keys, { E4: "striped", G4: "gold", A4: "gold" });
  });

  test(`on ${device}, a door is drawn open just while two held notes are its number apart`, async (test) => {
    const page = await openPage(test, "/?house=2", { size });
    assert.deepEqual((await look(page)).doors, ["4 shut", "9 shut", "7 shut", "3 open"]);
    await page.click("A4");
    assert.deepEqual((await look(page)).doors, ["4 open", "9 open", "7 shut", "3 shut"]);
    await page.click("D4");
    assert.deepEqual((await look(page)).doors, ["4 open", "9 shut", "7 open", "3 open"]);

    // The largest house is drawn the smallest. It starts with C4, A4 and F3.
    const manor = await openPage(test, "/?house=12", { size });
    assert.deepEqual((await look(manor)).doors, [
      "7 open", "10 shut", "2 shut", "9 open", "8 shut", "3 shut", "6 shut",
    ]);
  });

  test(`on ${device}, the keys and the doors look right half a second after a note`, async (test) => {
    const page = await openPage(test, "/?house=2", { size });
    await page.click("A4");
    await page.run(freezeAfter, 500);
    const { keys, doors } = await glance(page);
    assert.deepEqual(keys, { C4: "striped", F4: "gold", A4: "gold" });
    assert.deepEqual(doors, ["4 open", "9 open", "7 shut", "3 shut"]);
  });

  test(`on ${device}, no key, bracket or door takes over half a second to follow any kind of move`, async (test) => {
    const page = await openPage(test, "/?house=1", { size });
    const acts = [
      "C♯4", "F♯3", "B♭3", "E4", "Undo", "Start over", "Undo", // Black keys and white
      "House 3, Nursery Cottage", "Roll right", "C4", "G4", "Roll right", "C4", // A hushed room
      "House 7, Lost Property", "C4", "A3", "Hint", "Roll upstairs", "A4", "Roll left", // A loose key
      "Roll right", "Roll downstairs", "C5", "Roll right", "Roll right", "Stop", "Play it back", "Next house",
    ];
    for (const label of acts) {
      await page.click(label);
      assert.deepEqual([label, await page.run(slowerThan, 500)], [label, []]);
      await settle(page);
    }
  });

  test(`on ${device}, a key that's lost is dark, and one that a hint suggests is outlined`, async (test) => {
    const page = await openPage(test, "/?house=5", { size });

    // The piano has C4 too, but that's held.
    const { ivoryKeys, outlinedKeys } = await look(page);
    assert.deepEqual([ivoryKeys, outlinedKeys], [["A3", "B4", "C5"], []]);
    await page.click("Roll right", "Hint");
    assert.deepEqual((await look(page)).outlinedKeys, ["A3"]);
  });

  test(`on ${device}, the nursery looks blue, and the keys dim once the piano is in it`, async (test) => {
    const page = await openPage(test, "/?house=3", { size });
    const rooms = [["kitchen", "not blue"], ["parlor", "not blue"], ["nursery", "blue"]];
    const outside = await look(page);
    await page.click("Roll right", "C4", "G4", "Roll right");
    const inside = await look(page);
    assert.deepEqual([outside.rooms, inside.rooms], [rooms, rooms]);
    assert.deepEqual([outside.ivoryKeys.includes("C3"), inside.ivoryKeys], [true, []]);
  });

  test(`on ${device}, a room looks blue just when somebody is asleep in it, by night and by day`, async (test) => {
    async function checkRooms(page) {
      const { rooms } = await look(page);
      assert.deepEqual(rooms, rooms.map(([kind]) => [kind, /nursery|bedroom|snug/.test(kind) ? "blue" : "not blue"]));
    }

    const page = await openPage(test, "/?house=1", { size });
    for (const house of await page.run(() => [...document.querySelectorAll("nav button")].map((button) => button.ariaLabel))) {
      await page.click(house);
      await checkRooms(page);
    }

    // The piano lights each kind of hushed room in turn, and then the sun comes up.
    await page.click("House 10, Penrose Lodge", "F3", "C4");
    for (const label of ["Roll upstairs", "Roll right", "Roll downstairs"]) {
      await page.click(label);
      await checkRooms(page);
    }
    await checkRooms(await openPage(test, "/?house=12&route=RLooUyfoRtURLoDrRRoDR", { size }));
  });

  test(`on ${device}, the distances can be read, and the oldest held note stands out`, async (test) => {
    const { brackets, marksOnKeys, heldNotes } = await look(await openPage(test, "/?house=1", { size }));
    assert.deepEqual(brackets, ["4", "3", "7"]);
    assert.deepEqual(marksOnKeys, ["5", "4", "5", "4", "4", "5", "4", "5"]);
    assert.deepEqual(heldNotes, ["striped", "gold", "gold"]);
  });
}

// A high-contrast theme has the browser replace the page's colors and backgrounds with its own.
const forceColors = (page) =>
  page.send("Emulation.setEmulatedMedia", { features: [{ name: "forced-colors", value: "active" }] });

test("in a high-contrast theme, a lost key is still dark", async (test) => {
  const page = await openPage(test, "/?house=5");
  await forceColors(page);
  assert.deepEqual((await look(page)).ivoryKeys, ["A3", "B4", "C5"]);
});

// How everything in each part is painted. Borders are left out, since the theme may add its own.
async function paintOf(page, parts) {
  await settle(page);
  return page.run((parts) => parts.map((part) =>
    [...document.querySelectorAll(`${part} *`)].map((element) => {
      const { color, backgroundColor, backgroundImage, boxShadow } = getComputedStyle(element);
      return [color, backgroundColor, backgroundImage, boxShadow];
    }).join()), parts);
}

test("a high-contrast theme leaves alone every part that speaks in color", async (test) => {
  const page = await openPage(test, "/?house=5");
  await page.click("Roll right", "A3");
  const finished = await openPage(test, "/?house=1");
  await finished.click("Roll right", "C3", "C4", "F4", "Roll right", "Stop");

  const changed = [];
  for (const [shown, parts] of [[page, [".keys", ".brackets", ".desk", "#roll"]], [finished, ["nav", ".verdict"]]]) {
    const usual = await paintOf(shown, parts);
    await forceColors(shown);
    const forced = await paintOf(shown, parts);
    changed.push(...parts.filter((_, i) => forced[i] != usual[i]));
  }
  assert.deepEqual(changed, []);
});

test("every chord's name fits its bar on the roll", async (test) => {
  // A name depends only on the notes' letters and their order, so these chords cover them.
  const letter = (key) => String.fromCharCode(97 + key);
  let notes = "";
  for (let low = 0; low < 12; low++) {
    for (let middle = low; middle < low + 12; middle++) {
      for (let high = middle; high < Math.min(middle + 12, keyNames.length); high++) {
        notes += letter(low) + letter(middle) + letter(high);
      }
    }
  }

  const page = await openPage(test, `/?house=1&route=R${notes}mrR`);
  const names = await page.run(() =>
    [...document.querySelectorAll("#roll b")].map((name) => [name.textContent, name.scrollWidth > name.clientWidth]));
  assert.equal(names.length, notes.length + 3);
  assert.deepEqual([...new Set(names.filter(([, isTooWide]) => isTooWide).map(([name]) => name))], []);
});
