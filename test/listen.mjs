#!/usr/bin/env node
// Records what the built page's synthesizer really plays, and names the pitches in the recording.
import assert from "node:assert/strict";
import { test } from "node:test";
import { keyNames, openPage } from "./support/page.mjs";

const sampleRate = 24000;
const tapeSeconds = 30;

// This runs in the page. Its sound goes to a tape, and both that and its timers move only when
// `tape.advance` is called, so a slow machine records just what a fast one does.
function installTape(sampleRate, tapeSeconds) {
  const context = new (class extends OfflineAudioContext {
    get state() { return tape.isAsleep ? "suspended" : "running"; }
    async resume() { tape.isAsleep = false; }

    // A real context's clock runs on while the page works, so no two readings are the same.
    get currentTime() { return super.currentTime + 0.001 * readings++; }
  })(1, tapeSeconds * sampleRate, sampleRate);
  window.AudioContext = function () { return context; };

  const timers = new Map();
  let recording, lastTimer = 0, now = 0, readings = 0;
  performance.now = () => now;
  window.clearTimeout = (id) => timers.delete(id);
  window.setTimeout = (run, delay = 0) => {
    timers.set(++lastTimer, { run, due: now + delay });
    return lastTimer;
  };

  function roll() {
    if (recording) OfflineAudioContext.prototype.resume.call(context);
    else recording = context.startRendering();
  }

  window.tape = {
    isAsleep: false,

    // Returns how many seconds have been recorded.
    async advance(ms) {
      for (const end = now + ms; now < end; ) {
        now += 20;
        const paused = context.suspend(now / 1000);
        roll();
        await paused;
        readings = 0;
        for (const [id, { run, due }] of [...timers]) {
          if (due > now || !timers.delete(id)) continue;
          run();
          await new Promise((resolve) => requestAnimationFrame(resolve));
        }
      }
      return now / 1000;
    },

    async finish(clips) {
      roll();
      const samples = (await recording).getChannelData(0);
      return clips.map((clip) => [...samples.slice(...clip)]);
    },
  };
}

async function startRecording(test, address, script = "") {
  const page = await openPage(test, address, { script: `(${installTape})(${sampleRate}, ${tapeSeconds}); ${script}` });
  const clips = [];
  const wait = (ms) => page.run((ms) => tape.advance(ms), ms);
  return {
    ...page,
    wait,

    async record(ms) {
      const end = await wait(ms);
      clips.push([end - ms / 1000, end].map((time) => Math.round(time * sampleRate)));
    },

    // Lets the last chord's echo die away, and records half a second of this one.
    async recordChord() {
      await wait(600);
      await this.record(500);
    },

    // The samples of each clip that was recorded.
    finish: () => page.run((clips) => tape.finish(clips), clips),
  };
}

// Pitches are counted in semitones from C3, the lowest key. A4 is 21, and is 440 hertz.
const hertz = (pitch) => 440 * 2 ** ((pitch - 21) / 12);

// How strong each pitch is in the clip, every twentieth of a semitone, from C2 to C6. This is
// Goertzel's algorithm, on a clip that's faded in and out to keep neighboring pitches apart.
function spectrum(clip) {
  const faded = Float64Array.from(clip, (sample, i) => sample * Math.sin((Math.PI * i) / clip.length) ** 2);
  return Array.from({ length: 48 * 20 + 1 }, (_, step) => {
    const pitch = step / 20 - 12;
    const turn = 2 * Math.cos((2 * Math.PI * hertz(pitch)) / sampleRate);
    let last = 0, older = 0;
    for (let i = 0; i < faded.length; i++) {
      const next = faded[i] + turn * last - older;
      older = last;
      last = next;
    }
    return { pitch, level: (4 * Math.sqrt(last ** 2 + older ** 2 - turn * last * older)) / clip.length };
  });
}

const loudest = (bands) => bands.reduce((a, b) => (b.level > a.level ? b : a));
const peak = (clip) => clip.reduce((most, sample) => Math.max(most, Math.abs(sample)), 0);

function isOvertone(band, note) {
  const ratio = hertz(band.pitch) / hertz(note.pitch);
  return ratio > 1.5 && Math.abs(ratio / Math.round(ratio) - 1) < 0.01 && band.level < note.level;
}

// A pitch that's over ten cents out of tune has no name.
function nameOf({ pitch }) {
  const isInTune = Math.abs(pitch - Math.round(pitch)) < 0.11;
  return (isInTune && keyNames[Math.round(pitch)]) || `${hertz(pitch).toFixed(1)} Hz`;
}

// The notes in a clip, from the lowest up. They're the peaks of its spectrum that are at least a
// twentieth of the highest, and aren't the fainter overtones of a lower note.
function notesIn(clip) {
  const bands = spectrum(clip);
  const threshold = Math.max(loudest(bands).level / 20, 0.002);
  const notes = [];
  for (const [i, band] of bands.entries()) {
    const isPeak = band.level >= threshold && band == loudest(bands.slice(Math.max(i - 10, 0), i + 11));
    if (isPeak && !notes.some((note) => isOvertone(band, note))) notes.push(band);
  }
  return notes.map(nameOf).join(" ");
}

test("every key sounds the note that's written on it", async (test) => {
  const piano = await startRecording(test, "/?house=1");
  for (const name of keyNames) {
    await piano.click(name, name, name);
    await piano.recordChord();
  }
  assert.deepEqual((await piano.finish()).map(notesIn), keyNames);
});

test("a new note damps the oldest, so that three ring and no more", async (test) => {
  const piano = await startRecording(test, "/?house=1");
  for (const label of ["A4", "F3", "B3", "Undo", "Start over"]) {
    await piano.click(label);
    await piano.recordChord();
  }
  assert.deepEqual((await piano.finish()).map(notesIn), [
    "E4 G4 A4", "F3 G4 A4", "F3 B3 A4", "F3 G4 A4", "C4 E4 G4",
  ]);
});

// Undo strikes the three notes one after another, so the two that are alike start apart.
test("a note that's held twice doesn't cancel itself out, on any key", async (test) => {
  const piano = await startRecording(test, "/?house=1");
  const chords = [];
  for (const [pitch, name] of keyNames.entries()) {
    const other = keyNames[pitch < 12 ? pitch + 5 : pitch - 5];
    await piano.click(name, name, other, other, "Undo");
    await piano.recordChord();
    chords.push(pitch < 12 ? `${name} ${other}` : `${other} ${name}`);
  }
  assert.deepEqual((await piano.finish()).map(notesIn), chords);
});

test("a quick run of notes leaves only its last three, and never clips", async (test) => {
  const piano = await startRecording(test, "/?house=1");
  for (const name of ["C3", "D3", "E3", "F3", "G3", "A3", "B3"]) {
    await piano.click(name);
    await piano.record(60);
  }
  await piano.recordChord();
  const clips = await piano.finish();
  assert.equal(notesIn(clips.at(-1)), "G3 A3 B3");
  assert.ok(peak(clips.flat()) < 1);
});

test("on the stairs, the whole chord arrives at its new pitch", async (test) => {
  const piano = await startRecording(test, "/?house=6");
  for (const label of ["Roll upstairs", "A4", "Roll downstairs"]) {
    await piano.click(label);
    await piano.recordChord();
  }
  assert.deepEqual((await piano.finish()).map(notesIn), ["C♯4 E4 A♭4", "C♯4 E4 A4", "A3 C4 F4"]);
});

test("it slides there from where it was, within a third of a second", async (test) => {
  const piano = await startRecording(test, "/?house=6");
  await piano.click("Roll upstairs", "A4", "A4", "A4");
  await piano.wait(8000);
  await piano.click("Roll downstairs");
  await piano.record(120);
  await piano.wait(200);
  await piano.record(300);
  const [sliding, arrived] = (await piano.finish()).map((clip) => loudest(spectrum(clip)).pitch);
  assert.ok(keyNames.indexOf("F♯4") < sliding && sliding < keyNames.indexOf("A4"), `it was at ${sliding}`);
  assert.equal(keyNames[Math.round(arrived)], "F4");
});

test("the playback sounds the route's chords, each while its keys are lit", async (test) => {
  const piano = await startRecording(test, "/?house=5&route=RjRyDxR");
  const lit = [];
  await piano.click("Play it back");
  for (let bar = 0; bar < 5; bar++) {
    await piano.recordChord();
    lit.push(await piano.run(() =>
      [...document.querySelectorAll(".key[aria-pressed=true]")].map((key) => key.ariaLabel).join(" ")));
    await piano.wait(100);
  }
  assert.deepEqual(lit, ["C4 F4 A4", "A3 C4 F4", "A3 F4 C5", "E3 C4 G4", "E3 G4 B4"]);
  assert.deepEqual((await piano.finish()).map(notesIn), lit);
});

test("turning the sound off silences what's ringing, and what's played next", async (test) => {
  const piano = await startRecording(test, "/?house=1");
  await piano.click("A4");
  await piano.record(200);
  await piano.click("Turn sound off", "B4");
  await piano.wait(1500);
  await piano.record(200);
  const [before, after] = (await piano.finish()).map(peak);
  assert.ok(before > 0.1 && after < 0.001, `it went from ${before} to ${after}`);
});

// With no clipboard, "Copy link" opens a dialog. The playback begins after 1.4 seconds.
for (const [opener, closer] of [["Rules", "Back to the house"], ["Copy link", "Done"]]) {
  for (const [moment, delay] of [["before", 200], ["during", 1600]]) {
    test(`the dialog for ${opener}, opened ${moment} the playback, leaves silence`, async (test) => {
      const piano = await startRecording(test, "/?house=1", "delete Navigator.prototype.clipboard");
      await piano.click("Roll right", "A4", "Roll right");
      await piano.record(delay);
      await piano.click(opener);
      await piano.wait(1000);
      await piano.record(9000);
      await piano.click(closer);
      await piano.record(3000);
      const [before, ...after] = (await piano.finish()).map(peak);
      assert.ok(before > 0.1 && Math.max(...after) < 0.001, `it went from ${before} to ${after}`);

      const shown = await piano.run(() => [...document.querySelectorAll(".garden.here text, .held b")].map((part) => part.textContent));
      assert.deepEqual(shown, ["garden", "E4", "G4", "A4"]);
    });
  }
}

test("a key wakes the sound after a phone has put it to sleep", async (test) => {
  const piano = await startRecording(test, "/?house=1");
  await piano.click("A4");
  await piano.run(() => (tape.isAsleep = true));
  await piano.click("B4");
  assert.equal(await piano.run(() => tape.isAsleep), false);
});

const refusals = {
  "has no Web Audio": "delete window.AudioContext",
  "won't start the sound": `window.AudioContext = function () { throw new DOMException("", "NotSupportedError"); }`,
  "won't wake the sound": `AudioContext.prototype.resume = async () => { throw new DOMException("", "InvalidStateError"); }`,
};

for (const [refusal, script] of Object.entries(refusals)) {
  test(`a browser that ${refusal} can still play the game`, async (test) => {
    const page = await openPage(test, "/?house=5", { script });
    await page.click("Roll right", "A3", "Roll right", "C5", "Roll downstairs", "B4", "Roll right");
    const text = await page.run(() => document.body.innerText);
    assert.deepEqual([text.includes("not a note wasted"), text.includes("went wrong")], [true, false]);
  });
}
