#!/usr/bin/env node
// Keeps the list of layouts in site/style.css true, since each sheet has to write their sizes out.
import assert from "node:assert/strict";
import { readdirSync, readFileSync } from "node:fs";
import { test } from "node:test";

const site = new URL("../site/", import.meta.url);
const read = (file) => readFileSync(new URL(file, site), "utf8");
const sheets = ["", "src/"]
  .flatMap((folder) => readdirSync(new URL(folder, site)).map((name) => folder + name))
  .filter((file) => file.endsWith(".css"));

test("the sheets ask about just the sizes of window that are listed, and label each as the list does", () => {
  const listed = [...read("style.css").matchAll(/^ +([a-z ]+?) {2,}(\(.*\))$/gm)];
  const used = sheets.flatMap((file) => [...read(file).matchAll(/@media (.*(?:width|height).*) \{(?: \/\* (.*) \*\/)?/g)]);
  assert.deepEqual(
    new Set(used.map(([, query, name]) => `${name}: ${query}`)),
    new Set(listed.map(([, name, query]) => `${name}: ${query}`)),
  );
});
