// Opens the built site in Chromium. The scripts need this because a Stet page test can't hear
// the page, read its pixels or type in another layout.
import { spawn } from "node:child_process";
import { once } from "node:events";
import { existsSync, mkdtempSync, readFileSync, rmSync } from "node:fs";
import { createServer } from "node:http";
import { tmpdir } from "node:os";
import { delimiter, extname, join } from "node:path";
import { after } from "node:test";

const contentTypes = { ".html": "text/html", ".js": "text/javascript", ".svg": "image/svg+xml" };

const server = createServer((request, response) => {
  const { pathname } = new URL(request.url, "http://localhost");
  const file = join(process.env.SITE, pathname == "/" ? "index.html" : pathname);
  if (!existsSync(file)) return response.writeHead(404).end();
  response.writeHead(200, { "content-type": contentTypes[extname(file)] ?? "text/plain" });
  response.end(readFileSync(file));
});
await once(server.listen(0, "127.0.0.1"), "listening");

function findChromium() {
  const onPath = ["chromium", "chromium-browser", "google-chrome", "chrome-headless-shell"]
    .flatMap((name) => process.env.PATH.split(delimiter).map((folder) => join(folder, name)));
  const found = process.env.CHROME || process.env.CHROME_PATH || onPath.find(existsSync);
  if (!found) throw new Error("Put Chromium on PATH, or name it in CHROME_PATH.");
  return found;
}

// Chromium takes commands on one pipe and answers on another. It exits if this script does.
const profile = mkdtempSync(join(tmpdir(), "piano-"));
const flags = ["--headless", "--disable-gpu", "--hide-scrollbars", "--remote-debugging-pipe", `--user-data-dir=${profile}`];
if (process.env.STET_NO_BROWSER_SANDBOX == "1") flags.push("--no-sandbox");
const chromium = spawn(findChromium(), flags, { stdio: ["ignore", "ignore", "ignore", "pipe", "pipe"] });
const exited = once(chromium, "exit");

const unanswered = new Map();
let lastId = 0;
let unread = "";
chromium.stdio[4].setEncoding("utf8").on("data", (text) => {
  const messages = (unread + text).split("\0");
  unread = messages.pop();
  for (const message of messages.map((json) => JSON.parse(json))) unanswered.get(message.id)?.(message);
});

async function send(method, params = {}, sessionId = undefined) {
  const id = ++lastId;
  const answer = new Promise((resolve) => unanswered.set(id, resolve));
  chromium.stdio[3].write(JSON.stringify({ id, method, params, sessionId }) + "\0");
  const { result, error } = await Promise.race([answer, exited]);
  unanswered.delete(id);
  if (!result) throw new Error(`${method}: ${error?.message ?? "Chromium has exited"}`);
  return result;
}

after(async () => {
  server.close();
  chromium.stdio[3].end();
  await exited;
  rmSync(profile, { recursive: true, force: true, maxRetries: 5 });
});

// Each page has its own storage, and closes when its test ends. `script` runs in it first.
export async function openPage(test, address, { size = [1280, 800], hasTouch = false, script = "" } = {}) {
  const { browserContextId } = await send("Target.createBrowserContext");
  test.after(() => send("Target.disposeBrowserContext", { browserContextId }));
  const { targetId } = await send("Target.createTarget", { url: "about:blank", browserContextId });
  const { sessionId } = await send("Target.attachToTarget", { targetId, flatten: true });

  const page = {
    send: (method, params) => send(method, params, sessionId),

    // The function is sent as text, so it can use only its arguments and the page's globals.
    async run(code, ...args) {
      const { result, exceptionDetails } = await page.send("Runtime.evaluate", {
        expression: `(${code})(...${JSON.stringify(args)})`,
        awaitPromise: true,
        returnByValue: true,
      });
      if (exceptionDetails) throw new Error(exceptionDetails.exception.description);
      return result.value;
    },

    // Waits until the page has an element that matches.
    async waitFor(selector) {
      await page.run(async (selector) => {
        const deadline = performance.now() + 60_000;
        while (!document.querySelector(selector)) {
          if (performance.now() > deadline) throw new Error(`There's no ${selector}`);
          await new Promise((resolve) => requestAnimationFrame(resolve));
        }
      }, selector);
    },

    // Clicks each of the buttons that have these labels, in turn.
    async click(...labels) {
      for (const label of labels) {
        await page.run((label) => {
          const buttons = [...document.querySelectorAll("button")];
          buttons.find((button) => (button.ariaLabel ?? button.textContent) == label).click();
          return new Promise((resolve) => requestAnimationFrame(resolve));
        }, label);
      }
    },
  };

  const [width, height] = size;
  await page.send("Page.enable");
  await page.send("Emulation.setDeviceMetricsOverride", { width, height, deviceScaleFactor: 1, mobile: false });
  await page.send("Emulation.setTouchEmulationEnabled", { enabled: hasTouch });
  await page.send("Page.addScriptToEvaluateOnNewDocument", { source: script });
  await page.send("Page.navigate", { url: `http://127.0.0.1:${server.address().port}${address}` });
  await page.waitFor(".key");
  return page;
}

// The keyboard from left to right.
export const keyNames =
  "C3 C♯3 D3 E♭3 E3 F3 F♯3 G3 A♭3 A3 B♭3 B3 C4 C♯4 D4 E♭4 E4 F4 F♯4 G4 A♭4 A4 B♭4 B4 C5".split(" ");

// The link to a house of twelve rooms, whose best possible is 3.
export const largestHouse = (name, tip = "") =>
  "/?plan=00013c404301ffffff0d000101050200000201050200000301050000010101030200010201050200010301050000" +
  "02010804000002020105020002030105000003010a01000003020100020003030100000004010b000000" +
  `${Buffer.from(name).toString("hex")}${tip && "t" + Buffer.from(tip).toString("hex")}z`;
