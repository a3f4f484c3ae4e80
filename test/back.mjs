#!/usr/bin/env node
// Presses the browser's own Back and Forward on the built site, in Chromium. A page test can't:
// its `back()` goes through at once even where the page makes the browser's button miss a press.
import assert from "node:assert/strict";
import { spawn, spawnSync } from "node:child_process";
import { once } from "node:events";
import fs from "node:fs";
import http from "node:http";
import os from "node:os";
import path from "node:path";
import { setTimeout as sleep } from "node:timers/promises";

const { SITE, SKIP_FILE, CHROME, CHROME_PATH } = process.env;
const chromium = [CHROME, CHROME_PATH, "chromium", "chromium-browser", "google-chrome"]
  .find((name) => name && spawnSync(name, ["--version"]).status === 0);
if (!chromium) {
  fs.writeFileSync(SKIP_FILE, "Chromium wasn't found.");
  process.exit(0);
}

const types = { ".html": "text/html", ".js": "text/javascript", ".css": "text/css", ".svg": "image/svg+xml" };
const server = http.createServer((request, response) => {
  const asked = path.join(SITE, new URL(request.url, "http://site").pathname);
  const file = fs.statSync(asked, { throwIfNoEntry: false })?.isFile() ? asked : path.join(SITE, "index.html");
  response.setHeader("content-type", types[path.extname(file)] ?? "application/octet-stream");
  response.end(fs.readFileSync(file));
}).listen(0, "127.0.0.1");
await once(server, "listening");

// Chromium ends when its pipe does.
const profile = fs.mkdtempSync(path.join(os.tmpdir(), "back-"));
const flags = ["--headless", "--remote-debugging-pipe", "--window-size=1280,900"];
if (process.getuid() === 0) flags.push("--no-sandbox");  // Its sandbox can't start under root.
const browser = spawn(chromium, [...flags, `--user-data-dir=${profile}`], {
  stdio: ["ignore", "ignore", "ignore", "pipe", "pipe"],
});
setTimeout(() => assert.fail("The browser took over five minutes."), 300_000).unref();

const replies = new Map();
let lastId = 0, unread = "", questions = [];

function send(method, params = {}, sessionId) {
  browser.stdio[3].write(JSON.stringify({ id: ++lastId, method, params, sessionId }) + "\0");
  return new Promise((resolve, reject) => {
    replies.set(lastId, ({ result, error }) => error ? reject(Error(`${method}: ${error.message}`)) : resolve(result));
  });
}

// Whatever the browser asks is noted, and declined.
browser.stdio[4].setEncoding("utf8").on("data", (text) => {
  const messages = (unread + text).split("\0");
  unread = messages.pop();
  for (const message of messages.map((it) => JSON.parse(it))) {
    replies.get(message.id)?.(message);
    if (message.method !== "Page.javascriptDialogOpening") continue;
    questions.push(message.params.type === "beforeunload" ? "Leave site?" : message.params.message);
    send("Page.handleJavaScriptDialog", { accept: false }, message.sessionId);
  }
});

async function eventually(read, expected) {
  for (let tries = 0; tries < 300 && JSON.stringify(await read()) !== JSON.stringify(expected); tries++) {
    await sleep(100);
  }

  assert.deepEqual(await read(), expected);
}

// Each tab has storage of its own.
async function openTab() {
  const { browserContextId } = await send("Target.createBrowserContext");
  const { targetId } = await send("Target.createTarget", { url: "about:blank", browserContextId });
  const { sessionId } = await send("Target.attachToTarget", { targetId, flatten: true });
  const call = (method, params) => send(method, params, sessionId);
  const run = async (expression) => (await call("Runtime.evaluate", { expression, returnByValue: true })).result.value;
  const control = (label) => `[...document.querySelectorAll("a, button, input, textarea")]
    .findLast((it) => (it.ariaLabel ?? (it.labels?.[0] ?? it).textContent.trim()) === ${JSON.stringify(label)})`;
  const tab = {
    run,
    value: (label) => run(`${control(label)}?.value`),
    heading: () => run(`document.querySelector("h1")?.firstChild.textContent`),
    reload: () => call("Page.reload"),
    close: () => send("Target.disposeBrowserContext", { browserContextId }),

    // The page drops a press that comes within half a second of one in the same place.
    async click(label) {
      await sleep(600);
      await eventually(() => run(`${control(label)} !== undefined`), true);
      const { x, y } = await run(`{
        const it = ${control(label)};
        it.scrollIntoView({ block: "center" });
        const box = it.getBoundingClientRect();
        ({ x: box.x + box.width / 2, y: box.y + box.height / 2 })
      }`);
      for (const type of ["mousePressed", "mouseReleased"]) {
        await call("Input.dispatchMouseEvent", { type, x, y, button: "left", clickCount: 1 });
      }
    },

    async type(label, text) {
      await tab.click(label);
      await call("Input.insertText", { text });
    },

    // Back is -1, and Forward is 1.
    async go(step) {
      await sleep(600);
      const { currentIndex, entries } = await call("Page.getNavigationHistory");
      await call("Page.navigateToHistoryEntry", { entryId: entries[currentIndex + step].id });
    },
  };

  questions = [];
  await call("Page.enable");
  await call("Page.navigate", { url: `http://127.0.0.1:${server.address().port}/` });
  await eventually(tab.heading, table);
  return tab;
}

const table = "Thursday ring seminar";

async function typeNote(tab) {
  await tab.click("ℤ/6ℤ, local: unknown");
  await tab.type("Note", "Mine");
}

async function movesWhileANoteWaits() {
  const tab = await openTab();
  await typeNote(tab);
  await tab.click("Theorems");
  await tab.click("Questions");
  for (const [step, heading] of [[-1, "Theorems"], [-1, table], [1, "Theorems"], [1, "Questions"]]) {
    await tab.go(step);
    await eventually(tab.heading, heading);
    if (heading === table) assert.equal(await tab.value("Note"), "Mine");
  }

  assert.deepEqual(questions, []);
  await tab.reload();
  await eventually(() => questions, ["Leave site?"]);
  await tab.close();
}

async function failASave(tab) {
  await tab.run(`for (let size = 1 << 22; size > 0; size >>= 1) {
    try { for (;;) localStorage.setItem("filler" + localStorage.length, "x".repeat(size)) } catch {}
  }`);
  await tab.click("ℤ/6ℤ, local: unknown");
  await tab.click("Enter no");
  await eventually(() => tab.run(`document.body.innerText.includes("only in this tab")`), true);
}

async function saveANote(tab) {
  await typeNote(tab);
  await tab.click("Enter no");
}

// Whatever there is to lose, Back and Forward take one press each and ask nothing, except in a dialog
// that has typing in it. A reload asks just when there's something to lose.
async function movesAfter(start, hasWorkToLose) {
  const tab = await openTab();
  await start(tab);
  const screens = [table, "ℤ", "Theorems", "PID ⇒ UFD"];
  for (const link of screens.slice(1)) await tab.click(link);

  await tab.click("Edit");
  await tab.type("Proof or source (optional)", "By counting.");
  await tab.go(-1);
  await eventually(() => questions, ["Discard what you've typed?"]);
  assert.equal(await tab.value("Proof or source (optional)"), "By counting.");
  await tab.click("Cancel");

  questions = [];
  let at = screens.length - 1;
  for (const step of [-1, -1, 1, -1, -1, 1, 1, 1]) {
    await tab.go(step);
    await eventually(tab.heading, screens[at += step]);
  }

  assert.deepEqual(questions, []);
  await tab.run("window.isOld = true");
  await tab.reload();
  await eventually(async () => [questions, await tab.run("window.isOld === true")],
    hasWorkToLose ? [["Leave site?"], true] : [[], false]);
  await tab.close();
}

try {
  await movesAfter(saveANote, false);
  await movesAfter(failASave, true);
  await movesAfter(typeNote, true);
  await movesWhileANoteWaits();
} finally {
  browser.stdio[3].end();
  await once(browser, "exit");
  server.close();
  fs.rmSync(profile, { recursive: true, force: true, maxRetries: 10 });
}
