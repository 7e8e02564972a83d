#!/usr/bin/env node
// A stylus taps as a finger does. Stet's page tests have no stylus, so this drives the built site
// in Chromium itself.
import assert from "node:assert/strict";
import { spawn } from "node:child_process";
import { once } from "node:events";
import { mkdtempSync, readFileSync, rmSync } from "node:fs";
import { createServer } from "node:http";
import { tmpdir } from "node:os";
import { extname, join } from "node:path";
import { setTimeout as sleep } from "node:timers/promises";

const types = { ".html": "text/html", ".css": "text/css", ".js": "text/javascript" };
const server = createServer((request, reply) => {
  const file = join(process.env.SITE, request.url === "/" ? "index.html" : request.url);
  try {
    reply.setHeader("content-type", types[extname(file)] ?? "text/plain").end(readFileSync(file));
  } catch {
    reply.writeHead(404).end();
  }
}).listen(0, "127.0.0.1");

const sandbox = process.env.STET_NO_BROWSER_SANDBOX ? ["--no-sandbox"] : [];
const profile = mkdtempSync(join(tmpdir(), "stylus-"));
const chromium = spawn(
  process.env.CHROME_PATH ?? "chromium",
  ["--headless", ...sandbox, "--remote-debugging-pipe", `--user-data-dir=${profile}`],
  { stdio: ["ignore", "ignore", "ignore", "pipe", "pipe"], timeout: 240_000 },
);
const closed = once(chromium, "close").then(() => server.close());

// DevTools' messages are JSON, and each ends with a zero byte.
const waiting = [];
let unread = "", sessionId;
chromium.stdio[4].setEncoding("utf8").on("data", (text) => {
  const messages = (unread + text).split("\0");
  unread = messages.pop();
  for (const message of messages.map((json) => JSON.parse(json))) waiting[message.id]?.(message);
});

async function send(method, params = {}) {
  const { result, error } = await new Promise((resolve) => {
    const id = waiting.push(resolve) - 1;
    chromium.stdio[3].write(JSON.stringify({ id, method, params, sessionId }) + "\0");
  });
  assert.ifError(error);
  return result;
}

async function ask(expression) {
  const answer = await send("Runtime.evaluate", { expression, returnByValue: true, awaitPromise: true });
  return answer.result.value;
}

const twoFrames = () => ask("new Promise(done => requestAnimationFrame(() => requestAnimationFrame(done)))");
const texts = (selector) => ask(`[...document.querySelectorAll("${selector}")].map(e => e.textContent)`);
const moves = async () => (await ask("JSON.parse(localStorage.game).columns")).map(({ x, y }) => [x, y]);

// Opens a new game for two people.
async function start() {
  await ask("document.body?.replaceChildren()");
  await send("Page.navigate", { url: `http://127.0.0.1:${server.address().port}/` });
  while (!(await texts("canvas"))?.length) await sleep(50);
  await twoFrames();
}

// Where the middle of a cube's top face is in the opening view, which is 15 cubes across.
async function topOf(x, y, level) {
  const box = await ask(`document.querySelector("canvas").getBoundingClientRect().toJSON()`);
  const [yaw, tilt] = [36, 56].map((degrees) => (degrees * Math.PI) / 180);
  const right = x * Math.cos(yaw) - y * Math.sin(yaw);
  const down = (x * Math.sin(yaw) + y * Math.cos(yaw)) * Math.sin(tilt) - (level - 4) * Math.cos(tilt);
  const scale = Math.min(box.width, box.height) / 15;
  return { x: box.x + box.width / 2 + right * scale, y: box.y + box.height / 2 + down * scale };
}

async function pen(type, point, rest = {}) {
  await send("Input.dispatchMouseEvent", { type, pointerType: "pen", ...point, ...rest });
  await twoFrames();
}

async function tap(point, { hovers }) {
  if (hovers) await pen("mouseMoved", point);
  await pen("mousePressed", point, { button: "left", buttons: 1, clickCount: 1 });
  await pen("mouseReleased", point, { button: "left", clickCount: 1 });
  await sleep(600);
}

try {
  const { targetId } = await send("Target.createTarget", { url: "about:blank" });
  ({ sessionId } = await send("Target.attachToTarget", { targetId, flatten: true }));
  await send("Page.enable");
  await send("Emulation.setDeviceMetricsOverride", { width: 820, height: 1180, deviceScaleFactor: 1, mobile: true });
  await send("Emulation.setTouchEmulationEnabled", { enabled: true });
  const setup = { seed: "large", seating: "two_people", strength: "keen", luck: 0 };
  const game = JSON.stringify({ setup, columns: [] });
  await send("Page.addScriptToEvaluateOnNewDocument", { source: `localStorage.game = '${game}'` });

  for (const hovers of [false, true]) {
    await start();
    await tap(await topOf(4, 0, 4), { hovers });
    assert.deepEqual(await moves(), [], "the first tap only aims");
    assert.deepEqual(await texts(".caption p"), ["A cube at level 5. Your staircase grows from 0 to 1."]);
    await tap(await topOf(4, 0, 5), { hovers });
    assert.deepEqual(await moves(), [[4, 0]], "a tap on the glassy cube plays it");
    assert.deepEqual(await texts(".report h2"), ["Azure to move"]);
    assert.deepEqual(await texts(".azure .supplies span"), ["24 cubes left", "3 caps"]);
  }
} finally {
  sessionId = undefined;
  send("Browser.close");
  await closed;
  rmSync(profile, { recursive: true, force: true, maxRetries: 5 });
}
