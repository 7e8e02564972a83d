// Serves the built site to Chromium, for what Stet's page tests can't do or see.
import assert from "node:assert/strict";
import { spawn } from "node:child_process";
import { once } from "node:events";
import { mkdtempSync, readFileSync, rmSync } from "node:fs";
import { createServer } from "node:http";
import { tmpdir } from "node:os";
import { extname, join } from "node:path";
import { setTimeout as sleep } from "node:timers/promises";

const types = { ".html": "text/html", ".css": "text/css", ".js": "text/javascript" };
const server = createServer((request, reply) => {
  const file = join(process.env.SITE, request.url === "/" ? "index.html" : request.url);
  try {
    reply.setHeader("content-type", types[extname(file)] ?? "text/plain").end(readFileSync(file));
  } catch {
    reply.writeHead(404).end();
  }
}).listen(0, "127.0.0.1");

const sandbox = process.env.STET_NO_BROWSER_SANDBOX ? ["--no-sandbox"] : [];
const profile = mkdtempSync(join(tmpdir(), "bismuth-"));
const chromium = spawn(
  process.env.CHROME_PATH ?? "chromium",
  ["--headless", ...sandbox, "--remote-debugging-pipe", `--user-data-dir=${profile}`],
  { stdio: ["ignore", "ignore", "ignore", "pipe", "pipe"], timeout: 240_000 },
);
const closed = once(chromium, "close").then(() => server.close());

// DevTools' messages are JSON, and each ends with a zero byte.
const waiting = [];
let unread = "", sessionId;
chromium.stdio[4].setEncoding("utf8").on("data", (text) => {
  const messages = (unread + text).split("\0");
  unread = messages.pop();
  for (const message of messages.map((json) => JSON.parse(json))) waiting[message.id]?.(message);
});

export async function send(method, params = {}) {
  const { result, error } = await new Promise((resolve) => {
    const id = waiting.push(resolve) - 1;
    chromium.stdio[3].write(JSON.stringify({ id, method, params, sessionId }) + "\0");
  });
  assert.ifError(error);
  return result;
}

export async function ask(expression) {
  const answer = await send("Runtime.evaluate", { expression, returnByValue: true, awaitPromise: true });
  return answer.result.value;
}

export const twoFrames = () => ask("new Promise(done => requestAnimationFrame(() => requestAnimationFrame(done)))");
export const texts = (selector) => ask(`[...document.querySelectorAll("${selector}")].map(e => e.textContent)`);

export const moves = async () => (await ask("JSON.parse(localStorage.game).columns")).map(({ x, y }) => [x, y]);

// Where the middle of a cube's top face is in the opening view, which is 15 cubes across.
export async function topOf(x, y, level) {
  const box = await ask(`document.querySelector("#showcase").getBoundingClientRect().toJSON()`);
  const [yaw, tilt] = [36, 56].map((degrees) => (degrees * Math.PI) / 180);
  const right = x * Math.cos(yaw) - y * Math.sin(yaw);
  const down = (x * Math.sin(yaw) + y * Math.cos(yaw)) * Math.sin(tilt) - (level - 4) * Math.cos(tilt);
  const scale = Math.min(box.width, box.height) / 15;
  return { x: box.x + box.width / 2 + right * scale, y: box.y + box.height / 2 + down * scale };
}

// Opens the page in a window of this size, with a new game for two people.
export async function open(width, height, { hasTouch = true } = {}) {
  sessionId = undefined;
  const { browserContextId } = await send("Target.createBrowserContext");
  const { targetId } = await send("Target.createTarget", { url: "about:blank", browserContextId });
  ({ sessionId } = await send("Target.attachToTarget", { targetId, flatten: true }));
  await send("Page.enable");
  await send("Emulation.setDeviceMetricsOverride", { width, height, deviceScaleFactor: 1, mobile: hasTouch });
  await send("Emulation.setTouchEmulationEnabled", { enabled: hasTouch });
  const setup = { seed: "large", seating: "two_people", strength: "keen", luck: 0 };
  const game = JSON.stringify({ setup, columns: [] });
  await send("Page.addScriptToEvaluateOnNewDocument", { source: `localStorage.game = '${game}'` });
  await send("Page.navigate", { url: `http://127.0.0.1:${server.address().port}/` });
  while (!(await texts("canvas"))?.length) await sleep(50);
  await twoFrames();
}

export async function close() {
  sessionId = undefined;
  send("Browser.close");
  await closed;
  rmSync(profile, { recursive: true, force: true, maxRetries: 5 });
}
