#!/usr/bin/env node
// A stylus taps as a finger does. Stet's page tests have no stylus.
import assert from "node:assert/strict";
import { setTimeout as sleep } from "node:timers/promises";
import { close, moves, open, send, texts, topOf, twoFrames } from "./support/chromium.mjs";

async function pen(type, point, rest = {}) {
  await send("Input.dispatchMouseEvent", { type, pointerType: "pen", ...point, ...rest });
  await twoFrames();
}

async function tap(point, { hovers }) {
  if (hovers) await pen("mouseMoved", point);
  await pen("mousePressed", point, { button: "left", buttons: 1, clickCount: 1 });
  await pen("mouseReleased", point, { button: "left", clickCount: 1 });
  await sleep(600);
}

try {
  for (const hovers of [false, true]) {
    await open(820, 1180);
    await tap(await topOf(4, 0, 4), { hovers });
    assert.deepEqual(await moves(), [], "the first tap only aims");
    assert.deepEqual(await texts(".caption p"), ["A cube at level 5. Your staircase grows from 0 to 1."]);
    await tap(await topOf(4, 0, 5), { hovers });
    assert.deepEqual(await moves(), [[4, 0]], "a tap on the glassy cube plays it");
    assert.deepEqual(await texts(".report h2"), ["Azure to move"]);
    assert.deepEqual(await texts(".azure .supplies span"), ["24 cubes left", "3 caps"]);
  }
} finally {
  await close();
}
