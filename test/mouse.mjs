#!/usr/bin/env node
// Only a mouse's left button plays. Stet's page tests have no middle button.
import assert from "node:assert/strict";
import { setTimeout as sleep } from "node:timers/promises";
import { close, moves, open, send, topOf } from "./support/chromium.mjs";

async function click(point, button) {
  for (const type of ["mousePressed", "mouseReleased"]) {
    await send("Input.dispatchMouseEvent", { type, ...point, button, clickCount: 1 });
  }

  await sleep(600);
}

try {
  await open(1280, 800, { hasTouch: false });
  const dot = await topOf(4, 0, 4);
  for (const button of ["middle", "right"]) {
    await click(dot, button);
    assert.deepEqual(await moves(), [], `the ${button} button plays nothing`);
  }

  await click(dot, "left");
  assert.deepEqual(await moves(), [[4, 0]], "the left button plays");
} finally {
  await close();
}
