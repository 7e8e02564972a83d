#!/usr/bin/env node
// The view's buttons are plain to see over any crystal, since each has a solid ground that its icon
// stands out from. Stet's page tests can't read an element's colors.
import assert from "node:assert/strict";
import { setTimeout as sleep } from "node:timers/promises";
import { ask, close, open } from "./support/chromium.mjs";

// This runs in the page. A canvas turns any CSS color into its red, green, blue and opacity.
function colorsOfButtons() {
  const bytes = (color) => {
    const pen = document.createElement("canvas").getContext("2d");
    pen.fillStyle = color;
    pen.fillRect(0, 0, 1, 1);
    return [...pen.getImageData(0, 0, 1, 1).data];
  };

  return [...document.querySelectorAll(".view-buttons button")].map((button) => {
    const { color, backgroundColor } = getComputedStyle(button);
    return { name: button.ariaLabel, ink: bytes(color), ground: bytes(backgroundColor) };
  });
}

const luminance = ([r, g, b]) => 0.21 * (r / 255) ** 2.2 + 0.72 * (g / 255) ** 2.2 + 0.07 * (b / 255) ** 2.2;

try {
  await open(390, 844);

  // The second time, View from above is pressed.
  for (let round = 0; round < 2; round++) {
    const buttons = await ask(`(${colorsOfButtons})()`);
    assert.equal(buttons.length, 4);
    for (const { name, ink, ground } of buttons) {
      assert.equal(ground[3], 255, `${name} has a solid ground`);
      assert.ok((luminance(ink) + 0.05) / (luminance(ground) + 0.05) >= 4.5, `${name} stands out`);
    }

    await ask(`document.querySelector("[aria-label='View from above']").click()`);
    await sleep(600);
  }
} finally {
  await close();
}
