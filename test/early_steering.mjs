#!/usr/bin/env node
// Steering that comes after a sheet is laid, but before its first frame, starts from its own draft.
import assert from "node:assert/strict";
import { withPage } from "./browser.mjs";

const [slider, dial] = ["[aria-label='Draft strength']", ".dial"];

// In this upright window, a study's own draft blows down, at 90°. Each case presses the right arrow
// once, which adds 1 to the strength or 15° to the direction.
const cases = [
  { from: "Needle's eye", to: "Crosswind", control: slider, draft: [51, 0] },
  { from: "Crosswind", to: "Crosswind", control: dial, draft: [50, 15] },
  { from: "Crosswind", to: "Crosswind", control: slider, draft: [51, 0] },
  { from: "Crosswind", to: "Still air", control: slider, draft: [1, 90] },
  { from: "Still air", to: "Wet maze", control: dial, draft: [30, 105] },
  { from: "Stepping stones", to: "Needle's eye", control: dial, draft: [70, 150] },
];

await withPage([300, 460], async page => {
  for (const { from, to, control, draft } of cases) {
    if ((await page.texts(".caption b"))[0] !== from) await page.choose(from);
    await page.waitForTally();
    await page.betweenFrames(async () => {
      await page.choose(to);
      await page.focus(control);
      await page.press("ArrowRight");
    });

    await page.waitForTally();
    const shown = await page.run(
      (slider, dial) => [document.querySelector(slider).value, document.querySelector(dial).ariaValueNow],
      slider,
      dial,
    );

    assert.deepEqual({ from, to, draft: shown.map(Number) }, { from, to, draft });
  }
});
