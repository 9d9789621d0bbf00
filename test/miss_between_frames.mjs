#!/usr/bin/env node
// Whichever of a missed drill and E comes last decides the hint, even if both come in one frame.
import assert from "node:assert/strict";
import { withPage } from "./browser.mjs";

await withPage([375, 667], async page => {
  const [miss, light] = [() => page.dab(36, 36), () => page.press("e")];
  for (const steps of [[miss, light], [light, miss]]) {
    await page.choose("Crosswind");
    await page.waitForTally();
    await page.betweenFrames(async () => {
      for (const step of steps) await step();
    });

    await page.waitForTicks(10);
    const [hint] = await page.texts(".hint");
    assert.equal(hint.includes("only heats"), steps[1] === miss, hint);
  }
});
