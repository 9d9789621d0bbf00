#!/usr/bin/env node
// The tally and the tour go on after the GPU has crashed in the middle of a count, and after it has
// done so again.
import { withPage } from "./browser.mjs";

await withPage([300, 460], async page => {
  await page.choose("Still air");
  await page.waitForTally();
  for (const _ of [1, 2]) {
    await page.crashGpuAfter(() => page.waitForTicks(60));
    await page.waitForTally();
    await page.waitForSheet("Still air");
  }

  await page.expect(() => page.texts(".hint"), ["The fire is out. The next sheet is on its way."]);
  await page.waitForSheet("Wet maze");
});
