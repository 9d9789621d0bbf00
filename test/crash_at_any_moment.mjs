#!/usr/bin/env node
// Whatever the page is waiting for when the GPU crashes, it works as before once that's back. No read
// is answered in the second before each crash, so everything that reads is caught waiting.
import assert from "node:assert/strict";
import { withPage } from "./browser.mjs";

await withPage([300, 460], async page => {
  const idle = async () => {};
  async function dabWith(key) {
    await page.press(key);
    await page.dab(12, 0);
  }

  const moments = [
    { sheet: "Blank sheet", during: idle },
    { sheet: "Blank sheet", during: () => dabWith("2") },
    { sheet: "Blank sheet", during: () => page.choose("Stepping stones") },
    { sheet: "Stepping stones", during: idle },
    { sheet: "Stepping stones", during: () => dabWith("3").then(() => page.press("z")) },
  ];

  for (const { sheet, during } of moments) {
    await page.choose(sheet);
    await page.waitForTally();
    await page.crashGpuAfter(() => during().then(() => page.waitForTicks(60)));
    await page.waitForTally();
  }

  // Anything that's stuck stays so, and one whole try needs every kind of read but the water's.
  const verdict = () => page.texts(".outcome [role=status]");
  assert.deepEqual(await page.texts(".counts dd"), ["0 of 3", "0", "12"]);
  await dabWith("3");
  await page.expect(() => page.canTakeBack(), true);
  await page.press("e");
  await page.expect(() => page.canTakeBack(), false);
  assert.deepEqual(await page.texts(".counts dd"), ["0 of 3", "0", "11"]);
  assert.deepEqual(await verdict(), [""]);
  await page.expect(verdict, ["You lost. The fire went out with a ring still to reach."]);

  await page.choose("Blank sheet");
  await dabWith("2");
  await page.expect(() => page.canTakeBack(), true);
  await page.press("z");
  await page.expect(() => page.canTakeBack(), false);
});
