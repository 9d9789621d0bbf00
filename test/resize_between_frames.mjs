#!/usr/bin/env node
// What the hand did just before the window changed is done where the sheet was then, even if the
// next frame only comes afterward.
import { withPage } from "./browser.mjs";

const [upright, turned] = [[375, 667], [667, 375]];

await withPage(upright, async page => {
  async function begin(trial, key) {
    await page.resize(...upright);
    await page.choose(trial);
    await page.waitForTally();
    await page.press(key);
  }

  async function expectLeft(drops, holes) {
    await page.expect(() => page.canTakeBack(), true);
    await page.expect(async () => (await page.texts(".counts dd")).slice(1), [drops, holes]);
  }

  // A stroke of 15 cells costs two drops, though it's 24 cells long in the turned window.
  await begin("Firebreak", "2");
  await page.betweenFrames(async () => {
    await page.mouse("mousePressed", await page.placeOf(0, 0));
    await page.mouse("mouseMoved", await page.placeOf(15, 0));
    await page.resize(...turned);
    await page.mouse("mouseMoved", await page.placeOf(-60, 0));
  });

  await expectLeft("6", "0");
  await page.mouse("mouseReleased", await page.placeOf(-60, 0));

  // The first prick would be off the paper in the turned window, and the second in the upright one.
  await begin("Stepping stones", "3");
  await page.betweenFrames(async () => {
    await page.dab(0, 70);
    await page.resize(...turned);
    await page.dab(0, -70);
  });

  await expectLeft("0", "10");
});
