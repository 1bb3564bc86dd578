#!/usr/bin/env node
// What a touch may do once a stylus has been used.
import { deepEqual as expectEqual } from "node:assert/strict";
import { after, test } from "node:test";
import { openTablet } from "./helpers/tablet.mjs";

const tablet = await openTablet();
const { stylus, finger, mouse } = tablet;
after(() => tablet.close());

const scaleAt = x => Array.from({ length: 13 }, (_, i) => {
  const angle = Math.PI * i / 12;
  return [x + 150 * Math.cos(angle), 1925 + 150 * Math.sin(angle)];
});

// The guesses then come every 400 from (2200, 2000).
async function startWithThreeScales(pointer) {
  await tablet.startAfresh();
  await mouse.press("Blank");
  for (const x of [1000, 1400, 1800]) await pointer.drag(...scaleAt(x));
}

// The strokes by hand, and those by the pen.
const tally = () => tablet.ask(() => [...document.querySelectorAll(".savings dd")].slice(0, 2).map(one => +one.textContent));

// The middle of each guess, to the nearest hundred.
const guesses = () => tablet.ask(() => [...document.querySelectorAll(".guesses > .mark")].map(mark => {
  const box = mark.getBBox();
  return [box.x + box.width / 2, box.y + box.height / 2].map(part => Math.round(part / 100) * 100);
}));

const dozen = Array.from({ length: 12 }, (_, i) => [2200 + 400 * i, 2000]);

test("a palm that lands between a stylus's strokes accepts nothing and draws nothing", async () => {
  await startWithThreeScales(stylus);
  expectEqual(await guesses(), dozen);
  await finger.drag([4200, 2000]);
  await finger.drag([3000, 3200], [3060, 3240]);
  expectEqual(await tally(), [3, 0]);
  expectEqual(await guesses(), dozen);
});

test("a palm doesn't erase, and the stylus does", async () => {
  await startWithThreeScales(stylus);
  await finger.press("Eraser");
  await finger.drag([700, 2000], [2000, 2000]);
  expectEqual(await tally(), [3, 0]);
  await stylus.drag([700, 2000], [2000, 2000]);
  expectEqual(await tally(), [0, 0]);
});
