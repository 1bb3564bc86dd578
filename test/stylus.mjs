#!/usr/bin/env node
// What a touch may do once a stylus has been used.
import { deepEqual as expectEqual } from "node:assert/strict";
import { after, test } from "node:test";
import { openTablet } from "./helpers/tablet.mjs";

const tablet = await openTablet();
const { stylus, barrelButton, finger, thumb, mouse } = tablet;
after(() => tablet.close());

const scaleAt = x => Array.from({ length: 13 }, (_, i) => {
  const angle = Math.PI * i / 12;
  return [x + 150 * Math.cos(angle), 1925 + 150 * Math.sin(angle)];
});

// The guesses then come every 400 from (2200, 2000).
async function startWithThreeScales(pointer) {
  await tablet.startAfresh();
  await mouse.press("Blank");
  for (const x of [1000, 1400, 1800]) await pointer.drag(...scaleAt(x));
}

// The strokes by hand, and those by the pen.
const tally = () => tablet.ask(() => [...document.querySelectorAll(".savings dd")].slice(0, 2).map(one => +one.textContent));

// The middle of each guess, to the nearest hundred.
const guesses = () => tablet.ask(() => [...document.querySelectorAll(".guesses > .mark")].map(mark => {
  const box = mark.getBBox();
  return [box.x + box.width / 2, box.y + box.height / 2].map(part => Math.round(part / 100) * 100);
}));

const dozen = Array.from({ length: 12 }, (_, i) => [2200 + 400 * i, 2000]);

test("a palm that lands between a stylus's strokes accepts nothing and draws nothing", async () => {
  await startWithThreeScales(stylus);
  expectEqual(await guesses(), dozen);
  await finger.drag([4200, 2000]);
  await finger.drag([3000, 3200], [3060, 3240]);
  expectEqual(await tally(), [3, 0]);
  expectEqual(await guesses(), dozen);
});

test("a palm doesn't erase, and the stylus does", async () => {
  await startWithThreeScales(stylus);
  await finger.press("Eraser");
  await finger.drag([700, 2000], [2000, 2000]);
  expectEqual(await tally(), [3, 0]);
  await stylus.drag([700, 2000], [2000, 2000]);
  expectEqual(await tally(), [0, 0]);
});

// All that's on the sheet, where the sheet is, and what has been saved.
const everything = () => tablet.ask(() => {
  const paper = document.querySelector("#paper");
  return [paper.innerHTML, paper.getBoundingClientRect().toJSON(), JSON.stringify(localStorage)];
});

// The cue that runs along the guesses never stops.
const untilStill = () => tablet.until(() => document.getAnimations().every(one => one.animationName === "sweep-along"));

// These are aimed at the ink and the guesses that "Show me" leaves on Stitches.
const touches = {
  "a tap": () => finger.drag([6850, 2500]),
  "a double tap": async () => {
    await finger.drag([6000, 4000]);
    await finger.drag([6000, 4000]);
  },
  "a sweep": () => finger.drag([5400, 2880], [5650, 2585], [6000, 2425], [6850, 2500], [7300, 3200]),
  "a pinch": async () => {
    await finger.putDown([5650, 2585]);
    await thumb.putDown([6500, 4000], [7000, 4500], [8000, 5000]);
    await finger.lift();
    await thumb.lift();
  },
};

const firstUses = {
  "drawn": () => stylus.drag(...scaleAt(1000)),
  "only erased": async () => {
    await mouse.press("Eraser");
    await stylus.drag([1000, 1000]);
  },
  "only moved a sheet": async () => {
    await mouse.press("Move the sheet");
    await stylus.drag([1000, 1000], [1500, 1000]);
  },
  "only touched with its button held": () => barrelButton.drag([1000, 1000]),
};

for (const [use, useStylus] of Object.entries(firstUses)) {
  test(`no touch changes or moves a sheet, once a stylus has ${use}`, async () => {
    await tablet.startAfresh();
    await useStylus();
    await finger.press("Stitches");
    await finger.press("Show me");
    await tablet.until(() => document.querySelectorAll(".ink > .drawn").length === 6);
    await finger.press("Zoom in");
    await untilStill();
    for (const tool of ["Pen", "Eraser"]) {
      await finger.press(tool);
      const before = await everything();
      for (const [name, touch] of Object.entries(touches)) {
        await touch();
        expectEqual(await everything(), before, `${name} with the ${tool}`);
      }
    }
  });

  test(`a touch that was already down leaves nothing, once a stylus has ${use}`, async () => {
    await startWithThreeScales(mouse);
    await finger.putDown([2100, 2000], [6700, 2000]);
    await useStylus();
    const before = await tally();
    await finger.lift();
    expectEqual(await tally(), before);
    expectEqual(before[1], 0);
  });
}

// Whether the switch is on, or null if it doesn't show.
const fingersDraw = () => tablet.ask(() => document.querySelector(".fingers [role=switch]")?.checked ?? null);

const sweep = [[2100, 2000], [6700, 2000]];

test("fingers sweep only while Fingers draw is on", async () => {
  await startWithThreeScales(stylus);
  expectEqual(await fingersDraw(), false);
  await finger.press("Fingers draw");
  await finger.drag(...sweep);
  expectEqual(await tally(), [3, 12]);
  await finger.press("Undo");
  expectEqual(await tally(), [3, 0]);
  await finger.press("Fingers draw");
  await finger.drag(...sweep);
  expectEqual(await tally(), [3, 0]);
  expectEqual(await guesses(), dozen);
});

test("the switch stays on when the stylus comes back, and a reload starts afresh", async () => {
  await startWithThreeScales(stylus);
  await finger.press("Fingers draw");
  await stylus.drag([1000, 5000], [3000, 5000]);
  expectEqual(await fingersDraw(), true);
  await finger.drag([5000, 6000]);
  expectEqual(await tally(), [5, 0]);

  await finger.press("Fingers draw");
  await tablet.reload();
  expectEqual(await fingersDraw(), null);
  await finger.drag([5000, 6000]);
  expectEqual(await tally(), [1, 0]);
});

test("turning the switch off ends a finger's sweep", async () => {
  await startWithThreeScales(stylus);
  await finger.press("Fingers draw");
  await finger.putDown(...sweep);
  await stylus.press("Fingers draw");
  await finger.lift();
  expectEqual(await tally(), [3, 0]);
});

test("a mouse or a finger brings no switch, and a finger's tap accepts a guess", async () => {
  for (const pointer of [mouse, finger]) {
    await startWithThreeScales(pointer);
    await stylus.press("Pen");
    expectEqual(await fingersDraw(), null);
    await finger.drag([4200, 2000]);
    expectEqual(await tally(), [3, 1]);
  }
});

const sheetBox = () => tablet.ask(() => document.querySelector("#paper").getBoundingClientRect().toJSON());

test("after a stylus, a mouse still draws and a finger still moves the sheet with that tool", async () => {
  await startWithThreeScales(stylus);
  await mouse.drag(...sweep);
  expectEqual(await tally(), [3, 12]);

  await finger.press("Zoom in");
  await finger.press("Move the sheet");
  await untilStill();
  const before = await sheetBox();
  await finger.drag([6000, 4000], [5500, 4000], [5000, 4000]);
  expectEqual((await sheetBox()).x < before.x - 50, true);
});

test("a palm that rests for long opens no menu", async () => {
  await startWithThreeScales(stylus);
  const opensMenu = pointerType => tablet.ask(pointerType => document.querySelector("#paper")
    .dispatchEvent(new PointerEvent("contextmenu", { pointerType, bubbles: true, cancelable: true })), pointerType);
  expectEqual([await opensMenu("touch"), await opensMenu("mouse")], [false, true]);
});

test("the switch doesn't move the sheet from under the stylus as it appears", async () => {
  for (const [width, height] of [[1280, 800], [1366, 650], [1024, 600], [1024, 500], [820, 1180], [390, 800]]) {
    await tablet.startAfresh(width, height);
    const before = await sheetBox();
    await stylus.putDown([1000, 1000]);
    expectEqual([await fingersDraw(), await sheetBox()], [false, before]);
    await stylus.lift();
  }
});
