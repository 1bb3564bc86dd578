// Sheets of 2,500 strokes, and how long a press takes on each in the built page.
import { ok } from "node:assert/strict";
import { after, test } from "node:test";
import { openTablet } from "./tablet.mjs";

const tablet = await openTablet();
after(() => tablet.close());

const times = (count, make) => Array.from({ length: count }, (_, i) => make(i));

// The same numbers on every run.
let seed = 1;
const random = () => (seed = seed * 48271 % 2147483647) / 2147483647;

// A mark has a point about every two pixels, as a drawn one does.
const arc = (turns, size) => (x, y) => {
  const steps = Math.ceil(turns * size / 8);
  return times(steps + 1, i => {
    const angle = 2 * Math.PI * turns * i / steps;
    return [x + size / 2 * Math.cos(angle), y + size / 2 * Math.sin(angle)];
  });
};
const line = (across, down) => (x, y) => {
  const steps = Math.ceil(Math.hypot(across, down) / 25);
  return times(steps + 1, i => [x + across * (i / steps - 0.5), y + down * (i / steps - 0.5)]);
};
const ring = arc(1, 120), bigRing = arc(1, 300), scale = arc(0.5, 200), hatch = line(300, 500);
const wave = (x, y) => times(80, i => [x + 25 * (i - 40), y + 150 * Math.sin(i / 12 + x)]);
const dot = (x, y) => [[x, y], [x, y]];

// Each of these leaves a clearing for the artist's two rows.
const isClear = ([x, y]) => Math.hypot(x - 6000, y - 4100) > 900;
const scattered = (width = 11400, height = 7400) =>
  times(6000, () => [6000 + width * (random() - 0.5), 4000 + height * (random() - 0.5)]).filter(isClear);

// A hand that stipples puts each mark near the last.
function wandering(step) {
  const fold = (at, size) => Math.abs(size - Math.abs(size - at));
  let [x, y] = [3000, 3000];
  return times(6000, () => [x, y] = [fold(x + step * (random() - 0.5), 12000), fold(y + step * (random() - 0.5), 8000)]).filter(isClear);
}

const inRows = gap => times(3000, i => [300 + gap * (i % 60), 300 + 0.9 * gap * Math.floor(i / 60)]).filter(isClear);

const crowd = (mark, places, was_guessed = false) => places.slice(0, 2495).map(at => [mark(...at), was_guessed]);
const twoRows = (mark, gap, apart = gap) =>
  [[-1, 0], [0, 0], [1, 0], [-1, 1], [0, 1]].map(([i, j]) => [mark(6000 + gap * i, 4000 + apart * j), false]);
const stars = places => places.flatMap(at => times(6, i => [line(200 * Math.cos(i / 2), 200 * Math.sin(i / 2))(...at), false]));

// Each stroke of a figure is given by its middle and the way from one end to the other.
const figures = (strokes, places) =>
  places.flatMap(([x, y]) => strokes.map(([dx, dy, across, down]) => [line(across, down)(x + dx, y + dy), false]));
const brick = [[0, -40, 200, 0], [0, 40, 200, 0], [-100, 0, 0, 80], [100, 0, 0, 80]];
const tuft = [[-55, 5, -50, -90], [0, 0, 0, -105], [55, 5, 50, -90]];
const inCourses = times(1500, i => [300 + 300 * (i % 38) + 150 * (Math.floor(i / 38) % 2), 1900 + 150 * Math.floor(i / 38)]).filter(isClear);
const amongTheirLike = (strokes, places) => [
  ...figures(strokes, places).slice(0, 2500 - 5 * strokes.length),
  ...figures(strokes, [[5700, 4150], [6000, 4150], [6300, 4150], [5850, 4000], [6150, 4000]]),
];

const sheets = {
  "rings in rows by hand": [...crowd(ring, inRows(160)), ...twoRows(ring, 250)],
  "rings in rows by the pen": [...crowd(ring, inRows(160), true), ...twoRows(ring, 250)],
  "rings that were accepted since": [...twoRows(ring, 250), ...crowd(ring, inRows(160), true)],
  "other marks in rows": [...crowd(scale, inRows(160)), ...twoRows(ring, 250)],
  "other marks, scattered": [...crowd(scale, scattered()), ...twoRows(ring, 250)],
  "scattered rings": [...crowd(ring, scattered()), ...twoRows(ring, 250)],
  "scattered rings, with the new ones close together": [...crowd(ring, scattered()), ...twoRows(ring, 140)],
  "scattered rings that overlap": [...crowd(bigRing, scattered()), ...twoRows(bigRing, 350)],
  "rings that are heaped up": [...crowd(bigRing, scattered(4000, 3000)), ...twoRows(bigRing, 350)],
  "scattered dots": [...crowd(dot, scattered()), ...twoRows(dot, 200)],
  "scattered dots, with the new ones close together": [...crowd(dot, scattered()), ...twoRows(dot, 40)],
  "stippled rings": [...crowd(ring, wandering(1500)), ...twoRows(ring, 250)],
  "stippled dots": [...crowd(dot, wandering(600)), ...twoRows(dot, 200)],
  "stars of six strokes": [
    ...crowd(dot, inRows(160)).slice(0, 4),
    ...stars(scattered().slice(0, 411)),
    ...stars([[5700, 4000], [6000, 4000], [6300, 4000], [5700, 4300], [6000, 4300]]),
  ],
  "scattered hatching": [...crowd(hatch, scattered()), ...twoRows(hatch, 100, 500)],
  "long waves, scattered": [...crowd(wave, scattered(9000).filter(([, y]) => Math.abs(y - 4100) > 600)), ...twoRows(ring, 250)],
  "small dots in a small ring": [...crowd(scale, inRows(160)).slice(1), [arc(1, 700)(6000, 4000), false], ...twoRows(dot, 32)],
  "bricks of four strokes in courses": amongTheirLike(brick, inCourses),
  "bricks of four strokes, scattered": amongTheirLike(brick, scattered()),
  "tufts in rows": amongTheirLike(tuft, inCourses),
  "scattered tufts": amongTheirLike(tuft, scattered()),
};

function saved([points, was_guessed]) {
  const whole = points.flat().map(Math.round);
  const moves = whole.map((part, i) => part - (whole[i - 2] ?? 0));
  return { moves, color: "black", nib: "medium", was_guessed, millis: 300 };
}

// From the press until the page has been painted.
const timePress = label => tablet.ask(async label => {
  const began = performance.now();
  document.querySelector(`[aria-label='${label}']`).click();
  await new Promise(painted => requestAnimationFrame(() => setTimeout(painted)));
  return [performance.now() - began, document.querySelector(".prompt p").textContent];
}, label);

// How many times slower the browser is just now than it should be, when this takes about 60 ms.
const slowness = () => tablet.ask(() => {
  const began = performance.now();
  let points = [];
  for (let i = 0; i < 2e6; i++) points[i % 5e4] = { x: Math.hypot(i, 1), y: i };
  return Math.max(1, (performance.now() - began) / 60);
});

// Each press is a button's label, and the percentage that shows afterward.
export function testOnEachSheet(title, presses) {
  for (const [name, strokes] of Object.entries(sheets)) {
    test(`${title} among ${name}`, async context => {
      ok(strokes.length === 2500);
      await tablet.startAfresh();
      await tablet.ask(book => localStorage.setItem("sketchbook", book), JSON.stringify({ sheets: { blank: strokes.map(saved) } }));
      await tablet.reload();
      await tablet.mouse.press("Blank");
      await tablet.until(() => document.querySelectorAll(".ink > .mark").length === 2500);
      for (const [label, percent] of presses) {
        const before = await slowness();
        const [millis, advice] = await timePress(label);
        const limit = 1000 * Math.max(before, await slowness());
        context.diagnostic(`${label} took ${Math.round(millis)} ms of ${Math.round(limit)}: ${advice}`);
        ok(/^\d+ guess/.test(advice), advice);
        ok(await tablet.ask(() => document.querySelector(".sizes span").textContent) === percent);
        ok(millis < limit, `${label} took ${Math.round(millis)} ms`);
      }
    });
  }
}
