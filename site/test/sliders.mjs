#!/usr/bin/env node
// Checks where the sliders paint, by comparing pictures of the page with and without each one.
import { withPage } from "./support/chromium.mjs";
import { expect } from "./support/expect.mjs";
import { everySlider, setSlider } from "./support/sliders.mjs";

const tolerance = "[aria-label='Tolerance in cents']";

await withPage(async (page) => {
  for (const theme of ["light", "dark"]) {
    await page.open(1280, theme);
    await checkStaysInPlace(page, tolerance, "min", `at 1280 pixels, ${theme}`);
  }

  for (const width of [1280, 390]) {
    await page.open(width);
    await checkToleranceEnds(page, `at ${width} pixels`);
  }

  for (const width of [340, 700, 1280]) {
    await page.open(width);
    await page.run(() => document.querySelector("#plan .add").click());
    for (const slider of await page.run(everySlider)) {
      for (const end of ["max", "min"]) await checkStaysInPlace(page, slider, end, `at ${width} pixels`);
    }
  }
});

async function checkStaysInPlace(page, slider, end, where) {
  const paint = await paintAt(page, slider, end);
  const { name, figure, controls } = await page.run(surroundings, slider);
  const subject = `${where}: "${name}" at its ${end}`;
  expect(contains(figure, paint), `${subject} draws outside its figure`);
  for (const control of controls) expect(!overlaps(control.box, paint), `${subject} draws over "${control.name}"`);
}

async function checkToleranceEnds(page, where) {
  const lowest = await paintAt(page, tolerance, "min");
  const highest = await paintAt(page, tolerance, "max");
  await page.run(() => document.activeElement.blur());
  const unfocused = await paintOf(page, tolerance);
  const radius = (paint) => (paint.bottom - paint.top) / 2;

  expect(radius(unfocused) >= 8 && isSamePixel(unfocused.right - unfocused.peak, radius(unfocused)), `${where}: the handle isn't whole`);
  expect(radius(highest) > radius(unfocused), `${where}: the focus adds no ring`);
  expect(isSamePixel(lowest.peak - lowest.left, radius(lowest)), `${where}: at 0, the slider doesn't begin with a whole ring`);
  expect(isSamePixel(highest.right - highest.peak, radius(highest)), `${where}: at 50, the slider doesn't end with a whole ring`);

  // Each end of the track shows while the handle is at the other.
  expect(isSamePixel(highest.left, lowest.peak), `${where}: the track doesn't begin at 0 cents`);
  expect(isSamePixel(lowest.right, highest.peak), `${where}: the track doesn't end at 50 cents`);
}

// What a slider paints when it has the focus, and is at its "min" or its "max".
async function paintAt(page, slider, end) {
  const value = await page.run((slider, end) => {
    const input = document.querySelector(slider);
    input.focus({ focusVisible: true, preventScroll: true });
    return input[end];
  }, slider, end);
  await page.run(setSlider, slider, value);
  await page.run((slider) => document.querySelector(slider).scrollIntoView({ block: "center", behavior: "instant" }), slider);
  return paintOf(page, slider);
}

async function paintOf(page, slider) {
  const shown = await page.picture();
  await page.run(setOpacity, slider, "0");
  const hidden = await page.picture();
  await page.run(setOpacity, slider, "");
  return page.run(difference, shown, hidden);
}

// On a phone a figure is as wide as the window, so paint that reaches its edge has been cut off.
function contains(outer, inner) {
  return outer.left < inner.left && inner.right < outer.right && outer.top < inner.top && inner.bottom < outer.bottom;
}

function overlaps(one, other) {
  return one.left < other.right && other.left < one.right && one.top < other.bottom && other.top < one.bottom;
}

function isSamePixel(one, other) {
  return Math.abs(one - other) <= 1;
}

// The rest run in the page.

// A slider on a string is invisible, and the bead after it is its handle.
function setOpacity(slider, opacity) {
  for (const part of document.querySelectorAll(`${slider}, ${slider} + .bead`)) part.style.opacity = opacity;
}

// The beads on a string aren't among the controls, since two that are 50 cents apart may touch.
function surroundings(slider) {
  const input = document.querySelector(slider);
  const name = (element) => element.ariaLabel ?? element.textContent;
  const box = (element) => element.getBoundingClientRect().toJSON();
  const others = [...document.querySelectorAll("figure :is(button, select, input:not(.grip))")].filter((other) => other !== input);
  return {
    name: name(input),
    figure: box(input.closest("figure")),
    controls: others.map((other) => ({ name: name(other), box: box(other) })),
  };
}

// The box around the pixels in which two pictures differ. `peak` is the middle of its top row,
// which for a level slider is above the handle's center.
async function difference(...pictures) {
  const [one, other] = await Promise.all(pictures.map(async (picture) => {
    const image = await createImageBitmap(new Blob([Uint8Array.from(atob(picture), (byte) => byte.charCodeAt(0))]));
    const canvas = new OffscreenCanvas(image.width, image.height).getContext("2d");
    canvas.drawImage(image, 0, 0);
    return canvas.getImageData(0, 0, image.width, image.height);
  }));

  const points = [];
  one.data.forEach((channel, at) => {
    if (channel !== other.data[at]) points.push({ x: (at >> 2) % one.width, y: Math.floor((at >> 2) / one.width) });
  });
  if (points.length === 0) throw new Error("the slider paints nothing");

  const topRow = points.filter((point) => point.y === points[0].y);
  return {
    left: points.reduce((least, point) => Math.min(least, point.x), Infinity),
    right: points.reduce((most, point) => Math.max(most, point.x + 1), 0),
    top: points[0].y,
    bottom: points.at(-1).y + 1,
    peak: (topRow[0].x + topRow.at(-1).x + 1) / 2,
  };
}
