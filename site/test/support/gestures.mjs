// Drawn gestures on Chromium's simulated touch screen, which are the same on every run.
import { withPage } from "./chromium.mjs";
import { expect } from "./expect.mjs";
import { everySlider, setSlider } from "./sliders.mjs";

const steps = 5;

// Chromium scrolls nothing for two fingers that go much faster, wherever they land.
const stepSeconds = 0.04;

let seed = 1;
let clock = Date.now() / 1000;

// Tries the checks on every slider of the page, on a phone and on a laptop's touch screen. Each is
// given the page and where the slider is, and returns its complaint if it has one.
export async function checkEverySlider(checks) {
  for (const [device, width] of [["phone", 390], ["laptop", 1100]]) {
    await withPage(async (page) => {
      await page.openTouchScreen(width, device === "phone");
      for (const selector of await page.run(everySlider)) {
        for (const check of checks) {
          const slider = await page.run(bringToMiddle, selector);
          const complaint = await check(page, slider);
          expect(!complaint, `${device}, ${selector}, ${check.name}: ${complaint}`);
          await page.run(setSlider, selector, slider.value);
          await page.zoomOut();
        }
      }
    });
  }
}

export function changes(before, after) {
  if (before.values !== after.values) return `the sliders went from ${before.values} to ${after.values}`;
  return before.shown === after.shown && before.saved === after.saved ? null : "a figure or what's saved has changed";
}

// The page's state before a gesture, and after all its fingers have come to rest and lifted.
export async function watch(page, gesture) {
  const before = await page.run(state);
  await gesture();
  await touch(page, "touchEnd", [], 0.5);

  // The next finger mustn't make a double tap.
  clock += 1;
  return { before, after: await page.run(state) };
}

export function nearBead({ bead }) {
  return { x: bead.x + between(-7, 7), y: bead.y + between(-7, 7) };
}

export function onTrack({ box }) {
  return { x: between(box.left + 4, box.right - 4), y: between(box.top + 4, box.bottom - 4) };
}

// Moves the fingers together, each its own way, and returns where they end.
export async function glide(page, fingers, ways) {
  const at = (part) => fingers.map(({ id, x, y }, i) => ({ id, x: x + ways[i].x * part, y: y + ways[i].y * part }));
  for (let step = 1; step <= steps; step++) await touch(page, "touchMove", at(step / steps));
  return at(1);
}

export function touch(page, type, fingers, secondsLater = stepSeconds) {
  clock += secondsLater;
  return page.touch(type, fingers, clock);
}

export function between(low, high) {
  seed = (seed * 48271) % 2147483647;
  return Math.round(low + (high - low) * (seed / 2147483647));
}

export function either(one, other) {
  return between(0, 1) === 0 ? one : other;
}

// The rest run in the page.

// `along` is a drag toward the slider's farther end.
async function bringToMiddle(selector) {
  const input = document.querySelector(selector);
  input.scrollIntoView({ block: "center", behavior: "instant" });
  await new Promise((resolve) => requestAnimationFrame(() => requestAnimationFrame(resolve)));

  const box = input.getBoundingClientRect().toJSON();
  const part = (input.value - input.min) / (input.max - input.min);
  const distance = part < 0.5 ? 40 : -40;
  const isUpright = input.ariaOrientation === "vertical";
  const drawn = input.nextElementSibling?.getBoundingClientRect();
  const bead = isUpright
    ? { x: box.left + box.width / 2, y: box.bottom - box.width / 2 - part * (box.height - box.width) }
    : { x: drawn ? drawn.left + drawn.width / 2 : box.left + 8 + part * (box.width - 16), y: box.top + box.height / 2 };
  return { selector, value: input.value, box, bead, isUpright, along: isUpright ? { x: 0, y: -distance } : { x: distance, y: 0 } };
}

export async function state() {
  await new Promise((resolve) => requestAnimationFrame(() => requestAnimationFrame(resolve)));
  return {
    values: [...document.querySelectorAll("input[type=range]")].map((input) => input.value).join(),
    shown: document.querySelector("main").textContent,
    saved: JSON.stringify([localStorage, sessionStorage]),
    zoom: visualViewport.scale,
    top: visualViewport.pageTop,
  };
}
