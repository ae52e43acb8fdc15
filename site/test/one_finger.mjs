#!/usr/bin/env node
// A finger that scrolls the page from any slider leaves every slider and figure as it was.
import { between, changes, checkEverySlider, either, glide, nearBead, onTrack, touch, watch } from "./support/gestures.mjs";

await checkEverySlider([swipeSteeply, swipeSteeply, swipeDiagonally, stopAGlide]);

// Only the bead of an upright slider keeps a finger that goes up or down.
async function swipeSteeply(page, slider) {
  let start = onTrack(slider);
  while (slider.isUpright && Math.abs(start.y - slider.bead.y) < 30) start = onTrack(slider);
  const { before, after } = await swipe(page, start, { x: between(-100, 100), y: either(-150, 150) });
  return changes(before, after) ?? (after.top === before.top ? "the page didn't scroll" : null);
}

// This may scroll or slide, but not both.
async function swipeDiagonally(page, slider) {
  const { x, y } = nearBead(slider);
  const { before, after } = await swipe(page, { x: Math.round(x), y: Math.round(y) }, { x: either(-100, 100), y: either(-100, 100) });
  return Math.abs(after.top - before.top) > 50 ? changes(before, after) : null;
}

function swipe(page, start, way) {
  return watch(page, async () => {
    const fingers = [{ id: 0, ...start }];
    await touch(page, "touchStart", fingers);
    await glide(page, fingers, [way]);
  });
}

// The page is gliding, as after a flick, and a finger stops it by landing on the slider.
async function stopAGlide(page, slider) {
  const { before, after } = await watch(page, async () => {
    await page.run(keepFigureStill, slider.selector, true);
    const landing = [{ id: 0, ...(slider.isUpright ? nearBead(slider) : either(nearBead(slider), onTrack(slider))) }];

    // On a busy machine the glide may be over first, and then lifting would be a real tap.
    for (let tries = 0; tries < 5; tries++) {
      await page.run(setGliding);
      await touch(page, "touchStart", landing);
      if (await page.run(() => window.wasGliding)) return;
      await touch(page, "touchCancel", []);
    }
    throw new Error("the page never glides");
  });
  await page.run(() => scrollTo({ top: 0, behavior: "instant" }));
  await page.run(keepFigureStill, slider.selector, false);
  return changes(before, after);
}

// The rest run in the page.

// A simulated flick glides only now and then, so a smooth scroll stands in for it. But only after a
// real flick does the browser drop its own click, which is all that an upright track hears.
async function setGliding() {
  let isOver = false;
  addEventListener("scrollend", () => (isOver = true), { once: true });
  addEventListener("touchstart", () => (window.wasGliding = !isOver), { once: true });
  const height = document.body.scrollHeight;
  scrollTo({ top: scrollY < height / 2 ? height : 0, behavior: "smooth" });
  await new Promise((resolve) => addEventListener("scroll", resolve, { once: true }));
}

// Otherwise the slider would glide away from under the finger.
function keepFigureStill(selector, isStill) {
  const figure = document.querySelector(selector).closest("figure");
  const { left, top, width } = figure.getBoundingClientRect();
  figure.style.cssText = isStill ? `position: fixed; z-index: 5; margin: 0; left: ${left}px; top: ${top}px; width: ${width}px` : "";
}
