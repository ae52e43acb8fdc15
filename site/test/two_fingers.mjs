#!/usr/bin/env node
// Two fingers zoom and scroll the page from any slider, and leave every slider and figure as it was.
import { between, changes, checkEverySlider, either, glide, nearBead, onTrack, state, touch, watch } from "./support/gestures.mjs";

await checkEverySlider([pinch, scrollWithTwo, linger, dragThenPinch]);

async function pinch(page, slider) {
  const { before, after } = await watch(page, async () => spread(page, await landTwo(page, slider)));
  return changes(before, after) ?? (after.zoom > 1.2 ? null : "the page didn't zoom");
}

async function scrollWithTwo(page, slider) {
  const way = { x: between(-40, 40), y: either(-150, 150) };
  const { before, after } = await watch(page, async () => glide(page, await landTwo(page, slider), [way, way]));
  return changes(before, after) ?? (Math.abs(after.top - before.top) > 50 ? null : "the page didn't scroll");
}

// One of two fingers lifts and may land again. Then the one on the slider may slide along it.
async function linger(page, slider) {
  const { before, after } = await watch(page, async () => {
    const fingers = await landTwo(page, slider);
    const leaving = either(...fingers);
    await touch(page, "touchEnd", [leaving]);
    if (leaving === fingers[0]) await touch(page, "touchStart", fingers);
    const down = leaving === fingers[0] ? fingers : [fingers[0]];
    if (either(true, false)) await glide(page, down, [slider.along, { x: 0, y: 0 }]);
  });
  return changes(before, after);
}

async function dragThenPinch(page, slider) {
  const untouched = await page.run(state);
  const finger = { id: 0, ...slider.bead };
  await touch(page, "touchStart", [finger]);
  const [dragged] = await glide(page, [finger], [slider.along]);
  const { before, after } = await watch(page, async () => {
    const fingers = [dragged, beside(dragged)];
    await touch(page, "touchStart", fingers);
    await spread(page, fingers);
  });
  if (!changes(untouched, before)) return "one finger didn't drag it";
  return changes(before, after) ?? (after.zoom > 1.2 ? null : "the page didn't zoom");
}

// The first of the two is on the slider's bead or anywhere along it. Either may land first.
async function landTwo(page, slider) {
  const onSlider = { id: 0, ...either(nearBead(slider), onTrack(slider)) };
  const fingers = [onSlider, beside(onSlider)];
  await touch(page, "touchStart", [either(...fingers)]);
  await touch(page, "touchStart", fingers);
  return fingers;
}

// Another finger, toward the middle of a phone.
function beside({ x, y }) {
  return { id: 1, x: x + between(50, 110) * (x < 195 ? 1 : -1), y: y + between(-90, 90) };
}

function spread(page, [one, other]) {
  const stretch = 80 / Math.hypot(one.x - other.x, one.y - other.y);
  const way = { x: (one.x - other.x) * stretch, y: (one.y - other.y) * stretch };
  return glide(page, [one, other], [way, { x: -way.x, y: -way.y }]);
}
