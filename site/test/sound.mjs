#!/usr/bin/env node
// Listens to the real synthesizer. The page gets an audio context that records in place of playing,
// and whose clock doesn't depend on the machine's speed.
import assert from "node:assert/strict";
import { withPage } from "./support/chromium.mjs";

const key = "#slide [aria-label='E♭4']";
const heldTones = "[aria-label='Hear it with E']";
const soundSwitch = "[role=switch]";

// Peaks, as shares of full volume.
const audible = 0.02;
const silent = 0.0001;

await withPage(async (page) => {
  const listenAfter = async (...clicks) => {
    await page.open(1280);
    return page.run(record, clicks);
  };

  const { hertz } = await listenAfter([0, key]);
  assert(Math.abs(1200 * Math.log2(hertz / 311.127)) < 1, `E♭4 sounds at ${hertz} Hz`);

  for (const tone of [key, heldTones]) {
    const [begin, off, on] = [[0, tone], [0.1, soundSwitch], [0.2, soundSwitch]];
    assert((await listenAfter(begin)).peak > audible, `${tone} makes no sound`);
    assert((await listenAfter(begin, off)).peak < silent, `${tone} goes on with the sound off`);
    assert((await listenAfter(begin, off, on, [0.25, tone])).peak > audible, `${tone} doesn't come back`);
  }
});

// Makes each click at its time in seconds, and measures what sounds from 0.3 to 0.5 seconds.
async function record(clicks) {
  const rate = 48_000;
  const context = new OfflineAudioContext(1, 0.5 * rate, rate);
  const resume = context.resume.bind(context);
  context.resume = async () => {};  // The page mustn't start the clock in the middle of a click.
  window.AudioContext = function () { return context; };

  const steps = clicks.map(async ([time, selector]) => {
    await context.suspend(time);
    document.querySelector(selector).click();
    await new Promise(requestAnimationFrame);
    await resume();
  });

  const [recording] = await Promise.all([context.startRendering(), ...steps]);
  const samples = recording.getChannelData(0).slice(0.3 * rate);
  const peak = Math.max(...samples.map(Math.abs));

  // One tone falls through zero once in each cycle.
  const drops = [...samples.keys()].filter((at) => samples[at - 1] > 0 && samples[at] <= 0);
  return { peak, hertz: (rate * (drops.length - 1)) / (drops.at(-1) - drops[0]) };
}
