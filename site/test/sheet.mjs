#!/usr/bin/env node
// Checks that "Print the set" asks the browser to print once the sheet is drawn, and that the sheet
// is dark on white in both themes, and goes afterward.
import assert from "node:assert/strict";
import { withPage } from "./support/chromium.mjs";
import { setSlider } from "./support/sliders.mjs";

// These turn a key past its neighbor, so that the sheet has warnings.
const crowding = [["Note 3 of the scale", 380], ["Note 4 of the scale", 430], ["Note 5 of the scale", 500], ["Tolerance in cents", 20]];

await withPage(async (page) => {
  for (const theme of ["light", "dark"]) {
    await page.open(700, theme);
    for (const [label, value] of crowding) await page.run(setSlider, `[aria-label='${label}']`, value);
    assert.match(await page.run(printTwoPieces), /will sound higher/);
    await page.usePrintStyles(theme);
    await page.picture();
    const { inks, papers } = await page.run(colors);
    for (const ink of inks) assert(ink.slice(0, 3).every((channel) => channel < 80) && ink[3] === 255, `${theme}: some text is ${ink}`);
    for (const paper of papers) assert(paper[3] === 0 || paper.every((channel) => channel === 255), `${theme}: a background is ${paper}`);
    assert.equal(await page.run(sheetsAfterPrintingAgain), 0);
  }
});

// The rest run in the page.

// Returns what the sheet said at the moment that the browser was asked to print.
async function printTwoPieces() {
  const press = async (label) => {
    [...document.querySelectorAll("#plan button")].find((button) => button.textContent === label).click();
    await new Promise(requestAnimationFrame);
  };

  const printed = new Promise((resolve) => (window.print = () => resolve(document.querySelector(".sheet")?.textContent)));
  for (const label of ["Add to the set", "On paper", "Add to the set", "Print the set"]) await press(label);
  return printed;
}

// On a computer, the browser says that it has printed before its `print` has even returned.
async function sheetsAfterPrintingAgain() {
  dispatchEvent(new Event("afterprint"));
  await new Promise(requestAnimationFrame);
  await new Promise((resolve) => {
    window.print = () => resolve(dispatchEvent(new Event("afterprint")));
    [...document.querySelectorAll("#plan button")].find((button) => button.textContent === "Print the set").click();
  });
  await new Promise(requestAnimationFrame);
  return document.querySelectorAll(".sheet").length;
}

// The red, green, blue and alpha of every text that shows, and of every background.
function colors() {
  const channels = (color) => {
    const canvas = new OffscreenCanvas(1, 1).getContext("2d");
    canvas.fillStyle = color;
    canvas.fillRect(0, 0, 1, 1);
    return [...canvas.getImageData(0, 0, 1, 1).data];
  };

  const shown = [...document.querySelectorAll("html, body, body *")].filter((element) => element.checkVisibility());
  const hasText = (element) => [...element.childNodes].some((node) => node.nodeType === Node.TEXT_NODE && node.data.trim());
  return {
    inks: shown.filter(hasText).map((element) => channels(getComputedStyle(element).color)),
    papers: shown.map((element) => channels(getComputedStyle(element).backgroundColor)),
  };
}
