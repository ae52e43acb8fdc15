#!/usr/bin/env node
// Prints the essay to PDF as the browser's own Print does, with background graphics off, and reads
// back what the PDF paints.
import { inflateSync } from "node:zlib";
import { withPage } from "./support/chromium.mjs";
import { expect } from "./support/expect.mjs";

// How many there are of each kind of mark, with Rast in the set. Only some notes have a gap.
const marks = [
  ...["#melody", "#move"].flatMap((figure) => [
    [`${figure} .slot .note`, 15],
    [`${figure} .slot .keyed`, 15],
    [`${figure} .slot .gap`, 4],
  ]),
  ["#melody .stripe", 15],
  ["#move .stripe", 27],
  ["#melody .legend i", 3],
  ["#move .legend i", 4],
  ["#retune .band", 8],
  ["#retune .tip", 8],
  ["#compare .key.black", 10],
  ["#compare .bead", 8],
  ["#plan .key-chart .held", 2],
];

await withPage(async (page) => {
  for (const theme of ["light", "dark"]) {
    await page.open(1100, theme);
    if (theme === "light") await page.run(() => document.querySelector("#plan .add").click());

    const blank = fills(await printOnly(page, "nothing"));
    for (const [selector, count] of marks) {
      const printed = fills(await printOnly(page, selector)) - blank;
      expect(printed >= count, `${theme}: ${printed} shapes are printed for the ${count} of ${selector}`);
    }

    // A PDF has no blur, so a name's shadow would be a picture.
    expect(!(await printOnly(page, ".name")).includes("/Subtype /Image"), `${theme}: the names are smudged`);

    // Whatever a figure has, be it a mark or the color of a text, is printed just as with backgrounds.
    for (const figure of await page.run(everyFigure)) {
      const whole = `${figure}, ${figure} *`;
      const [without, withThem] = [await printOnly(page, whole), await printOnly(page, whole, true)];
      expect(streams(without).join() === streams(withThem).join(), `${theme}: ${figure} needs background graphics`);
    }
  }

  // Wherever the pages end, no drawing is cut in two.
  const drawings = ["#melody .roll", "#move .roll", ".gauges", ".key-chart", "#build :is(.string, .keys)"];
  for (const drop of [0, 250, 500, 750]) {
    await page.run((drop) => (document.querySelector("main").style.paddingTop = `${drop}px`), drop);
    for (const drawing of drawings) {
      const pages = streams(await printOnly(page, `${drawing}, ${drawing} *`)).filter((stream) => /^BT$/m.test(stream));
      expect(pages.length === 1, `${drop} pixels lower, ${drawing} is on ${pages.length} pages`);
    }
  }
});

function everyFigure() {
  return [...document.querySelectorAll("figure")].map((figure) => `#${figure.closest("section").id} figure`);
}

// Everything else keeps its place, but paints nothing. Nor does a mere border or shadow of a mark
// that should be filled.
async function printOnly(page, selector, hasBackgrounds = false) {
  await page.run((selector) => {
    const sheet = new CSSStyleSheet();
    sheet.replaceSync(`
      * { visibility: hidden; transition: none !important }
      :root, body { background: none !important }
      .key, .bead, .band { border-color: transparent !important; box-shadow: none !important }
      ${selector} { visibility: visible }
    `);
    document.adoptedStyleSheets = [sheet];
  }, selector);
  return page.pdf(hasBackgrounds);
}

// The drawing instructions of the pages, and of the groups that they draw.
function streams(pdf) {
  return [...pdf.toString("latin1").matchAll(/(\/FlateDecode\s+)?\/Length (\d+)>> stream\n/g)].map((found) => {
    const start = found.index + found[0].length;
    const bytes = pdf.subarray(start, start + Number(found[2]));
    return (found[1] ? inflateSync(bytes) : bytes).toString("latin1");
  });
}

// How many shapes are filled or outlined in a color that isn't the paper's.
function fills(pdf) {
  let count = 0;
  for (const stream of streams(pdf)) {
    let isWhite = false;
    for (const line of stream.split("\n")) {
      if (/ (rg|scn)$/.test(line)) isWhite = line.endsWith("1 1 1 rg");
      if (/^(f\*?|S)$/.test(line) && !isWhite) count++;
    }
  }
  return count;
}
