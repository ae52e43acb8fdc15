#!/usr/bin/env node
// No tour of the page reaches every branch, so this searches the source for two things: words that
// call a tuning correct, and ways to make a sound that go around the sound switch.
import assert from "node:assert/strict";
import { readdirSync, readFileSync } from "node:fs";

const site = new URL("../", import.meta.url);
const read = (path) => readFileSync(new URL(path, site), "utf8");
const verdicts = read("src/verdicts.txt").trim().split("\n");

const sources = readdirSync(new URL("src", site), { recursive: true })
  .filter((name) => /\.(stet|css)$/.test(name))
  .map((name) => `src/${name}`);

const lines = ["index.html", "style.css", ...sources]
  .flatMap((path) => read(path).split("\n").map((text) => ({ path, text: text.trim() })))
  .filter(({ text }) => !text.startsWith("//"));

// A `true` that's outside the line's quotes, or is all of an attribute, is only code.
function hasVerdict(text) {
  const code = text.replaceAll('="true"', "");
  const quoted = code.match(/".*"/)?.[0] ?? "";
  const words = `${quoted} ${code.replaceAll("true", "")}`.toLowerCase();
  return verdicts.some((verdict) => words.includes(verdict));
}

assert(hasVerdict('0 => "The Correct {key}."'));
assert(hasVerdict('<p>"its " <i>"true"</i> " home"</p>'));
assert(!hasVerdict('<Play label="Play it" aria-hidden="true" is_keyed={true}/>'));
assert.deepEqual(lines.filter(({ text }) => hasVerdict(text)), []);

// Web Audio comes with the browser's own API, which only the synthesizer and parts/fingers.stet
// have a use for. package.stet keeps its sound to the synthesizer.
assert.deepEqual(
  lines.filter(({ text }) => /^import (browser|sound)\b|<(audio|video)\b/.test(text)).map(({ path, text }) => `${path}: ${text}`).sort(),
  ["src/parts/fingers.stet: import browser", "src/sound/synthesizer.stet: import browser"],
);
