#!/usr/bin/env node
// Checks that the deciding points can be seen. It finds each element wherever it's drawn, and
// reads its color from the screen, so it doesn't mind a change of layout.
import assert from "node:assert/strict";
import { withTab } from "./helpers/chromium.mjs";

const point = (sheet, number) => `${sheet} .rulings li:nth-child(${number})`;
const phrase = (sheet, number) => `${sheet} .phrase:has(+ sup[aria-label^="MP${number} "])`;

// Runs in the page, and returns the commonest color of an element in a picture of the window.
async function colorOnScreen(picture, selector) {
  const bytes = Uint8Array.from(atob(picture), (char) => char.charCodeAt(0));
  const canvas = new OffscreenCanvas(innerWidth, innerHeight).getContext("2d");
  canvas.drawImage(await createImageBitmap(new Blob([bytes])), 0, 0);

  // Words that wrap have a box on each line.
  const [{ x, y, width, height }] = document.querySelector(selector).getClientRects();
  const { data } = canvas.getImageData(x, y, width, height);
  const pixels = [];
  for (let at = 0; at < data.length; at += 4) pixels.push([...data.subarray(at, at + 3)]);
  return [...Map.groupBy(pixels, String).values()].sort((a, b) => b.length - a.length)[0][0];
}

// Runs in the page, and returns the color of one of style.css's variables.
function colorOfVariable(name) {
  const probe = document.body.appendChild(document.createElement("i"));
  probe.style.color = `var(${name})`;
  const color = getComputedStyle(probe).color.match(/\d+/g).map(Number);
  probe.remove();
  return color;
}

// Two colors can be told apart if their red, green or blue differs by a tenth of its range.
const differ = (first, second) => first.some((part, at) => Math.abs(part - second[at]) > 25);

await withTab(async (tab) => {
  async function seen(selector) {
    await tab.run((it) => document.querySelector(it).scrollIntoView({ block: "center" }), selector);

    // A picture that's taken at once may be of the frame before the scroll.
    for (const _ of [1, 2, 3]) await tab.run(() => new Promise(requestAnimationFrame));
    return tab.run(colorOnScreen, await tab.screenshot(), selector);
  }

  for (const scheme of ["light", "dark"]) {
    await tab.visit("/?answer=104", 1366, 680, scheme);
    const below = await tab.run(colorOfVariable, "--highlight-below");
    const above = await tab.run(colorOfVariable, "--highlight-above");
    assert.ok(differ(below, above), `the two highlights look alike in ${scheme} mode`);

    // MP1 decides 104's lower boundary, and MP3 its upper one.
    for (const [sheet, highlights] of [
      [".open", { 1: below, 3: above }],
      [".side-below", { 1: below }],
      [".side-above", { 3: above }],
    ]) {
      for (const number of [1, 2, 3]) {
        for (const selector of [point(sheet, number), phrase(sheet, number)]) {
          const color = await seen(selector);
          const expected = highlights[number];
          const found = `in ${scheme} mode, ${selector} is rgb(${color})`;
          if (expected) assert.deepEqual(color, expected, `${found}, and not rgb(${expected})`);
          else assert.ok(differ(color, below) && differ(color, above), `${found}, a highlight`);
        }
      }
    }
  }
});
