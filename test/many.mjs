#!/usr/bin/env node
// Times the page with 500 answers of her own, of a usual length and then as long as they may be.
import assert from "node:assert/strict";
import { withTab } from "./helpers/chromium.mjs";
import { click, storeAnswers, type } from "./helpers/steps.mjs";

// Half the answers go each way on a slip that the senior team never met, so each is out of step with
// 250 others.
function manyAnswers(wordsLength, reasonLength) {
  return Array.from({ length: 500 }, (_, place) => {
    const id = 9001 + place;
    const line = (_, at) => `KE = ${id + at} × 9.8 − 29 400 = 2.${at} x 10^4 J, so v = ${at} m/s`;
    const words = Array.from({ length: 30 }, line).join("; ").slice(0, wordsLength);
    const reason = "The second line’s 24 000 J contradicts it. ".repeat(8).slice(0, reasonLength);
    const rulings = Array(5).fill({ is_given: id % 2 === 0, reason, slip: "contradiction" });
    return { question: 5, words, rulings };
  });
}

const sortByMark = 'th[aria-label="Mark"] button';
const steps = [
  ["start a search", "#search", "s"],
  ["type in the search", "#search", "e"],
  ["choose a facet", '[aria-label^="Me,"]'],
  ["clear the filters", "#toolbar .link"],
  ["sort by mark", sortByMark],
  ["start an answer", "#match", "KE = 9250 9251 9252 9253 9254 9255 9256 9257 9258 9259 9260 9261 9262 9263 so"],
  ["type in the answer", "#match", "4"],
  ["open a row", "tr:has(.mine) .row-link:not([aria-current])"],
  ["edit it", ".own-actions button"],
  ["type in the form", ".draft .words", "a"],
  ["withhold a point", '[aria-label="Withhold MP1"]'],
  ["keep it", ".actions .primary"],
  ["start the next answer", "#match", "v"],
  ["search again", "#search", "s"],
];

async function timeWithSamplesAlone(tab) {
  await tab.visit("/", 1366, 768);
  await storeAnswers(tab, []);
  await tab.visit("/", 1366, 768);
  let total = 0;
  for (let count = 0; count < 5; count++) total += await click(tab, sortByMark);
  return total / 5;
}

await withTab(async (tab) => {
  for (const [size, wordsLength, reasonLength] of [["usual", 100, 42], ["longest", 999, 300]]) {
    const yardstick = await timeWithSamplesAlone(tab);
    await storeAnswers(tab, manyAnswers(wordsLength, reasonLength));
    await tab.visit("/", 1366, 768);
    const times = { load: await tab.run(() => performance.now()) };
    assert.equal(await tab.run(() => document.querySelector(".total b").textContent), "612");
    for (const [name, selector, text] of steps) {
      times[name] = await (text ? type(tab, selector, text) : click(tab, selector));
    }

    for (const [name, time] of Object.entries(times)) {
      console.log(`${size}: ${name} took ${time.toFixed(0)} ms`);
    }

    // Machines differ, so the yardstick is this one's time to sort the samples alone.
    const mean = Object.values(times).reduce((sum, time) => sum + time) / (steps.length + 1);
    assert.ok(mean < 2 * yardstick, `a step took ${mean} ms, against ${yardstick}`);
  }
});
