#!/usr/bin/env node
// Checks where the table's words are drawn, which a page test can't do for part of an element.
import assert from "node:assert/strict";
import { test } from "node:test";
import { withTab } from "./helpers/chromium.mjs";
import { click, outOfStep, storeAnswers, type } from "./helpers/steps.mjs";

// Runs in the page, and returns the rows whose words or reason leave their cell or the window.
function rowsCutOff() {
  const isCutOff = (words) => {
    const text = words.getBoundingClientRect();
    const cell = words.closest("td").getBoundingClientRect();
    const isTooWide = text.left < cell.left || text.right > Math.min(cell.right, innerWidth);
    const isTooTall = text.top < cell.top || text.bottom > cell.bottom;
    const hides = words.scrollWidth > words.clientWidth || words.scrollHeight > words.clientHeight;
    return isTooWide || isTooTall || hides;
  };
  return [...document.querySelectorAll("tbody :is(.words, .treatment)")]
    .filter(isCutOff)
    .map((words) => words.closest("tr").cells[0].textContent);
}

// Runs in the page, and returns the numbers inside an element that are drawn on more than one line.
function splitNumbers(selector) {
  const number = /(\d{1,3}(\s\d{3})+(?!\d)|\d+)(\.\d+)?(\s×\s10⁻?[⁰¹²³⁴-⁹]+)?/g;
  const texts = document.createTreeWalker(document.querySelector(selector), NodeFilter.SHOW_TEXT);
  const split = [];
  while (texts.nextNode()) {
    for (const { 0: found, index } of texts.currentNode.data.matchAll(number)) {
      const range = new Range();
      range.setStart(texts.currentNode, index);
      range.setEnd(texts.currentNode, index + found.length);
      const lines = new Set([...range.getClientRects()].map((box) => box.top));
      if (lines.size > 1) split.push(found);
    }
  }

  return split;
}

// Runs in the page, and returns the most that a row is taller than it has to be, in pixels.
function spareHeight(leastHeight) {
  const heightOf = (element) => element.getBoundingClientRect().height;
  const contents = (row) => [...row.querySelectorAll("td > *")];
  const needed = (row) => Math.max(leastHeight, ...contents(row).map(heightOf));
  const rows = [...document.querySelectorAll("tbody tr")];
  return Math.max(...rows.map((row) => heightOf(row) - needed(row)));
}

// Runs in the page.
async function waitFor(selector) {
  while (!document.querySelector(selector)) await new Promise(requestAnimationFrame);
}

// Runs in the page, and makes every line of text break wherever it's allowed to.
function squeeze() {
  for (const { style } of document.querySelectorAll("td > span, p, dd")) {
    Object.assign(style, { display: "block", width: 0, textWrap: "wrap", overflowWrap: "normal" });
  }
}

const awkwardWords = ["w".repeat(1000), "E  = 504 000\n= 5.04 × 10⁵ J ".repeat(30)];

// The rows are cards up to 768 pixels, and the facets sit beside the table from 1000.
const widths = [320, 390, 768, 769, 999, 1000, 1100, 1280, 1366, 1920];

await withTab(async (tab) => {
  await test("on a laptop, row 510 can be read to its end", async () => {
    await tab.visit("/?only=q5", 1366, 680);
    assert.ok(!(await tab.run(rowsCutOff)).includes("510"));
  });

  await test("on a phone, row 106 has 504 000 000 on one line", async () => {
    await tab.visit("/?only=q1", 390, 800);
    assert.deepEqual(await tab.run(splitNumbers, "tr:has(#answer-106)"), []);
  });

  await test("at any width, with any columns, a row has all its text and is tight", async () => {
    for (const address of ["/", "/?only=q2", "/?only=carried_forward"]) {
      for (const width of widths) {
        await tab.visit(address, width, 800);
        for (const order of ["by number", "by match"]) {
          if (order === "by match") {
            await type(tab, "#match", "14 m/s");
            await tab.run(waitFor, ".likeness");
          }

          const where = `${address} at ${width}, ${order}`;
          assert.deepEqual([where, await tab.run(rowsCutOff)], [where, []]);
          assert.deepEqual([where, await tab.run(splitNumbers, "tbody")], [where, []]);
          if (width > 768) assert.ok((await tab.run(spareHeight, 28)) <= 2, `${where} is loose`);
        }
      }
    }
  });

  await test("wherever the lines end, no number on the page is split", async () => {
    for (const address of ["/?answer=315", "/?answer=113&only=carried_forward"]) {
      await tab.visit(address, 1366, 680);
      await click(tab, "#question [aria-expanded]");
      await tab.run(waitFor, ".scheme");
      await tab.run(squeeze);
      assert.deepEqual(await tab.run(splitNumbers, "body"), []);
    }
  });

  await test("at any width, her own long words and reasons are all there", async () => {
    await storeAnswers(tab, awkwardWords.map((words) => outOfStep(words, words.slice(0, 280))));
    for (const width of widths) {
      await tab.visit("/?only=me.wrong_unit", width, 800);
      assert.deepEqual([width, await tab.run(rowsCutOff)], [width, []]);
      assert.deepEqual([width, await tab.run(splitNumbers, "tbody")], [width, []]);
    }
  });
});
