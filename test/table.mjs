#!/usr/bin/env node
// Checks where the table's words are drawn, which a page test can't do for part of an element.
import assert from "node:assert/strict";
import { test } from "node:test";
import { withTab } from "./helpers/chromium.mjs";

// Runs in the page, and returns the rows whose words reach outside their cell or the window.
function rowsCutOff() {
  const isCutOff = (words) => {
    const text = words.getBoundingClientRect();
    const cell = words.closest("td").getBoundingClientRect();
    const isTooWide = text.left < cell.left || text.right > Math.min(cell.right, innerWidth);
    const isTooTall = text.top < cell.top || text.bottom > cell.bottom;
    const hides = words.scrollWidth > words.clientWidth || words.scrollHeight > words.clientHeight;
    return isTooWide || isTooTall || hides;
  };
  return [...document.querySelectorAll("tbody .words")]
    .filter(isCutOff)
    .map((words) => words.closest("tr").cells[0].textContent);
}

// Runs in the page, and returns the numbers inside an element that are drawn on more than one line.
function splitNumbers(selector) {
  const number = /(\d{1,3}(\s\d{3})+(?!\d)|\d+)(\.\d+)?(\s×\s10⁻?[⁰¹²³⁴-⁹]+)?/g;
  const texts = document.createTreeWalker(document.querySelector(selector), NodeFilter.SHOW_TEXT);
  const split = [];
  while (texts.nextNode()) {
    for (const { 0: found, index } of texts.currentNode.data.matchAll(number)) {
      const range = new Range();
      range.setStart(texts.currentNode, index);
      range.setEnd(texts.currentNode, index + found.length);
      const lines = new Set([...range.getClientRects()].map((box) => box.top));
      if (lines.size > 1) split.push(found);
    }
  }

  return split;
}

await withTab(async (tab) => {
  await test("on a laptop, row 510 can be read to its end", async () => {
    await tab.visit("/?only=q5", 1366, 680);
    assert.ok(!(await tab.run(rowsCutOff)).includes("510"));
  });

  await test("on a phone, row 106 has 504 000 000 on one line", async () => {
    await tab.visit("/?only=q1", 390, 800);
    assert.deepEqual(await tab.run(splitNumbers, "tr:has(#answer-106)"), []);
  });
});
