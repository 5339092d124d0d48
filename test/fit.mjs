#!/usr/bin/env node
// Checks that the page fits its window, on a phone and with scrollbars that take up room.
import assert from "node:assert/strict";
import { test } from "node:test";
import { withTab } from "./helpers/chromium.mjs";
import { outOfStep, press, storeAnswers, type } from "./helpers/steps.mjs";

// Presses each button, and lets whatever it opens slide into place.
async function pressEach(tab, ...labels) {
  for (const label of labels) {
    await press(tab, label);
    await tab.run(() => new Promise(requestAnimationFrame));
    await tab.run(() => document.getAnimations().forEach((animation) => animation.finish()));
  }
}

// Runs in the page, and returns the elements that aren't wholly on a screen of this size.
function offScreen(selector, width, height) {
  const isOff = ({ left, top, right, bottom }) =>
    left < 0 || top < 0 || right > width + 0.5 || bottom > height + 0.5;
  const elements = [...document.querySelectorAll(selector)];
  if (elements.length === 0) throw new Error(`there's no ${selector}`);
  return elements.filter((it) => isOff(it.getBoundingClientRect())).map((it) => it.id || it.textContent);
}

await withTab(
  async (tab) => {
    await test("on a small phone, Keep, Discard and the way back can all be seen", async () => {
      for (const width of [320, 360, 375]) {
        await tab.visit("/?only=q1", width, 740);
        await pressEach(tab, "Mark this answer");
        assert.equal(await tab.run(() => document.documentElement.scrollWidth), width);
        const buttons = ".actions button, .cover footer button";
        assert.deepEqual(await tab.run(offScreen, buttons, width, 740), []);
      }
    });
  },
  { isTouch: true },
);

await withTab(
  async (tab) => {
    await test("on a laptop, the table's scrollbar is whole, and it has no sideways one", async () => {
      await tab.visit("/", 1366, 768);
      assert.equal(await tab.run(() => answers.offsetWidth - answers.clientWidth), 15);
      assert.deepEqual(await tab.run(offScreen, "#answers", 1366, 768), []);
      assert.equal(await tab.run(() => answers.scrollWidth - answers.clientWidth), 0);
    });
  },
  { hasScrollbars: true },
);

// Runs in the page, and describes whatever leaves the window, scrolls sideways or is cut off.
function misfits(width) {
  const found = [];
  for (const element of document.querySelectorAll("html, body *:not(svg *, option)")) {
    const box = element.getBoundingClientRect();
    const style = getComputedStyle(element);
    if (box.width <= 1 || element.closest("thead")?.clientWidth <= 1) continue; // It's not for the eye.

    const isSwiped = element.parentElement?.closest(".comparison .sheets");
    const isOutside = !isSwiped && (box.left < -0.5 || box.right > width + 0.5);
    const mayHide = element.matches(".comparison .sheets, input, select, .masthead p, .chosen span");
    const hides = style.overflowX !== "visible" && element.scrollWidth > element.clientWidth;
    if (isOutside || (hides && !mayHide)) found.push(`${element.localName}.${element.classList}`);
  }

  return [...new Set(found)];
}

function longAnswers(count) {
  const words = (at) => (at % 2 ? "E = 504 000 J" : "w".repeat(200));
  return Array.from({ length: count }, (_, at) => outOfStep(words(at), "r".repeat(300)));
}

// Goes through each of the page's screens, and returns what didn't fit on each.
async function tour(tab, width) {
  const found = [];
  async function check(screen, ...labels) {
    await pressEach(tab, ...labels);
    const names = await tab.run(misfits, width);
    if (names.length > 0) found.push(`${screen} at ${width}: ${names.slice(0, 8).join(", ")}`);
  }

  await storeAnswers(tab, []);
  await tab.visit("/", width, 740);
  await check("the samples");
  await storeAnswers(tab, longAnswers(2));
  await tab.visit("/", width, 740);
  await check("the table");
  await type(tab, "#match", "14 m/s");
  await check("the ranked table");
  await check("the help", "Help");
  await check("a sample", "Close", "Answer 510", "Mark scheme");

  await tab.visit(`/?only=q1.me.wrong_unit&answer=9001&search=${"w".repeat(80)}`, width, 740);
  await check("her answer");
  await check("the question before deleting", "Delete 9001");
  await check("the form", "Cancel", "Edit", "Mark scheme");
  await check("a form that's put aside", "114");
  if (width < 1000) await check("the facets", "Back to the table", "Filters");

  // Now only the rows in view are drawn.
  await storeAnswers(tab, longAnswers(100));
  await tab.visit("/?only=wrong_unit", width, 740);
  await check("a long table");
  return found;
}

// The rows are cards up to 768 pixels, and the facets sit beside the table from 1000.
const devices = [
  ["by touch", { isTouch: true }, [320, 360, 390, 600, 769, 1000, 1366]],
  ["with scrollbars", { hasScrollbars: true }, [320, 400, 768, 769, 999, 1000, 1200, 1920]],
];

for (const [name, device, widths] of devices) {
  await withTab(async (tab) => {
    await test(`${name}, every screen fits, and only answers side by side scroll sideways`, async () => {
      await tab.visit("/", 1366, 740);
      const found = [];
      for (const width of widths) found.push(...(await tour(tab, width)));
      assert.deepEqual(found, []);
    });
  }, device);
}
