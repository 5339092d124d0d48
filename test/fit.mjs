#!/usr/bin/env node
// Checks that the page fits its window, on a phone and with scrollbars that take up room.
import assert from "node:assert/strict";
import { test } from "node:test";
import { withTab } from "./helpers/chromium.mjs";

// Runs in the page, and presses the last button that has each label, which is the one on top.
async function press(...labels) {
  for (const label of labels) {
    const buttons = [...document.querySelectorAll("button")];
    buttons.findLast((button) => (button.ariaLabel ?? button.textContent) === label).click();
    for (const _ of [1, 2]) await new Promise(requestAnimationFrame);
    document.getAnimations().forEach((animation) => animation.finish());
  }
}

// Runs in the page, and returns the elements that aren't wholly on a screen of this size.
function offScreen(selector, width, height) {
  const isOff = ({ left, top, right, bottom }) =>
    left < 0 || top < 0 || right > width + 0.5 || bottom > height + 0.5;
  const elements = [...document.querySelectorAll(selector)];
  if (elements.length === 0) throw new Error(`there's no ${selector}`);
  return elements.filter((it) => isOff(it.getBoundingClientRect())).map((it) => it.id || it.textContent);
}

await withTab(
  async (tab) => {
    await test("on a small phone, Keep, Discard and the way back can all be seen", async () => {
      for (const width of [320, 360, 375]) {
        await tab.visit("/?only=q1", width, 740);
        await tab.run(press, "Mark this answer");
        assert.equal(await tab.run(() => document.documentElement.scrollWidth), width);
        const buttons = ".actions button, .cover footer button";
        assert.deepEqual(await tab.run(offScreen, buttons, width, 740), []);
      }
    });
  },
  { isTouch: true },
);

await withTab(
  async (tab) => {
    await test("on a laptop, the table's scrollbar is whole, and it has no sideways one", async () => {
      await tab.visit("/", 1366, 768);
      assert.equal(await tab.run(() => answers.offsetWidth - answers.clientWidth), 15);
      assert.deepEqual(await tab.run(offScreen, "#answers", 1366, 768), []);
      assert.equal(await tab.run(() => answers.scrollWidth - answers.clientWidth), 0);
    });
  },
  { hasScrollbars: true },
);
