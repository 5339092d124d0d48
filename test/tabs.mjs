#!/usr/bin/env node
// Checks the form in what a page test's tabs don't do, which is to be copied or to wake from a cache.
import assert from "node:assert/strict";
import { setTimeout as sleep } from "node:timers/promises";
import { withTab } from "./helpers/chromium.mjs";
import { press } from "./helpers/steps.mjs";

// Runs in the page.
function readForm(name = "window") {
  const form = window[name].document.querySelector(".draft");
  return form && [...form.querySelectorAll("[aria-pressed=true]")].map((it) => it.ariaLabel).join();
}

async function becomes(read, expected) {
  for (let tries = 0; tries < 200 && (await read()) !== expected; tries++) await sleep(50);
  assert.equal(await read(), expected);
}

async function beginForm(tab) {
  await tab.visit("/?only=q1", 1366, 768);
  await press(tab, "Mark this answer");
  await press(tab, "Give MP1");
}

// She loads the page afresh in the same tab, presses a button there, and goes Back to the first.
async function wakes(tab, button, expected) {
  await beginForm(tab);
  await tab.run(() => (window.isFirstPage = true));
  await tab.visit("/?answer=form", 1366, 768);
  await press(tab, button);
  await tab.run((steps) => history.go(steps), expected === null ? -2 : -1);
  await becomes(() => tab.run(() => window.isFirstPage).catch(() => false), true);
  await becomes(() => tab.run(readForm), expected);
}

// A tab that a page opens gets a copy of its storage, just as a duplicated one does.
async function isNotCopied(tab) {
  await tab.run(() => void (window.copy = window.open(location.href)));
  await becomes(() => tab.run(() => copy.document.querySelectorAll("tbody tr").length), 20);
  await becomes(() => tab.run(readForm, "copy"), null);
  assert.equal(await tab.run(() => copy.sessionStorage.length), 0);
  await tab.run(() => copy.close());
  assert.equal(await tab.run(readForm), "Give MP1");
}

await withTab(async (tab) => {
  await beginForm(tab);
  await isNotCopied(tab);

  // Once it has been reloaded, it's the new page that answers for the form.
  await tab.run(() => {
    window.isFirstPage = true;
    location.reload();
  });
  const isBack = () => !window.isFirstPage && document.querySelector(".brought-back") !== null;
  await becomes(() => tab.run(isBack).catch(() => false), true);
  await isNotCopied(tab);
});

await withTab((tab) => wakes(tab, "Withhold MP1", "Withhold MP1"));
await withTab((tab) => wakes(tab, "Discard", null));
