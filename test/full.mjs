#!/usr/bin/env node
// Fills a recording with events in the built page, which takes a page test over a minute.
import assert from "node:assert/strict";
import { openPage } from "./support/chromium.mjs";

const page = await openPage();

// Presses a key this many times, and says whether the browser was left to act on the last.
const strike = (key, flags = {}, times = 1) =>
  page.run(
    (init, count) => {
      const send = () => document.activeElement.dispatchEvent(new KeyboardEvent("keydown", init));
      return Array.from({ length: count }, send).at(-1);
    },
    { key, code: key, bubbles: true, cancelable: true, ...flags },
    times,
  );

const state = () => page.run(() => [document.body.innerText, localStorage.getItem("macro")]);

await page.press("r");
await page.press("Tab");
await strike("q");
await strike("q", { repeat: true }, 3000);

await page.test("after a recording stops for its number of events, keys do nothing", async () => {
  const before = await state();
  assert.match(before[0], /The recording has stopped/);
  assert.notEqual(before[1], null);
  for (const key of [..."bo", "Backspace", ..."carter", "Tab", "Enter", " "]) {
    assert.deepEqual([key, await strike(key)], [key, false]);
  }

  assert.equal(await strike("a", { ctrlKey: true }), false);
  await strike("z", { ctrlKey: true });
  assert.deepEqual(await state(), before);
});

await page.test("the browser's own keys are left to it", async () => {
  assert.equal(await strike("F5"), true);
  assert.equal(await strike("r", { ctrlKey: true }), true);
  assert.equal(await strike("r", { metaKey: true }), true);
  assert.match((await state())[0], /The recording has stopped/);
});

await page.close();
