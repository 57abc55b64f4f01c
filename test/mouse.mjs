#!/usr/bin/env node
// Uses the built page in Chromium as no page test can: with two buttons, and with lost releases.
import assert from "node:assert/strict";
import { openPage } from "./support/chromium.mjs";

const page = await openPage();
const [left, right] = [1, 2];
const addAccount = [335, 232];

// Which buttons are down, and where the pointer is in the window.
let buttons = 0, place = {};

const mouse = (type, button) =>
  page.send("Input.dispatchMouseEvent", { type, button, buttons, clickCount: 1, ...place });
const nameOf = (button) => (button & left ? "left" : button & right ? "right" : "none");

async function moveIn(selector, across, down) {
  const box = await page.boxOf(selector);
  place = { x: box.x + box.width * across, y: box.y + box.height * down };
  await mouse("mouseMoved", nameOf(buttons));
}

const move = (x, y) => moveIn("#form", x / 420, y / 268);
const press = (button) => ((buttons |= button), mouse("mousePressed", nameOf(button)));
const release = (button) => ((buttons &= ~button), mouse("mouseReleased", nameOf(button)));
const loseRelease = () => (buttons &= ~left);

async function click(button) {
  await press(button);
  await release(button);
}

async function type(keys) {
  for (const key of keys) await page.press(key);
}

async function record() {
  buttons = 0;
  await type(["Escape", "r"]);
  assert.deepEqual(await page.texts(".record"), ["Stop recording"]);
}

const accounts = () => page.texts(".accounts small");
const name = async () => (await page.texts(".part-name tspan")).join("");

await page.test("a drag on the slider stays where it was when the left button came up", async () => {
  for (const isChord of [false, true]) {
    await record();
    await move(130, 180);
    await press(left);
    await move(210, 180);
    if (isChord) {
      await press(right);
      await release(left);
      await move(250, 190);
      await release(right);
    } else {
      loseRelease();
    }

    await move(...addAccount);
    await click(left);
    assert.deepEqual(await accounts(), ["no email · 1 seat · 50 GB"]);
  }
});

await page.test("moving away from a box after a lost release selects nothing", async () => {
  await record();
  await type(["Tab", ..."ada king"]);
  await move(300, 36);
  await press(left);
  loseRelease();
  await move(60, 40);
  await type("s");
  assert.equal(await name(), "ada kings");
});

await page.test("the right button neither finishes a lost click nor spoils a real one", async () => {
  await record();
  await move(...addAccount);
  await press(left);
  loseRelease();
  await move(336, 232);
  await click(right);
  assert.deepEqual(await accounts(), []);
  await press(left);
  await click(right);
  await release(left);
  assert.equal((await accounts()).length, 1);
});

await page.close();
