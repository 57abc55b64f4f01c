#!/usr/bin/env node
// Uses the built page in Chromium as no page test can: with two buttons, and with lost releases.
import assert from "node:assert/strict";
import { openPage } from "./support/chromium.mjs";

const page = await openPage();
const [left, right] = [1, 2];
const addAccount = [335, 232];

// Which buttons are down, and where the pointer is in the window.
let buttons = 0, place = {};

const mouse = (type, button) =>
  page.send("Input.dispatchMouseEvent", { type, button, buttons, clickCount: 1, ...place });
const nameOf = (button) => (button & left ? "left" : button & right ? "right" : "none");

// Nothing here moves, and measuring it takes a frame.
const boxes = {};

async function moveIn(selector, across, down) {
  const box = (boxes[selector] ??= await page.boxOf(selector));
  place = { x: box.x + box.width * across, y: box.y + box.height * down };
  await mouse("mouseMoved", nameOf(buttons));
}

const move = (x, y) => moveIn("#form", x / 420, y / 268);
const press = (button) => ((buttons |= button), mouse("mousePressed", nameOf(button)));
const release = (button) => ((buttons &= ~button), mouse("mouseReleased", nameOf(button)));
const loseRelease = () => (buttons &= ~left);

async function click(button) {
  await press(button);
  await release(button);
}

async function type(keys) {
  for (const key of keys) await page.press(key);
}

async function record() {
  buttons = 0;
  await type(["Escape", "r"]);
  assert.deepEqual(await page.texts(".record"), ["Stop recording"]);
}

const accounts = () => page.texts(".accounts small");
const name = async () => (await page.texts(".part-name tspan")).join("");

await page.test("a drag on the slider stays where it was when she let go", async () => {
  for (const isChord of [false, true]) {
    await record();
    await move(130, 180);
    await press(left);
    await move(210, 180);
    if (isChord) {
      await press(right);
      await release(left);
      await move(250, 190);
      await release(right);
    } else {
      loseRelease();
    }

    await move(...addAccount);
    await click(left);
    assert.deepEqual(await accounts(), ["no email · 1 seat · 50 GB"]);
  }
});

await page.test("moving away from a box after a lost release selects nothing", async () => {
  await record();
  await type(["Tab", ..."ada king"]);
  await move(300, 36);
  await press(left);
  loseRelease();
  await move(60, 40);
  await type("s");
  assert.equal(await name(), "ada kings");
});

await page.test("a right click neither ends a lost click nor spoils a real one", async () => {
  await record();
  await move(...addAccount);
  await press(left);
  loseRelease();
  await move(336, 232);
  await click(right);
  assert.deepEqual(await accounts(), []);
  await press(left);
  await click(right);
  await release(left);
  assert.equal((await accounts()).length, 1);
});

// Every run of three things that can follow a press. "left" and "right" change that button's state.
const steps = ["left", "right", "lose", "move"];
const runs = steps.flatMap((a) => steps.flatMap((b) => steps.map((c) => [a, b, c])));

// Presses at place 0, and goes on to places 1, 2 and so on. A plain model says whether a press is
// still under way, at which place one last was, and how many ended in a click.
async function perform(run, moveTo) {
  const model = { isHeld: true, reached: 0, clicks: 0 };
  let at = 0;
  await moveTo(at);
  await press(left);
  for (const step of run) {
    if (step === "lose") {
      loseRelease();
      continue;
    }

    if (step === "move") {
      await moveTo(++at);
    } else {
      const button = step === "left" ? left : right;
      await (buttons & button ? release(button) : press(button));
    }

    if (step === "left" && buttons === 0 && model.isHeld) model.clicks++;
    if (step === "left" && buttons === left) model.isHeld = true;
    if (!(buttons & left)) model.isHeld = false;
    if (model.isHeld) model.reached = at;
  }

  return model;
}

async function letGo() {
  for (const button of [right, left]) if (buttons & button) await release(button);
}

await page.test("a press in the form only lasts while the left button is down", async () => {
  for (const run of runs) {
    await record();
    const { isHeld, clicks } = await perform(run, (at) => move(335 + at, 232));
    const found = [(await page.texts(".held kbd")).length, (await accounts()).length];
    assert.deepEqual([run, found], [run, [Number(isHeld), clicks]]);
    await letGo();

    const { reached } = await perform(run, (at) => move(150 + 20 * at, 180));
    assert.deepEqual([run, await page.texts(".gigabytes")], [run, [`${20 + 10 * reached} GB`]]);
    await letGo();
  }
});

await page.test("a press also ends if the pointer is next seen outside the form", async () => {
  await record();
  await move(...addAccount);
  await press(left);
  loseRelease();
  await moveIn(".tips", 0.5, 0.5);
  assert.deepEqual(await page.texts(".held kbd"), []);
});

await page.test("a press on the timeline only lasts while the left button is down", async () => {
  await type(["Escape"]);
  await moveIn(".masthead .ghost:not(.icon)", 0.5, 0.5);
  await click(left);
  for (const strip of [".edit-strip .ruler", ".edit-strip .lane-modifiers"]) {
    for (const run of runs) {
      const { reached } = await perform(run, (at) => moveIn(strip, (6 + at) / 14.8, 0.5));
      const [clock] = await page.texts(".clock");
      assert.deepEqual([strip, run, Math.round(parseFloat(clock))], [strip, run, 6 + reached]);
      await letGo();

      // The next press would grab the edge of a range that was left selected.
      await type(["Escape"]);
    }

    // Nor does it go on when another press comes its way.
    await perform([], () => moveIn(strip, 6 / 14.8, 0.5));
    await moveIn(".legend", 6 / 14.8, 0.5);
    const before = await page.texts(".clock");
    loseRelease();
    await moveIn(".legend", 0.5, 0.5);
    await press(left);
    await moveIn(strip, 0.9, 0.5);
    assert.deepEqual([strip, await page.texts(".clock")], [strip, before]);
    await letGo();
  }
});

await page.close();
