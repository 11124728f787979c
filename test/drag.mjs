#!/usr/bin/env node
// Drags that a page test can't make, since its scrolls take no time and its releases all arrive.
import assert from "node:assert";
import { describe, test } from "node:test";
import { setTimeout as sleep } from "node:timers/promises";
import { withTab } from "./drag/tab.mjs";

const phone = { width: 390, height: 844, isTouch: true };
const desktop = { width: 1280, height: 800, isTouch: false };
const [a4, d5] = [69, 74];

// This also has the page note which chord each press comes down on.
async function playSixteen(tab) {
  for (const chord of "C G Am F ".repeat(4).trim().split(" ")) await tab.click(`Play ${chord}`);
  await tab.run(() => {
    window.numberOf = part => [...document.querySelectorAll(".column")].findIndex(
      column => column.contains(part),
    ) + 1;
    addEventListener("pointerdown", event => (window.pressed = numberOf(event.target)), true);
  });
  await sleep(1000);
}

const untilSounding = (tab, number) =>
  tab.until(number => numberOf(document.querySelector(".sounding")) === number, number);

// Where a note is, in the middle of the stage.
const placeOf = (tab, note) =>
  tab.run(note => {
    const frame = document.querySelector("#scroller").getBoundingClientRect();
    const sheet = document.querySelector("#sheet").getBoundingClientRect();
    return { x: frame.x + frame.width / 2, y: sheet.y + (sheet.height * (83 - note)) / 45 };
  }, note);

const drawn = tab => tab.run(() => [...document.querySelectorAll(".drawn")].map(numberOf));

// Takes the gold ribbon as soon as `setMoving` is done, and slides it straight up in half a second.
async function expectOneNote(tab, setMoving) {
  const [from, to] = [await placeOf(tab, a4), await placeOf(tab, d5)];
  await setMoving();
  await tab.down(from);
  for (let step = 1; step <= 10; step++) {
    await sleep(50);
    await tab.move({ x: from.x, y: from.y + ((to.y - from.y) * step) / 10 });
  }
  const stillUnder = await tab.run(({ x, y }) => numberOf(document.elementFromPoint(x, y)), to);
  await tab.up(to);
  const number = await tab.run(() => pressed);
  assert.deepEqual(await drawn(tab), [number]);
  assert.equal(stillUnder, number);
}

describe("only the chord that was pressed gets a melody note", { concurrency: 2 }, () => {
  for (const [name, device, numbers, delay] of [
    ["by a finger, just after the loop comes round", phone, [16, 1], 100],
    ["by a mouse, just after chord 11 begins", desktop, [1, 11], 30],
  ]) {
    test(name, () =>
      withTab(device, async tab => {
        await playSixteen(tab);
        await expectOneNote(tab, async () => {
          await tab.click("Play");
          for (const number of numbers) await untilSounding(tab, number);
          await sleep(delay);
        });
      }));
  }

  test("whatever else has set the stage moving", () =>
    withTab(phone, async tab => {
      await playSixteen(tab);
      for (const [scrolled, button] of [
        [0, "Higher"],
        [0, "Play F"],
        [9000, "Tap the rhythm"],
        [9000, "Play"],
      ]) {
        await tab.run(
          left => document.querySelector("#scroller").scrollTo({ left, behavior: "instant" }),
          scrolled,
        );
        await expectOneNote(tab, async () => {
          await tab.click(button);
          await sleep(100);
        });
        await tab.click("Undo");
        if (button === "Higher") await tab.click("Undo");
      }
    }));

  test("or a mouse that was let go elsewhere goes on to hover", () =>
    withTab(desktop, async tab => {
      await playSixteen(tab);
      const saved = () => tab.run(() => localStorage.song);
      const { x, y } = await placeOf(tab, d5);
      const lane = await tab.run(() => document.querySelector(".track").getBoundingClientRect().x);
      for (const [from, to] of [
        [{ x, y }, { x: x - 300, y: y - 20 }],
        [{ x: lane + 10, y: y + 200 }, { x: lane + 10, y: y + 300 }],
      ]) {
        await tab.down(from);
        const before = await saved();
        for (const place of [from, to]) {
          await tab.send("Input.dispatchMouseEvent", { type: "mouseMoved", ...place });
        }
        assert.equal(await saved(), before);
        await tab.up(to);
      }
    }));
});
