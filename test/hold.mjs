#!/usr/bin/env node
// Listens to chords that are held for a long time, in the same way as listen.mjs.
import assert from "node:assert";
import { test } from "node:test";
import { between, decibels, level, strength } from "./listen/measure.mjs";
import { perform } from "./listen/perform.mjs";

// How many decibels lie between a voice's strongest fifth of a second and its weakest.
function swing(voice, from, to, measure) {
  const sizes = [];
  for (let at = from; at + 0.2 <= to; at += 0.1) sizes.push(measure(between(voice, at, at + 0.2)));
  return decibels(Math.max(...sizes) / Math.min(...sizes));
}

function expectSteady(bass, note, pressed, released) {
  const whole = swing(bass, pressed + 2, released, level);
  const fundamental = swing(bass, pressed + 2, released, part => strength(part, note));
  assert(
    whole <= 3 && fundamental <= 6,
    `on ${note}, the bass swings by ${whole.toFixed(1)} dB, and its fundamental by ${fundamental.toFixed(1)}`,
  );
}

test("the bass holds E2 steady for 30 seconds", async () => {
  const sound = await perform(32, [[0, "press", "Q"], [1, "press", "T"], [2, "press", "E"]]);
  expectSteady(sound.voices[0], 40, 2, 32);
});
