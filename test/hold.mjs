#!/usr/bin/env node
// Listens to chords that are held for a long time, in the same way as listen.mjs.
import assert from "node:assert";
import { test } from "node:test";
import { between, decibels, level, strength } from "./listen/measure.mjs";
import { perform, pinnedChord } from "./listen/perform.mjs";

// Slices of the sound, 0.2 seconds long, each of which overlaps the next by half.
function slices(voice, from, to) {
  const parts = [];
  for (let at = from; at + 0.2 <= to; at += 0.1) parts.push(between(voice, at, at + 0.2));
  return parts;
}

// How many decibels lie between the strongest of them and the weakest.
function swing(voice, from, to, measure) {
  const sizes = slices(voice, from, to).map(measure);
  return decibels(Math.max(...sizes) / Math.min(...sizes));
}

function expectSteady(bass, note, pressed, released) {
  const whole = swing(bass, pressed + 2, released, level);
  const fundamental = swing(bass, pressed + 2, released, part => strength(part, note));
  assert(
    whole <= 3 && fundamental <= 6,
    `on ${note}, the bass swings by ${whole} dB, and its fundamental by ${fundamental}`,
  );
}

test("the bass holds E2 steady for 30 seconds, loud and warm, under shimmering voices", async () => {
  const sound = await perform(32, [[0, "press", "Q"], [1, "press", "T"], [2, "press", "E"]]);
  const [bass, ...upper] = sound.voices;
  expectSteady(bass, 40, 2, 32);
  for (const voice of upper) assert(swing(voice, 4, 32, level) > 5, "it should shimmer");

  // These are its average level, and those of its fundamental and first two overtones, in decibels.
  const overtone = semitones => part => strength(part, 40 + semitones);
  const sizes = [[level, -25.8], [overtone(0), -24.3], [overtone(12), -32], [overtone(19), -35.7]];
  for (const [measure, wanted] of sizes) {
    const heard = decibels(level(slices(bass, 4, 32).map(measure)));
    assert(Math.abs(heard - wanted) < 1, `the bass should have ${wanted} dB, and not ${heard}`);
  }
});

// A link to the major chord on this bass note, with each voice as low as it can be.
function chordOn(bass) {
  const notes = [bass];
  for (const [interval, lowest] of [[4, 48], [7, 55], [0, 60]]) {
    let note = bass + interval;
    while (note < lowest || note <= notes.at(-1)) note += 12;
    notes.push(note);
  }
  return pinnedChord(0, notes, bass % 12);
}

// That's long enough for three beats of the lowest note's detuned tones.
const hold = 12;

for (let lowest = 40; lowest <= 60; lowest += 3) {
  const notes = [lowest, lowest + 1, lowest + 2];
  test(`the bass is steady on ${notes.join(", ")}`, async () => {
    const events = notes.flatMap((note, at) => [
      [hold * at, "open", chordOn(note)],
      [hold * at, "press", "Q"],
    ]);
    const sound = await perform(hold * notes.length, events);
    notes.forEach((note, at) => expectSteady(sound.voices[0], note, hold * at, hold * (at + 1)));
  });
}
