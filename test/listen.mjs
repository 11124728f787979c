#!/usr/bin/env node
// The page tests use a fake speaker. This checks the real one, by having Chromium render the built
// page's sound, and then measuring it. Notes are numbered as in MIDI, from the bass up.
import assert from "node:assert";
import { test } from "node:test";
import { between, peak, pitch, strength } from "./listen/measure.mjs";
import { rate, record } from "./listen/record.mjs";

const voiceNames = ["bass", "tenor", "alto", "soprano"];

// The vibrato and the detuned tones each stray by up to 0.07 of a semitone.
const inTune = 0.2;
const frame = 0.04;

// One voice is heard, and is on its note, in every frame of this stretch.
function expectHeld(sound, voice, note, from, to) {
  assert(from + frame <= to, "the stretch is too short to measure");
  for (let at = from; at + frame <= to; at += frame / 2) {
    const part = between(sound.voices[voice], at, at + frame);
    const where = `the ${voiceNames[voice]} at ${at.toFixed(2)} s`;
    const heard = pitch(part);
    assert(peak(part) > 0.01, `${where} should be heard`);
    assert(Math.abs(heard - note) < inTune, `${where} should sing ${note}, and not ${heard}`);
  }
}

function expectVoices(sound, notes, from, to) {
  notes.forEach((note, voice) => expectHeld(sound, voice, note, from, to));
}

// Each voice is on its note, and that note stands out in what reaches the speakers.
function expectChord(sound, notes, from, to) {
  expectVoices(sound, notes, from, to);
  const [left, right] = sound.speakers.map(side => between(side, from, to));
  const part = left.map((sample, at) => (sample + right[at]) / 2);
  for (const note of notes) {
    const beside = Math.max(strength(part, note - 1), strength(part, note + 1));
    assert(strength(part, note) > Math.max(0.02, 5 * beside), `note ${note} should stand out`);
  }
}

// Lets go at `end`. Whatever is played, neither speaker may clip, and both have to fall silent.
async function perform(end, events) {
  const sound = await record(end + 5, [...events, [end, "release"]]);
  for (const side of sound.speakers) {
    assert(peak(side) < 0.95, "it shouldn't clip");
    assert(peak(side.subarray(-rate)) < 0.001, "it should fade to silence");
  }
  return sound;
}

test("two chords are in tune", async () => {
  const sound = await perform(4, [[0, "press", "Q"], [2, "press", "R"]]);
  expectChord(sound, [48, 55, 64, 72], 0.5, 2);
  expectChord(sound, [41, 57, 65, 72], 2.5, 4);
});
