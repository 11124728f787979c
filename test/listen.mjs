#!/usr/bin/env node
// The page tests use a fake speaker. This checks the real one, by having Chromium render the built
// page's sound, and then measuring it. Notes are numbered as in MIDI, from the bass up.
import assert from "node:assert";
import { test } from "node:test";
import { between, peak, pitch, strength } from "./listen/measure.mjs";
import { perform, pinnedChord } from "./listen/perform.mjs";

const voiceNames = ["bass", "tenor", "alto", "soprano"];

// The vibrato and the detuned tones each stray by up to 0.07 of a semitone.
const inTune = 0.2;
const frame = 0.04;

// One voice is heard, and is on its note, in every frame of this stretch.
function expectHeld(sound, voice, note, from, to) {
  assert(from + frame <= to, "the stretch is too short to measure");
  for (let at = from; at + frame <= to; at += frame / 2) {
    const part = between(sound.voices[voice], at, at + frame);
    const where = `the ${voiceNames[voice]} at ${at.toFixed(2)} s`;
    const heard = pitch(part);
    assert(peak(part) > 0.01, `${where} should be heard`);
    assert(Math.abs(heard - note) < inTune, `${where} should sing ${note}, and not ${heard}`);
  }
}

// A voice doesn't dip just after this moment, as it would if it were struck afresh.
function expectUnbroken(sound, voice, moment) {
  const longestWave = 0.013;
  const level = at => peak(between(sound.voices[voice], at, at + longestWave));
  const before = level(moment - longestWave);
  for (let at = moment; at < moment + 0.1; at += longestWave / 4) {
    assert(level(at) > 0.8 * before, `the ${voiceNames[voice]} shouldn't dip at ${moment} s`);
  }
}

function expectVoices(sound, notes, from, to) {
  notes.forEach((note, voice) => expectHeld(sound, voice, note, from, to));
}

// Each voice is on its note, and that note stands out in what reaches the speakers.
function expectChord(sound, notes, from, to) {
  expectVoices(sound, notes, from, to);
  const [left, right] = sound.speakers.map(side => between(side, from, to));
  const part = left.map((sample, at) => (sample + right[at]) / 2);
  for (const note of notes) {
    // A voice has a strong overtone 19 semitones up, which may fall beside another's note.
    const neighbors = [note - 1, note + 1].filter(other => !notes.includes(other - 19));
    const beside = Math.max(...neighbors.map(other => strength(part, other)));
    assert(strength(part, note) > Math.max(0.02, 5 * beside), `note ${note} should stand out`);
  }
}

test("two chords are in tune", async () => {
  const sound = await perform(4, [[0, "press", "Q"], [2, "press", "R"]]);
  expectChord(sound, [48, 55, 64, 72], 0.5, 2);
  expectChord(sound, [41, 57, 65, 72], 2.5, 4);
});

// Each starts on C, and goes on through two chords that have the pinned note.
const pinnedRuns = [
  { voice: 0, keys: "RY", chords: [[48, 57, 65, 72], [48, 57, 64, 72]] },
  { voice: 1, keys: "TE", chords: [[43, 55, 62, 71], [40, 55, 64, 71]] },
  { voice: 2, keys: "YC", chords: [[45, 57, 64, 72], [44, 59, 64, 74]] },
  { voice: 3, keys: "RN", chords: [[41, 57, 65, 72], [44, 56, 63, 72]] },
];

for (const { voice, keys, chords } of pinnedRuns) {
  test(`a pinned ${voiceNames[voice]} holds its note while the others move`, async () => {
    const sound = await perform(3, [
      [0, "press", "Q"],
      [0.5, "pin", voiceNames[voice]],
      [1, "press", keys[0]],
      [2, "press", keys[1]],
    ]);
    expectHeld(sound, voice, [48, 55, 64, 72][voice], 0.1, 3);
    for (const press of [1, 2]) expectUnbroken(sound, voice, press);
    expectVoices(sound, chords[0], 1.2, 2);
    expectVoices(sound, chords[1], 2.2, 3);
  });
}

test("each voice is heard, and in tune, at both ends of its range", async () => {
  // The lowest notes make a C chord. The highest are shared between Csus2 and F.
  const chords = [
    { place: 0, key: "Q", notes: [40, 48, 55, 60] },
    { place: 14, key: "Z", notes: [60, 67, 74, 79] },
    { place: 3, key: "R", notes: [60, 65, 72, 81] },
  ];

  // A low voice's detuned tones take three seconds to beat once, so each chord is held for longer.
  const events = chords.flatMap(({ place, key, notes }, at) => [
    [5 * at, "open", pinnedChord(place, notes)],
    [5 * at, "press", key],
  ]);
  const sound = await perform(15, events);
  chords.forEach(({ notes }, at) => expectChord(sound, notes, 5 * at + 0.5, 5 * at + 5));
});

// These play C, F and G7, which lead back to the same C.
const cadence = [
  { key: "Q", notes: [48, 55, 64, 72] },
  { key: "R", notes: [41, 57, 65, 72] },
  { key: "G", notes: [43, 55, 65, 71] },
];

function cadences(presses, gap) {
  return Array.from({ length: presses }, (_, at) => [at * gap, "press", cadence[at % 3].key]);
}

test("at five presses a second, the voices reach every chord", async () => {
  const sound = await perform(2.4, cadences(12, 0.2));
  for (let at = 0; at < 12; at++) {
    expectVoices(sound, cadence[at % 3].notes, 0.2 * at + 0.13, 0.2 * at + 0.2);
  }
});

for (const gap of [0.03, 0]) {
  test(`presses ${gap * 1000} ms apart leave no backlog, and end on the last chord`, async () => {
    const last = 19 * gap;
    const sound = await perform(last + 2, cadences(20, gap));
    expectChord(sound, cadence[1].notes, last + 0.13, last + 2);
  });
}

test("a pinned note is held through a flurry of presses", async () => {
  const flurry = [..."YCFEQYCFEQYCFEQ"].map((key, at) => [0.5 + 0.05 * at, "press", key]);
  const sound = await perform(2, [[0, "press", "Q"], [0, "pin", "alto"], ...flurry]);
  expectHeld(sound, 2, 64, 0.1, 2);
});

test("fading voices come back at a press, and silent ones start right on the note", async () => {
  const sound = await perform(5, [
    [0, "press", "Q"],
    [0.05, "release"],
    [0.3, "press", "R"],
    [1, "press", "G"],
    // This release comes while the chord is still swelling.
    [1.05, "release"],
    [4, "press", "Q"],
  ]);
  expectVoices(sound, cadence[1].notes, 0.43, 1);
  for (const voice of sound.voices) assert(peak(between(voice, 3, 4)) < 0.001, "it should rest");
  expectVoices(sound, cadence[0].notes, 4.02, 5);
});

test("the click for tapping is short, and softer than a chord", async () => {
  const sound = await perform(6, [[0, "press", "Q"], [1, "release"], [5, "click"]]);
  for (const side of sound.speakers) {
    const click = peak(between(side, 5, 5.05));
    assert(click > 0.05 && click < peak(between(side, 0, 1)), `the click's peak is ${click}`);
    assert(peak(between(side, 5.1, 6)) < 0.001, "it should be over at once");
  }
});
