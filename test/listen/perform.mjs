// What the scripts that listen to the page have in common.
import assert from "node:assert";
import { peak } from "./measure.mjs";
import { rate, record } from "./record.mjs";

// Lets go at `end`. Whatever is played, neither speaker may clip, and both have to fall silent.
export async function perform(end, events) {
  const sound = await record(end + 5, [...events, [end, "release"]]);
  for (const side of sound.speakers) {
    assert(peak(side) < 0.95, "it shouldn't clip");
    assert(peak(side.subarray(-rate)) < 0.001, "it should fade to silence");
  }
  return sound;
}

// A link to one chord of a major key, with every voice pinned. It's in song_code.stet's old form.
export function pinnedChord(place, notes, tonic = 0) {
  return Buffer.from([tonic, tonic, place, ...notes.map(note => note + 128)]).toString("base64url");
}
