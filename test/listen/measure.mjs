// Ways to measure a stretch of sound.
import { rate } from "./record.mjs";

export const between = (samples, from, to) => samples.subarray(from * rate, to * rate);
export const peak = part => part.reduce((most, sample) => Math.max(most, Math.abs(sample)), 0);
export const level = part => Math.sqrt(part.reduce((sum, it) => sum + it * it, 0) / part.length);
export const decibels = ratio => 20 * Math.log10(ratio);

// How strongly one note sounds: a single term of a Fourier transform, under a Hann window.
export function strength(part, note) {
  const turn = (2 * Math.PI * 440 * 2 ** ((note - 69) / 12)) / rate;
  let real = 0, imaginary = 0;
  part.forEach((sample, at) => {
    const weighted = sample * Math.sin((Math.PI * at) / part.length) ** 2;
    real += weighted * Math.cos(turn * at);
    imaginary += weighted * Math.sin(turn * at);
  });
  return (4 * Math.hypot(real, imaginary)) / part.length;
}

// The note that one voice is singing, with a fraction. It comes from the shortest delay after which
// the wave repeats about as well as it ever does. Silence gives NaN.
export function pitch(part) {
  const longest = Math.ceil(rate / 70);
  const mismatch = Array.from({ length: longest }, (_, delay) => {
    let difference = 0, energy = 0;
    for (let at = 0; at + delay < part.length; at++) {
      difference += (part[at] - part[at + delay]) ** 2;
      energy += part[at] ** 2 + part[at + delay] ** 2;
    }
    return difference / energy;
  });

  // A parabola through each dip and its neighbors finds its bottom, between two samples.
  const dips = mismatch.flatMap((here, delay) => {
    const [before, after] = [mismatch[delay - 1], mismatch[delay + 1]];
    if (!(here < before && here <= after)) return [];
    const shift = (before - after) / (2 * (before - 2 * here + after));
    return [{ delay: delay + shift, depth: here - ((before - after) * shift) / 4 }];
  });
  const best = Math.min(...dips.map(dip => dip.depth));
  const period = dips.find(dip => dip.depth < best + 0.01)?.delay;
  return 69 + 12 * Math.log2(rate / period / 440);
}
