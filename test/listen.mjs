#!/usr/bin/env node
// The page tests use a fake speaker. This checks the real one, by having Chromium render the built
// page's sound, and then measuring it.
import assert from "node:assert";
import { spawn } from "node:child_process";
import { once } from "node:events";
import { existsSync, mkdtempSync, readFileSync, rmSync } from "node:fs";
import { createServer } from "node:http";
import { tmpdir } from "node:os";
import { join } from "node:path";
import { arrayBuffer } from "node:stream/consumers";

const rate = 22050;

function serve() {
  const probe = readFileSync(new URL("listen/in_page.js", import.meta.url), "utf8");
  const server = createServer(async (request, response) => {
    const file = join(process.env.SITE, request.url);
    if (request.url === "/heard") {
      server.emit("heard", new Float32Array(await arrayBuffer(request)));
    } else if (request.url === "/") {
      const page = readFileSync(join(file, "index.html"), "utf8");
      response.setHeader("content-type", "text/html; charset=utf-8");
      response.write(page.replace("<head>", `<head><script>{${probe}}</script>`));
    } else if (file.endsWith(".js") && existsSync(file)) {
      response.setHeader("content-type", "text/javascript");
      response.write(readFileSync(file));
    }
    response.end();
  });
  return server.listen(0, "127.0.0.1");
}

async function record() {
  const server = serve();
  await once(server, "listening");
  const profile = mkdtempSync(join(tmpdir(), "listen-"));
  const address = `http://127.0.0.1:${server.address().port}/`;
  const flags = ["--headless", "--no-sandbox", "--disable-background-networking"];
  const chromium = spawn(
    process.env.CHROME_PATH ?? "chromium",
    [...flags, `--user-data-dir=${profile}`, address],
    { stdio: "ignore", detached: true },
  );
  try {
    const [samples] = await once(server, "heard", { signal: AbortSignal.timeout(55_000) });
    return samples;
  } finally {
    process.kill(-chromium.pid, "SIGKILL");
    await once(chromium, "exit");
    server.close();
    rmSync(profile, { recursive: true, force: true, maxRetries: 10 });
  }
}

const samples = await record();
const between = (from, to) => samples.subarray(from * rate, to * rate);
const peak = part => part.reduce((most, sample) => Math.max(most, Math.abs(sample)), 0);

// How strongly one note sounds: a single term of a Fourier transform, under a Hann window.
function strength(part, note) {
  const turn = (2 * Math.PI * 440 * 2 ** ((note - 69) / 12)) / rate;
  let real = 0, imaginary = 0;
  part.forEach((sample, at) => {
    const weighted = sample * Math.sin((Math.PI * at) / part.length) ** 2;
    real += weighted * Math.cos(turn * at);
    imaginary += weighted * Math.sin(turn * at);
  });
  return (4 * Math.hypot(real, imaginary)) / part.length;
}

function expectNotes(part, notes) {
  for (const note of notes) {
    const beside = Math.max(strength(part, note - 1), strength(part, note + 1));
    assert(strength(part, note) > Math.max(0.02, 5 * beside), `note ${note} should stand out`);
  }
}

// The first chord is C3 G3 E4 C5, and the second is F2 A3 F4 C5.
expectNotes(between(0.5, 2), [48, 55, 64, 72]);
expectNotes(between(2.5, 4), [41, 57, 65, 72]);
assert(peak(samples) < 0.95, "it shouldn't clip");
assert(peak(between(8, 9)) < 0.001, "it should fade to silence");
console.log(`Both chords are in tune, and the loudest sample is ${peak(samples).toFixed(2)}.`);
