// Has Chromium perform a piece on the built page, and gives back the sound.
import { EventEmitter, once } from "node:events";
import { readFileSync } from "node:fs";
import { arrayBuffer } from "node:stream/consumers";
import { serveFile, withChromium } from "../chromium/launch.mjs";

export const rate = 22050;
const channels = 6;

// Serves the page with in_page.js at its top, and tells `listener` of the sound that comes back.
function serveWithProbe(piece, listener) {
  const source = readFileSync(new URL("in_page.js", import.meta.url), "utf8");
  const probe = `<script>{const piece = ${JSON.stringify(piece)};\n${source}}</script>`;
  return async (request, response) => {
    if (request.url === "/heard") {
      listener.emit("heard", new Float32Array(await arrayBuffer(request)));
      response.end();
    } else if (request.url === "/") {
      serveFile(request, response, page => page.replace("<head>", `<head>${probe}`));
    } else {
      serveFile(request, response);
    }
  };
}

// Each event is a time in seconds, one of in_page.js's moves, and that move's argument.
export function record(seconds, events) {
  const listener = new EventEmitter();
  const respond = serveWithProbe({ rate, channels, seconds, events }, listener);
  return withChromium({ respond, args: address => [address] }, async () => {
    const [samples] = await once(listener, "heard", { signal: AbortSignal.timeout(55_000) });
    const size = samples.length / channels;
    const channel = at => samples.subarray(at * size, (at + 1) * size);
    return { speakers: [0, 1].map(channel), voices: [2, 3, 4, 5].map(channel) };
  });
}
