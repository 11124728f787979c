// Has Chromium perform a piece on the built page, and gives back the sound.
import { spawn } from "node:child_process";
import { once } from "node:events";
import { existsSync, mkdtempSync, readFileSync, rmSync } from "node:fs";
import { createServer } from "node:http";
import { tmpdir } from "node:os";
import { join } from "node:path";
import { arrayBuffer } from "node:stream/consumers";

export const rate = 22050;
const channels = 6;

function serve(piece) {
  const source = readFileSync(new URL("in_page.js", import.meta.url), "utf8");
  const probe = `const piece = ${JSON.stringify(piece)};\n${source}`;
  const server = createServer(async (request, response) => {
    const file = join(process.env.SITE, request.url);
    if (request.url === "/heard") {
      server.emit("heard", new Float32Array(await arrayBuffer(request)));
    } else if (request.url === "/") {
      const page = readFileSync(join(file, "index.html"), "utf8");
      response.setHeader("content-type", "text/html; charset=utf-8");
      response.write(page.replace("<head>", `<head><script>{${probe}}</script>`));
    } else if (file.endsWith(".js") && existsSync(file)) {
      response.setHeader("content-type", "text/javascript");
      response.write(readFileSync(file));
    }
    response.end();
  });
  return server.listen(0, "127.0.0.1");
}

// Each event is a time in seconds, one of in_page.js's moves, and that move's argument.
export async function record(seconds, events) {
  const server = serve({ rate, channels, seconds, events });
  await once(server, "listening");
  const profile = mkdtempSync(join(tmpdir(), "listen-"));
  const address = `http://127.0.0.1:${server.address().port}/`;
  const flags = ["--headless", "--no-sandbox", "--disable-background-networking"];
  const chromium = spawn(
    process.env.CHROME_PATH ?? "chromium",
    [...flags, `--user-data-dir=${profile}`, address],
    { stdio: "ignore", detached: true },
  );
  try {
    const [samples] = await once(server, "heard", { signal: AbortSignal.timeout(55_000) });
    const size = samples.length / channels;
    const channel = at => samples.subarray(at * size, (at + 1) * size);
    return { speakers: [0, 1].map(channel), voices: [2, 3, 4, 5].map(channel) };
  } finally {
    process.kill(-chromium.pid, "SIGKILL");
    await once(chromium, "exit");
    server.close();
    rmSync(profile, { recursive: true, force: true, maxRetries: 10 });
  }
}

