// Serves the built page, and starts a fresh Chromium for a script to try it in.
import { spawn } from "node:child_process";
import { once } from "node:events";
import { existsSync, mkdtempSync, readFileSync, rmSync } from "node:fs";
import { createServer } from "node:http";
import { tmpdir } from "node:os";
import { extname, join } from "node:path";

const types = { ".html": "text/html", ".js": "text/javascript", ".css": "text/css" };
const usualFlags = ["--headless", "--no-sandbox", "--disable-background-networking"];

// Answers with a file of the site, after `rewrite` has had its text.
export function serveFile(request, response, rewrite = text => text) {
  const file = join(process.env.SITE, request.url === "/" ? "index.html" : request.url);
  const type = types[extname(file)];
  if (type === undefined || !existsSync(file)) return response.end();
  response.setHeader("content-type", `${type}; charset=utf-8`);
  response.end(rewrite(readFileSync(file, "utf8")));
}

// `respond` answers the server's requests, and `args` gives Chromium's own arguments, from the
// page's address. Both are stopped once `use` has finished with them.
export async function withChromium({ respond = serveFile, args }, use) {
  const server = createServer(respond).listen(0, "127.0.0.1");
  await once(server, "listening");
  const address = `http://127.0.0.1:${server.address().port}/`;
  const profile = mkdtempSync(join(tmpdir(), "chord-pads-"));
  const chromium = spawn(
    process.env.CHROME_PATH ?? "chromium",
    [...usualFlags, `--user-data-dir=${profile}`, ...args(address)],
    // The two pipes are for --remote-debugging-pipe.
    { stdio: ["ignore", "ignore", "ignore", "pipe", "pipe"], detached: true },
  );
  try {
    return await use({ chromium, address });
  } finally {
    process.kill(-chromium.pid, "SIGKILL");
    await once(chromium, "exit");
    server.close();
    rmSync(profile, { recursive: true, force: true, maxRetries: 10 });
  }
}
