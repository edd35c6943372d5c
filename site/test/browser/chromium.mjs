// Opens the built site in Chromium, for a test that needs more of the canvas than a page test can
// read a pixel at a time.
import { spawn } from "node:child_process";
import { once } from "node:events";
import { existsSync, mkdtempSync, readFileSync } from "node:fs";
import { rm } from "node:fs/promises";
import { createServer } from "node:http";
import { tmpdir } from "node:os";
import { delimiter, extname, join } from "node:path";

const types = { ".html": "text/html", ".css": "text/css", ".js": "text/javascript" };

function findChromium() {
  const names = ["chrome-headless-shell", "chromium", "chromium-browser", "google-chrome"];
  const folders = process.env.PATH.split(delimiter);
  const found = names.flatMap((name) => folders.map((folder) => join(folder, name))).find(existsSync);
  const program = process.env.CHROME_PATH ?? found;
  if (!program) throw new Error("Put Chromium on PATH, or pass --script-env CHROME_PATH.");
  return program;
}

function serve(request, response) {
  const file = join(process.env.SITE, request.url === "/" ? "index.html" : request.url);
  if (!existsSync(file)) return response.writeHead(404).end();
  response.writeHead(200, { "content-type": types[extname(file)] ?? "application/octet-stream" });
  response.end(readFileSync(file));
}

// Returns a function that sends one command of the DevTools protocol. Each message ends in a zero.
function connect(browser) {
  const waiting = [];
  let unread = "";
  browser.stdio[4].setEncoding("utf8").on("data", (text) => {
    const messages = (unread + text).split("\0");
    unread = messages.pop();
    for (const message of messages.map((json) => JSON.parse(json))) waiting[message.id]?.(message);
  });
  browser.on("exit", () => waiting.forEach((wake) => wake({ error: { message: "Chromium quit" } })));

  return async (method, params, sessionId) => {
    browser.stdio[3].write(JSON.stringify({ id: waiting.length, method, params, sessionId }) + "\0");
    const { result, error } = await new Promise((wake) => waiting.push(wake));
    if (error) throw new Error(`${method}: ${error.message}`);
    return result;
  };
}

// Runs each of `tests` inside a fresh page, where the source `preamble` has run before the site's.
export async function runInPage(preamble, tests) {
  const profile = mkdtempSync(join(tmpdir(), "pie-"));
  const flags = ["--headless", "--disable-gpu", "--disable-background-networking", "--remote-debugging-pipe"];

  // Root can't have Chromium's sandbox.
  if (process.getuid?.() === 0) flags.push("--no-sandbox");
  const browser = spawn(findChromium(), [...flags, `--user-data-dir=${profile}`], {
    stdio: ["ignore", "ignore", "ignore", "pipe", "pipe"],
  });

  const exit = once(browser, "exit");
  const server = createServer(serve).listen(0, "127.0.0.1");
  const send = connect(browser);
  try {
    for (const test of tests) {
      const { targetId } = await send("Target.createTarget", { url: "about:blank" });
      const { sessionId } = await send("Target.attachToTarget", { targetId, flatten: true });
      const tell = (method, params) => send(method, params, sessionId);
      await tell("Page.enable");
      await tell("Page.addScriptToEvaluateOnNewDocument", { source: preamble });
      await tell("Emulation.setDeviceMetricsOverride", { width: 900, height: 600, deviceScaleFactor: 1, mobile: false });
      await tell("Page.navigate", { url: `http://127.0.0.1:${server.address().port}/` });

      const outcome = await tell("Runtime.evaluate", { expression: `(${test})()`, awaitPromise: true });
      if (outcome.exceptionDetails) throw new Error(`${test.name}: ${outcome.result.description}`);
      console.log(`${test.name}: ${outcome.result.value}`);
      await send("Target.closeTarget", { targetId });
    }
  } finally {
    browser.kill();
    await exit;
    server.close();

    // Chromium's helpers may still be writing, and rmSync wouldn't look for their new files again.
    await rm(profile, { recursive: true, force: true, maxRetries: 10 });
  }
}
