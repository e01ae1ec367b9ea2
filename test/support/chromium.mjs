// Shared by the scripts, which serve the built site and open it in Chromium.
import assert from "node:assert/strict";
import { spawn, spawnSync } from "node:child_process";
import { once } from "node:events";
import { readFile } from "node:fs";
import { createServer } from "node:http";
import { extname, join } from "node:path";
import { setTimeout as sleep } from "node:timers/promises";

const folder = "/my/diary/";
const types = { ".html": "text/html", ".js": "text/javascript", ".css": "text/css" };

const chromium = [process.env.CHROME_PATH, "chromium", "chromium-browser", "google-chrome"].find(
  (name) => name && spawnSync(name, ["--version"]).status === 0,
);
assert(chromium, "this test needs Chromium, on PATH or in CHROME_PATH");

function serve(request, response) {
  const { pathname } = new URL(request.url, "http://127.0.0.1");
  if (!pathname.startsWith(folder)) return response.writeHead(404).end();
  const file = join(process.env.SITE, pathname.slice(folder.length) || "index.html");
  readFile(file, (error, bytes) => {
    if (error) return response.writeHead(404).end();

    // With no-store, the browser's own cache can't stand in for the service worker's.
    const type = types[extname(file)] ?? "application/octet-stream";
    response.writeHead(200, { "content-type": type, "cache-control": "no-store" }).end(bytes);
  });
}

export async function serveSite() {
  const server = createServer(serve).listen(0, "127.0.0.1");
  await once(server, "listening");
  return { server, address: `http://127.0.0.1:${server.address().port}${folder}` };
}

// Returns a function that sends a DevTools command down the browser's pipe, and awaits its reply.
function connect(browser) {
  const waiting = [];
  let unread = "";
  browser.stdio[4].setEncoding("utf8").on("data", (text) => {
    const messages = (unread + text).split("\0");
    unread = messages.pop();
    for (const reply of messages.map((it) => JSON.parse(it))) waiting[reply.id - 1]?.(reply.result);
  });

  return (method, params, sessionId) =>
    new Promise((resolve) => {
      const id = waiting.push(resolve);
      browser.stdio[3].write(`${JSON.stringify({ id, method, params, sessionId })}\0`);
    });
}

// Opens the page in a new run of the browser, and gives its tab to `use`. The tab's `send` sends it
// a DevTools command, and its `until` waits in turn for each expression to be truthy.
export async function visit(address, profile, use) {
  // Chromium's sandbox can't start as root.
  const flags = ["--headless", "--remote-debugging-pipe", `--user-data-dir=${profile}`];
  if (process.getuid() === 0) flags.push("--no-sandbox");
  const stdio = ["ignore", "ignore", "ignore", "pipe", "pipe"];
  const browser = spawn(chromium, flags, { stdio, timeout: 120_000 });
  const exited = once(browser, "exit");
  const request = connect(browser);
  const ask = (...command) =>
    Promise.race([request(...command), exited.then(() => assert.fail("Chromium hung or crashed"))]);

  try {
    const { targetId } = await ask("Target.createTarget", { url: address });
    const { sessionId } = await ask("Target.attachToTarget", { targetId, flatten: true });
    const send = (method, params) => ask(method, params, sessionId);

    async function until(...steps) {
      for (const step of steps) {
        const question = { expression: `(async () => Boolean(${step}))()`, awaitPromise: true };
        const deadline = Date.now() + 30_000;
        while (!(await send("Runtime.evaluate", question))?.result.value) {
          assert(Date.now() < deadline, `this never came true: ${step}`);
          await sleep(100);
        }
      }
    }

    await use({ send, until });
  } finally {
    request("Browser.close");
    await exited;
  }
}

export const find = (selector, text = "") =>
  `[...document.querySelectorAll("${selector}")].find((it) => it.textContent.includes("${text}"))`;
export const click = (label) => `(${find("button", label)}.click(), true)`;
