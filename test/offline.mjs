#!/usr/bin/env node
// A page test has no service worker. So this serves the built site from a folder, opens it in
// Chromium, stops the server, and expects the diary to open again in a new run of the browser.
import assert from "node:assert/strict";
import { mkdtempSync, rmSync } from "node:fs";
import { tmpdir } from "node:os";
import { join } from "node:path";
import { click, find, serveSite, visit } from "./support/chromium.mjs";

const profile = mkdtempSync(join(tmpdir(), "offline-"));
const { server, address } = await serveSite();
try {
  await visit(address, profile, (tab) =>
    tab.until(
      click("Heavy"),
      find(".timing", "In 21 to 35 days"),
      `(await navigator.serviceWorker.getRegistration()).active.state === "activated"`,
    ),
  );

  server.close().closeAllConnections();
  await assert.rejects(fetch(address));

  await visit(address, profile, (tab) =>
    tab.until(
      `getComputedStyle(document.querySelector(".weeks")).display === "grid"`,
      click("Your data"),
      find(".contents", "Your diary has 1 period"),
    ),
  );
} finally {
  server.close();
  rmSync(profile, { recursive: true, force: true, maxRetries: 5 });
}
