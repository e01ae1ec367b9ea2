#!/usr/bin/env node
// A page test can't turn on forced colors, as a high-contrast theme does. So this opens the built
// site in Chromium with them, light and dark, and compares pictures of its marks.
import assert from "node:assert/strict";
import { mkdtempSync, rmSync } from "node:fs";
import { tmpdir } from "node:os";
import { join } from "node:path";
import { click, find, serveSite, visit } from "./support/chromium.mjs";

const size = { width: 1100, height: 900 };

const day = (date) => Date.parse(date) / 86_400_000;
const today = day("2027-03-01");
const cell = (date) => `#day-${day(date)}`;

// Seven periods, 28 days apart, the latest with every flow. Cramps came a day before two of them.
function diary(...laterChanges) {
  const entries = [];
  for (let start = day("2026-08-24"); start <= day("2027-02-08"); start += 28) {
    for (const bled of [start, start + 1, start + 2, start + 3]) {
      entries.push({ logged_on: bled, change: { flow: [bled, "medium"] } });
    }
  }

  const flows = { "2027-02-09": "heavy", "2027-02-11": "light", "2027-02-12": "spotting" };
  const changes = Object.entries(flows).map(([date, flow]) => ({ flow: [day(date), flow] }));
  for (const change of [...changes, ...laterChanges]) entries.push({ logged_on: today, change });
  const note = { symptoms: ["Cramps"], text: "" };
  return { journal: { entries }, notes: [[day("2027-02-07"), note], [day("2027-01-10"), note]] };
}

const pause = (first, last) => ({
  pause: [day(first), { first: day(first), ending: { last: day(last), sequel: "carry_on" } }],
});

// Calls a function in the page, and returns its result.
async function inPage(tab, code, ...values) {
  const expression = `(${code})(...${JSON.stringify(values)})`;
  const question = { expression, awaitPromise: true, returnByValue: true };
  const reply = await tab.send("Runtime.evaluate", question);
  assert(!reply.exceptionDetails, reply.result.description);
  return reply.result.value;
}

async function restore(tab, kept) {
  await tab.until(click("Your data"), find("input[type=file]"));
  await inPage(tab, (text) => {
    const [field, chosen] = [document.querySelector("input[type=file]"), new DataTransfer()];
    chosen.items.add(new File([text], "backup.json"));
    field.files = chosen.files;
    field.dispatchEvent(new Event("change", { bubbles: true }));
  }, JSON.stringify(kept));

  await tab.until(click("Replace my diary"), `!${find("dialog")}`, click("Calendar"), find(".weeks"));
}

// Returns the luminance of each pixel in that part of the window.
async function picture(tab, box) {
  await inPage(tab, () => document.getAnimations().forEach((it) => it.finish()));
  const { data } = await tab.send("Page.captureScreenshot", { clip: { ...box, scale: 1 } });
  return inPage(tab, async (png) => {
    const image = await createImageBitmap(new Blob([Uint8Array.from(atob(png), (it) => it.charCodeAt())]));
    const pen = new OffscreenCanvas(image.width, image.height).getContext("2d");
    pen.drawImage(image, 0, 0);
    const bytes = pen.getImageData(0, 0, image.width, image.height).data;
    const linear = (at) => (bytes[at] / 255) ** 2.2;
    return Array.from({ length: bytes.length / 4 }, (_, pixel) =>
      0.2126 * linear(4 * pixel) + 0.7152 * linear(4 * pixel + 1) + 0.0722 * linear(4 * pixel + 2));
  }, data);
}

const contrast = (a, b) => (Math.max(a, b) + 0.05) / (Math.min(a, b) + 0.05);

// Two pictures can be told apart if a dozen pixels differ by WCAG's contrast for drawings.
const differ = (a, b) => a.filter((pixel, at) => contrast(pixel, b[at]) >= 3).length >= 12;

// Pictures a copy of the element without its words, always in the same place.
async function markOf(tab, selector) {
  await inPage(tab, (selector) => {
    const frame = Object.assign(document.createElement("div"), { id: "frame" });
    frame.style.cssText = "position: fixed; inset: 0 auto auto 0; z-index: 9; width: 400px; height: 64px";
    frame.style.cssText += "padding: 8px; background: Canvas";
    if (selector) {
      const original = document.querySelector(selector);
      frame.appendChild(original.parentElement.cloneNode()).append(original.cloneNode(true));
      const texts = document.createTreeWalker(frame, NodeFilter.SHOW_TEXT);
      while (texts.nextNode()) texts.currentNode.data = "";
    }

    document.body.append(frame);
  }, selector);

  const taken = await picture(tab, { x: 0, y: 0, width: 400, height: 64 });
  await inPage(tab, () => document.querySelector("#frame").remove());
  return taken;
}

// A selector of null stands for no mark at all.
async function expectAllDifferent(tab, selectors) {
  const seen = new Map();
  for (const selector of selectors) {
    const mark = await markOf(tab, selector);
    for (const [other, its] of seen) {
      assert(differ(mark, its), `${selector} looks like ${other ?? "nothing"}`);
    }

    seen.set(selector, mark);
  }
}

const children = (selector, count) =>
  Array.from({ length: count }, (_, at) => `${selector}:nth-child(${at + 1})`);

async function checkMarks(tab) {
  await restore(tab, diary());
  await tab.until(`(${find(cell("2027-02-08"))}.click(), true)`, find(`${cell("2027-02-08")}.open`));

  // Open, heavy, medium, light, spotting, nothing, notes, and in the window.
  const dates = ["02-08", "02-09", "02-10", "02-11", "02-12", "02-13", "02-07", "03-08"];
  const days = dates.map((date) => cell(`2027-${date}`));
  await expectAllDifferent(tab, days);
  await expectAllDifferent(tab, [null, ...children(".legend li", 8)]);
  await expectWordsToBeReadable(tab);

  await tab.until(click("Cycles"), find(".bar"));
  await expectAllDifferent(tab, [null, ".bar .bled", ".bar :not(.bled)"]);
  await tab.until(click("Scorecard"), find(".target"));
  await expectAllDifferent(tab, [null, ".target .band", ".target .start"]);
  await tab.until(click("Symptoms"), find(".strip"));
  await expectAllDifferent(tab, ["1 day", "2 days"].map((lead) => `[aria-label^='${lead} before']`));

  await restore(tab, diary(pause("2027-02-20", "2027-02-22")));
  await expectAllDifferent(tab, [cell("2027-02-21"), ...days.slice(0, -1)]);

  // A period runs across these two clear days, and the second is paused.
  const gap = ["2027-02-09", "2027-02-10"];
  const cleared = gap.map((date) => ({ flow: [day(date), "dry"] }));
  await restore(tab, diary(...cleared, pause(gap[1], gap[1])));
  await expectAllDifferent(tab, [null, ...gap.map(cell)]);
}

// Finds one of each kind of shape: an element or a ::before that has a fill and no words.
function findShapes() {
  const kinds = new Map();
  for (const [at, element] of [...document.querySelectorAll("main *")].entries()) {
    element.dataset.at = at;
    for (const part of ["", "::before"]) {
      const style = getComputedStyle(element, part);
      const fill = style.backgroundColor + style.backgroundImage;
      const isField = element.matches("input, textarea");
      const isWordless = part ? style.content === `""` : !isField && !element.textContent;
      if (!isWordless || fill === "rgba(0, 0, 0, 0)none" || !element.checkVisibility()) continue;

      // Of shades that differ only in strength, this keeps the strongest.
      const kind = `${element.localName}.${element.classList[0] ?? ""}${part} in ${fill}`;
      const strength = Number(style.opacity);
      if (kinds.get(kind)?.strength >= strength) continue;
      kinds.set(kind, { kind, strength, selector: `[data-at="${at}"]`, part });
    }
  }

  return [...kinds.values()];
}

// Finds the first line of each text that's in view.
function findWords() {
  const [found, texts] = [[], document.createTreeWalker(document.body, NodeFilter.SHOW_TEXT)];
  while (texts.nextNode()) {
    const range = new Range();
    range.selectNode(texts.currentNode);
    const [box] = range.getClientRects();
    const isShown = box?.bottom < innerHeight && !texts.currentNode.parentElement.closest(".sr-only");
    if (isShown && /\w/.test(range)) found.push({ words: String(range), box: box.toJSON() });
  }

  return found;
}

async function expectShapeToShow(tab, { kind, selector, part }) {
  const box = await inPage(tab, (selector) => {
    const { x, y, width, height } = document.querySelector(selector).getBoundingClientRect();
    return { x: x - 10, y: y - 10, width: Math.min(width, 100) + 20, height: height + 20 };
  }, selector);

  const shown = await picture(tab, box);
  await inPage(tab, (hidden) => {
    document.adoptedStyleSheets = [new CSSStyleSheet()];
    document.adoptedStyleSheets[0].replaceSync(`${hidden} { opacity: 0 !important }`);
  }, selector + part);

  assert(differ(shown, await picture(tab, box)), `${kind} doesn't show`);
  await inPage(tab, () => void (document.adoptedStyleSheets = []));
}

async function expectWordsToBeReadable(tab) {
  const pixels = await picture(tab, { x: 0, y: 0, ...size });
  for (const { words, box } of await inPage(tab, findWords)) {
    const under = [];
    for (let y = Math.ceil(box.top); y < Math.floor(box.bottom); y++) {
      under.push(...pixels.slice(y * size.width + box.left, y * size.width + box.right));
    }

    assert(contrast(Math.min(...under), Math.max(...under)) >= 4.5, `"${words}" can't be read`);
  }
}

// Whatever a screen draws in the ordinary look has to show, and all its words have to be readable.
async function checkEveryScreen(tab, scheme) {
  const screens = await inPage(tab, () =>
    [...document.querySelectorAll("[role=tab]")].map((it) => it.textContent));

  for (const screen of screens) {
    await tab.until(click(screen), find("[role=tab][aria-selected=true]", screen));
    await setColors(tab, scheme, "none");
    const shapes = await inPage(tab, findShapes);
    await setColors(tab, scheme, "active");
    for (const shape of shapes) await expectShapeToShow(tab, shape);
    await expectWordsToBeReadable(tab);
  }
}

async function setColors(tab, scheme, forced) {
  const features = [
    { name: "forced-colors", value: forced },
    { name: "prefers-color-scheme", value: scheme },
  ];

  await tab.send("Emulation.setEmulatedMedia", { features });
  await inPage(tab, () => document.getAnimations().forEach((it) => it.finish()));
}

const { server, address } = await serveSite();
const profiles = mkdtempSync(join(tmpdir(), "forced-colors-"));
try {
  for (const scheme of ["light", "dark"]) {
    await visit("about:blank", join(profiles, scheme), async (tab) => {
      const source = "Date.now = () => Number(new Date(2027, 2, 1, 12))";
      await tab.send("Page.enable");
      await tab.send("Page.addScriptToEvaluateOnNewDocument", { source });
      await setColors(tab, scheme, "active");
      await tab.send("Emulation.setDeviceMetricsOverride", { ...size, deviceScaleFactor: 1, mobile: false });
      await tab.send("Page.navigate", { url: address });
      await tab.until(click("Explore a sample diary"), click("Cramps"));
      await checkEveryScreen(tab, scheme);
      await tab.until(click("Back to my diary"));
      await checkMarks(tab);
    });
  }
} finally {
  server.close();
  rmSync(profiles, { recursive: true, force: true, maxRetries: 5 });
}
