#!/usr/bin/env node
// Opens the built page in Chromium with the system's forced colors on, which page tests can't do.
import assert from "node:assert/strict";
import { spawn } from "node:child_process";
import { once } from "node:events";
import { mkdtempSync, readFileSync } from "node:fs";
import { rm } from "node:fs/promises";
import { createServer } from "node:http";
import { tmpdir } from "node:os";
import { extname, join } from "node:path";

const types = { ".html": "text/html", ".js": "text/javascript", ".css": "text/css", ".svg": "image/svg+xml" };

const server = createServer((request, response) => {
  const path = new URL(request.url, "http://site").pathname.replace(/\/$/, "/index.html");
  try {
    const body = readFileSync(join(process.env.SITE, path));
    response.writeHead(200, { "content-type": types[extname(path)] ?? "application/octet-stream" }).end(body);
  } catch {
    response.writeHead(404).end();
  }
}).listen(0, "127.0.0.1");
await once(server, "listening");

const profile = mkdtempSync(join(tmpdir(), "forced-colors-"));
const flags = ["--headless", "--remote-debugging-pipe", "--force-color-profile=srgb", `--user-data-dir=${profile}`];
if (process.env.STET_NO_BROWSER_SANDBOX === "1") flags.push("--no-sandbox");
const chromium = spawn(process.env.CHROME_PATH || "chromium", flags, {
  stdio: ["ignore", "ignore", "ignore", "pipe", "pipe"],
  timeout: 300_000,
});

// Its protocol is JSON, with a zero byte after each message.
const waiting = [];
let unread = "";
let sessionId;
chromium.stdio[4].setEncoding("utf8").on("data", (text) => {
  const messages = (unread + text).split("\0");
  unread = messages.pop();
  for (const message of messages.map((it) => JSON.parse(it))) waiting[message.id]?.(message);
});
const exited = once(chromium, "exit");

async function send(method, params = {}) {
  const reply = new Promise((resolve) => waiting.push(resolve));
  chromium.stdio[3].write(`${JSON.stringify({ id: waiting.length - 1, method, params, sessionId })}\0`);
  const { result, error } = await Promise.race([reply, exited.then(() => ({ error: "Chromium has gone." }))]);
  assert.ifError(error ?? result.exceptionDetails);
  return result;
}

async function inPage(code, ...args) {
  const expression = `(${code})(...${JSON.stringify(args)})`;
  return (await send("Runtime.evaluate", { expression, awaitPromise: true, returnByValue: true })).result.value;
}

async function waitFor(selector) {
  while (!(await inPage((it) => document.querySelector(it) !== null, selector))) {
    await new Promise((resolve) => setTimeout(resolve, 50));
  }
}

async function setColors(scheme, forced) {
  const features = { "prefers-color-scheme": scheme, "forced-colors": forced, "prefers-reduced-motion": "reduce" };
  await send("Emulation.setEmulatedMedia", {
    features: Object.entries(features).map(([name, value]) => ({ name, value })),
  });
  await inPage(async () => {
    await new Promise(requestAnimationFrame);
    await Promise.allSettled(document.getAnimations().map((it) => it.finished));
  });
}

// Each element's size, and the color that's on the screen just inside its bottom left corner.
async function look(selectors) {
  const { data } = await send("Page.captureScreenshot");
  return inPage(async (png, selectors) => {
    const picture = await createImageBitmap(new Blob([Uint8Array.from(atob(png), (c) => c.charCodeAt(0))]));
    const canvas = new OffscreenCanvas(picture.width, picture.height).getContext("2d");
    canvas.drawImage(picture, 0, 0);
    return selectors.map((selector) => {
      const { left, bottom, width, height } = document.querySelector(selector).getBoundingClientRect();
      return { width, height, color: canvas.getImageData(left + 2, bottom - 4, 1, 1).data.join() };
    });
  }, data, selectors);
}

function assertDistinct(what, seen) {
  const colors = seen.map((it) => it.color);
  assert.equal(new Set(colors).size, colors.length, `${what} can't be told apart: ${colors.join(" | ")}`);
}

async function checkExample(scheme) {
  await setColors(scheme, "active");
  const [paper, chart, night21] = await look(["#trip .title", ".backlog", ".backlog [data-day='21'] .usual"]);
  assertDistinct(`In ${scheme}, the backlog and the page`, [paper, night21]);

  // That's 8 h 34 min, on a scale of 12 h.
  assert.equal(Math.round((night21.height / chart.height) * 100), 71);
  assert.match(await inPage(() => document.querySelector("[aria-label='Day 21']").dataset.tip), /8 h 34 min of backlog/);

  const kinds = ["held", "filled", "short"];
  const cards = await look(kinds.map((kind) => `.camera-0 [data-day='16'] .${kind}`));
  const legend = await look(kinds.map((kind) => `.legend .${kind}`));
  assertDistinct(`In ${scheme}, day 16's cards and the page`, [paper, ...cards]);
  assert.deepEqual(legend.map((it) => it.color), cards.map((it) => it.color), `In ${scheme}, the legend differs.`);

  const [track, power, ...work] = await look([".track", ".power", ...[0, 1, 2].map((n) => `.work.camera-${n}`)]);
  assertDistinct(`In ${scheme}, the verdict's bars and the page`, [paper, power, ...work]);
  assert.equal(Math.round((power.width / track.width) * 100), 88);
  assert.equal(Math.round(work.reduce((sum, it) => sum + it.width, 0)), Math.round(track.width));
}

// A mark is anything whose background says something: it has no words, or has a camera's color.
// They're found on the page, so one that's added later is checked too. The days' buttons count, since
// they lie over the chart.
function findMarks() {
  window.marks = [...document.querySelectorAll("main :not(input, .input, .icon, svg, svg *)")].filter((element) => {
    const style = getComputedStyle(element);
    const isPainted = style.backgroundImage !== "none" || style.backgroundColor !== "rgba(0, 0, 0, 0)";
    const isWordless = element.textContent.trim() === "";
    return element.matches(".picker button") || (isPainted && (isWordless || style.getPropertyValue("--camera") !== ""));
  });
}

function paintOfMarks() {
  return window.marks.map((element) => {
    const { background, borderWidth, boxShadow } = getComputedStyle(element);
    return { name: [element.localName, ...element.classList].join("."), paint: [background, borderWidth, boxShadow].join() };
  });
}

async function checkEveryMark(scheme) {
  await setColors(scheme, "none");
  await inPage(findMarks);
  const usual = await inPage(paintOfMarks);
  await setColors(scheme, "active");
  const changed = (await inPage(paintOfMarks)).filter((mark, at) => mark.paint !== usual[at].paint);
  assert.ok(usual.length > 0);
  assert.deepEqual([...new Set(changed.map((mark) => mark.name))], [], `In ${scheme}, these marks are painted over.`);
}

async function click(selector) {
  await waitFor(selector);
  await inPage((it) => document.querySelector(it).click(), selector);
}

// Adds the marks that the example starts without: a stretch, the extraordinary day and a card's copies.
async function showEveryMark() {
  await click(".stretches header button");
  await click("[aria-label='No filming, stretch 1']");
  await click("[aria-label='Its own generator hours, stretch 1']");
  await click("[role='tab']:last-of-type");
  await click(".picker .big");
  await click(".strip button:last-child");
  for (const mark of [".band.no-filming.own-hours", ".legend .extra", ".chip .pip.checked"]) await waitFor(mark);
}

try {
  const { targetId } = await send("Target.createTarget", { url: "about:blank" });
  ({ sessionId } = await send("Target.attachToTarget", { targetId, flatten: true }));
  await send("Emulation.setDeviceMetricsOverride", { width: 1400, height: 2600, deviceScaleFactor: 1, mobile: false });
  await send("Page.navigate", { url: `http://127.0.0.1:${server.address().port}/` });
  await waitFor(".chart");
  for (const scheme of ["light", "dark"]) await checkExample(scheme);
  await showEveryMark();
  for (const scheme of ["light", "dark"]) await checkEveryMark(scheme);
} finally {
  // It shuts down when its pipe is closed, though its helpers may write to the profile a moment longer.
  chromium.stdio[3].end();
  await exited;
  server.close();
  server.closeAllConnections();
  await rm(profile, { recursive: true, force: true, maxRetries: 10 });
}
