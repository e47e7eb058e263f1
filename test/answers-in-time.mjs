#!/usr/bin/env node
// Times the guide in the built site, on the postcards that she finds hardest. Page tests have a
// simulated clock and no real worker, so only this shows how long she takes.
import { spawn } from "node:child_process";
import { mkdtempSync, readFileSync, rmSync } from "node:fs";
import { createServer } from "node:http";
import { tmpdir } from "node:os";
import { extname, join } from "node:path";

const limitMs = 3000;
const types = {
  ".html": "text/html",
  ".js": "text/javascript",
  ".css": "text/css",
  ".svg": "image/svg+xml",
  ".wasm": "application/wasm",
};

const server = createServer((request, response) => {
  const path = new URL(request.url, "http://site").pathname.replace(/\/$/, "/index.html");
  try {
    const body = readFileSync(join(process.env.SITE, path));
    response.writeHead(200, { "content-type": types[extname(path)] ?? "text/plain" }).end(body);
  } catch {
    response.writeHead(404).end();
  }
});
await new Promise((resolve) => server.listen(0, "127.0.0.1", resolve));
const site = `http://127.0.0.1:${server.address().port}`;

const profile = mkdtempSync(join(tmpdir(), "guide-"));
const chromium = spawn(
  process.env.CHROME_PATH ?? process.env.CHROME ?? "chromium",
  ["--headless", "--no-sandbox", "--remote-debugging-pipe", `--user-data-dir=${profile}`],
  { stdio: ["ignore", "ignore", "ignore", "pipe", "pipe"] },
);
const watchdog = setTimeout(() => {
  console.error("Chromium stopped answering");
  chromium.kill();
  process.exit(1);
}, 120_000);

// The DevTools protocol is JSON, with a zero byte after each message.
const waiting = new Map();
let unread = "";
let sent = 0;
chromium.stdio[4].setEncoding("utf8").on("data", (text) => {
  const messages = (unread + text).split("\0");
  unread = messages.pop();
  for (const message of messages.map((json) => JSON.parse(json))) {
    waiting.get(message.id ?? message.method)?.(message.result);
  }
});

const next = (key) => new Promise((resolve) => waiting.set(key, resolve));

function send(method, params = {}, sessionId = undefined) {
  chromium.stdio[3].write(JSON.stringify({ id: ++sent, method, params, sessionId }) + "\0");
  return next(sent);
}

const { targetId } = await send("Target.createTarget", { url: "about:blank" });
const { sessionId } = await send("Target.attachToTarget", { targetId, flatten: true });
await send("Page.enable", {}, sessionId);

async function visit(path) {
  const loaded = next("Page.loadEventFired");
  await send("Page.navigate", { url: site + path }, sessionId);
  await loaded;
}

async function inPage(code, argument) {
  const expression = `(${code})(${JSON.stringify(argument)})`;
  const options = { expression, awaitPromise: true, returnByValue: true };
  return (await send("Runtime.evaluate", options, sessionId)).result.value;
}

async function askAndTime() {
  const shown = async (selector) => {
    while (!document.querySelector(selector)) await new Promise((go) => setTimeout(go, 5));
    return document.querySelector(selector);
  };

  const button = await shown(".guide header button");
  const start = performance.now();
  button.click();
  const words = (await shown(".answer, .toast")).textContent;
  return { words, isAnswer: !!document.querySelector(".answer"), ms: performance.now() - start };
}

let seed = 1;
const march = (longest) => 1 + ((seed = (seed * 48271) % 2147483647) % longest);

await visit("/");
for (const [grade, scouts, longest] of [
  ["hill", 10, 4], ["fell", 4, 4], ["fell", 14, 2], ["alp", 9, 4], ["alp", 20, 4],
  ["giant", 7, 4], ["giant", 14, 4], ["giant", 11, 2], ["giant", 25, 4],
]) {
  const moves = Array.from({ length: scouts }, () => ({
    scout: Array.from({ length: 12 }, () => march(longest)),
  }));
  const logbook = JSON.stringify({ entries: [{ id: { grade, number: 1 }, moves }] });
  await inPage((text) => localStorage.setItem("logbook", text), logbook);
  await visit(`/?grade=${grade}&number=1`);
  const { words, isAnswer, ms } = await inPage(askAndTime);
  console.log(`${grade}, ${scouts} long lists: ${Math.round(ms)} ms. ${words}`);
  if (!isAnswer || ms > limitMs) process.exitCode = 1;
}

const closed = new Promise((resolve) => chromium.on("exit", resolve));
send("Browser.close");
await closed;
clearTimeout(watchdog);
server.close();
rmSync(profile, { recursive: true, force: true, maxRetries: 5 });
