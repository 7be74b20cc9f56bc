#!/usr/bin/env node
// A whole week on autopilot has to come back within five seconds. A page test's clock stands still
// while the page works, so this times the built site in Chromium.
import { spawn } from "node:child_process";
import { once } from "node:events";
import { mkdtempSync, readFileSync, rmSync } from "node:fs";
import { createServer } from "node:http";
import { tmpdir } from "node:os";
import { extname, join } from "node:path";
import { setTimeout as sleep } from "node:timers/promises";

const types = { ".html": "text/html", ".js": "text/javascript", ".css": "text/css" };
const server = createServer((request, response) => {
  const file = join(process.env.SITE, request.url === "/" ? "index.html" : request.url);
  try {
    response.setHeader("content-type", types[extname(file)] ?? "application/octet-stream");
    response.end(readFileSync(file));
  } catch {
    response.writeHead(404).end();
  }
});
await once(server.listen(0, "127.0.0.1"), "listening");
const url = `http://127.0.0.1:${server.address().port}/`;

// Chromium is driven through a pipe, and ends when that's closed. Root can't have its sandbox.
const profile = mkdtempSync(join(tmpdir(), "restore-time-"));
const flags = ["--headless", "--remote-debugging-pipe", `--user-data-dir=${profile}`];
if (process.getuid?.() === 0) flags.push("--no-sandbox");
const chromium = spawn(process.env.CHROME_PATH ?? "chromium", flags, {
  stdio: ["ignore", "ignore", "ignore", "pipe", "pipe"],
});

const replies = [];
let unread = "";
chromium.stdio[4].setEncoding("utf8").on("data", (text) => {
  const messages = (unread + text).split("\0");
  unread = messages.pop();
  for (const message of messages.map((each) => JSON.parse(each))) replies[message.id]?.(message);
});

function send(method, params = {}, sessionId) {
  return new Promise((resolve) => {
    const id = replies.push((message) => resolve(message.result)) - 1;
    chromium.stdio[3].write(JSON.stringify({ id, method, params, sessionId }) + "\0");
  });
}

async function open() {
  const { targetId } = await send("Target.createTarget", { url });
  const { sessionId } = await send("Target.attachToTarget", { targetId, flatten: true });
  const run = async (expression) =>
    (await send("Runtime.evaluate", { expression }, sessionId))?.result.value;
  const waitFor = async (words) => {
    const deadline = performance.now() + 120_000;
    while (!(await run("document.body?.innerText"))?.includes(words)) {
      if (performance.now() > deadline) throw new Error(`the page never said "${words}"`);
      await sleep(20);
    }
  };

  return { run, waitFor, close: () => send("Target.closeTarget", { targetId }) };
}

try {
  // Each frame is told that a quarter of a second has passed, so the week is soon over.
  const played = await open();
  await played.waitFor("Day 1 of 7");
  await played.run(`
    let time = performance.now();
    window.requestAnimationFrame = (draw) => setTimeout(() => draw((time += 250)));
    document.querySelector("[role=switch]").click();
    document.querySelector("[aria-label=Fastest]").click();
  `);
  await played.waitFor("Keep flying");
  const result = await played.run(`document.querySelector("dialog p").innerText`);
  await played.close();

  const start = performance.now();
  const restored = await open();
  await restored.waitFor("Your week was restored");
  await restored.waitFor(result);
  const seconds = (performance.now() - start) / 1000;
  console.log(`The week was back in ${seconds.toFixed(2)} s. ${result}`);
  if (seconds > 5) process.exitCode = 1;
} finally {
  await Promise.all([once(chromium, "exit"), send("Browser.close")]);
  server.close();
  rmSync(profile, { recursive: true, force: true, maxRetries: 5 });
}
