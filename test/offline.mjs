#!/usr/bin/env node
// After one visit, the built site has to work with no signal. A page test has no service worker, so
// this drives Chromium itself, and starts it afresh for each visit, as a phone in a pocket may.
import assert from "node:assert/strict";
import { spawn } from "node:child_process";
import { once } from "node:events";
import { mkdtemp, readFile, rm } from "node:fs/promises";
import { createServer } from "node:http";
import { tmpdir } from "node:os";
import { extname, join } from "node:path";
import { setTimeout as sleep } from "node:timers/promises";

const patienceMs = 30_000;
const contentTypes = { ".html": "text/html", ".js": "text/javascript", ".css": "text/css" };

// Serves the site, or with `isStalled` takes requests and never answers, as one bar of signal does.
async function serveSite() {
  const site = { isStalled: false };
  const server = createServer(async (request, response) => {
    if (site.isStalled) return;
    const path = new URL(request.url, site.address).pathname.replace(/\/$/, "/index.html");
    const body = await readFile(join(process.env.SITE, path)).catch(() => null);

    // No-store keeps the browser's own cache from standing in for the service worker.
    response.writeHead(body ? 200 : 404, {
      "content-type": contentTypes[extname(path)] ?? "application/octet-stream",
      "cache-control": "no-store",
    });
    response.end(body);
  });

  await once(server.listen(0, "127.0.0.1"), "listening");
  site.address = `http://127.0.0.1:${server.address().port}/`;
  site.stop = () => {
    server.close();
    server.closeAllConnections();
  };
  return site;
}

// Returns a function that sends a DevTools command over Chromium's pipes, and awaits its result.
function connect(chromium) {
  const waiting = new Map();
  let lastId = 0, unread = "";
  chromium.stdio[4].setEncoding("utf8").on("data", chunk => {
    const messages = (unread + chunk).split("\0");
    unread = messages.pop();
    for (const reply of messages.map(text => JSON.parse(text))) waiting.get(reply.id)?.(reply);
  });

  return (method, params = {}, sessionId) => new Promise((resolve, reject) => {
    const id = ++lastId;
    waiting.set(id, reply => reply.error ? reject(Error(reply.error.message)) : resolve(reply.result));
    setTimeout(() => reject(Error(`${method} got no answer`)), patienceMs).unref();
    chromium.stdio[3].write(JSON.stringify({ id, method, params, sessionId }) + "\0");
  });
}

async function openTab(send, address) {
  const { targetId } = await send("Target.createTarget", { url: "about:blank" });
  const { sessionId } = await send("Target.attachToTarget", { targetId, flatten: true });
  const { errorText } = await send("Page.navigate", { url: address }, sessionId);
  assert.equal(errorText, undefined);

  async function waitFor(expression, wanted) {
    const deadline = Date.now() + patienceMs;
    for (;;) {
      const { result } = await send("Runtime.evaluate", { expression, awaitPromise: true }, sessionId);
      if (result.value === wanted) return;
      assert(Date.now() < deadline, `${expression} is ${result.value}, and not ${wanted}`);
      await sleep(50);
    }
  }

  const find = selector => `document.querySelector(${JSON.stringify(selector)})`;
  return {
    waitFor,
    expectText: (selector, text) => waitFor(`${find(selector)}.textContent`, text),
    click: selector => waitFor(`${find(`${selector}:enabled`)}.click(), true`, true),
  };
}

async function visit(profile, address, steps) {
  const flags = ["--headless", "--remote-debugging-pipe", "--disable-background-networking"];

  // Chromium won't start as root with its sandbox on.
  if (process.getuid() === 0) flags.push("--no-sandbox");
  const program = process.env.CHROME ?? process.env.CHROME_PATH ?? "chromium";
  const chromium = spawn(program, [...flags, `--user-data-dir=${profile}`], {
    stdio: ["ignore", "ignore", "ignore", "pipe", "pipe"],
    timeout: 4 * patienceMs,
  });
  await once(chromium, "spawn");
  const exited = once(chromium, "exit"), send = connect(chromium);
  try {
    await steps(await openTab(send, address));
  } finally {
    send("Browser.close").catch(() => chromium.kill());
    await exited;
  }
}

async function keepBridge(tab, back) {
  await tab.click("[aria-label='Front: Ring nose']");
  await tab.click(`[aria-label='Back: ${back}']`);
  await tab.expectText(".verdict h2", "Bridge!");
  await tab.click(".dock .primary");
}

const site = await serveSite();
const profile = await mkdtemp(join(tmpdir(), "die-links-"));
try {
  console.log("A first visit is enough to save the page.");
  await visit(profile, site.address, async tab => {
    await tab.expectText(".totals", "12 coins · 14 dies · 3 chains");
    await tab.waitFor(
      "navigator.serviceWorker.getRegistration().then(it => it?.active?.state)", "activated");
  });

  console.log("With a signal that carries nothing, it opens, and judges and keeps a coin.");
  site.isStalled = true;
  await visit(profile, site.address, async tab => {
    await keepBridge(tab, "Low moon");
    await tab.expectText(".totals", "13 coins · 14 dies · 2 chains");
  });

  console.log("With no signal, it has that coin, its styles and its sheets, and keeps another.");
  site.stop();
  await visit(profile, site.address, async tab => {
    await tab.expectText(".totals", "13 coins · 14 dies · 2 chains");
    await tab.waitFor("getComputedStyle(document.querySelector('.marker')).position", "relative");
    await keepBridge(tab, "Rim crack");
    await tab.expectText(".totals", "14 coins · 14 dies · 1 chain");
    await tab.click(".dock > .pair:last-child > button");
    await tab.expectText("td strong", "Ring nose + Rim crack");
  });

  console.log("So it does from a bookmark that names index.html.");
  await visit(profile, `${site.address}index.html`, async tab => {
    await tab.expectText(".totals", "14 coins · 14 dies · 1 chain");
  });
} finally {
  site.stop();
  await rm(profile, { recursive: true, force: true, maxRetries: 5 });
}
