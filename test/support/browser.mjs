// Serves the built site and drives Chromium, for what a page test can't do.
import assert from "node:assert/strict";
import { spawn } from "node:child_process";
import { once } from "node:events";
import { mkdtemp, readFile, rm } from "node:fs/promises";
import { createServer } from "node:http";
import { tmpdir } from "node:os";
import { extname, join } from "node:path";
import { setTimeout as sleep } from "node:timers/promises";

const patienceMs = 30_000;
const contentTypes = { ".html": "text/html", ".js": "text/javascript", ".css": "text/css" };

// Serves the site, or with `isStalled` takes requests and never answers, as one bar of signal does.
async function serveSite() {
  const site = { isStalled: false };
  const server = createServer(async (request, response) => {
    if (site.isStalled) return;
    const path = new URL(request.url, site.address).pathname.replace(/\/$/, "/index.html");
    const body = await readFile(join(process.env.SITE, path)).catch(() => null);

    // No-store keeps the browser's own cache from standing in for the service worker.
    response.writeHead(body ? 200 : 404, {
      "content-type": contentTypes[extname(path)] ?? "application/octet-stream",
      "cache-control": "no-store",
    });
    response.end(body);
  });

  await once(server.listen(0, "127.0.0.1"), "listening");
  site.address = `http://127.0.0.1:${server.address().port}/`;
  site.stop = () => {
    server.close();
    server.closeAllConnections();
  };
  return site;
}

// Returns a function that sends a DevTools command over Chromium's pipes, and awaits its result.
function connect(chromium) {
  const waiting = new Map();
  let lastId = 0, unread = "";
  chromium.stdio[4].setEncoding("utf8").on("data", chunk => {
    const messages = (unread + chunk).split("\0");
    unread = messages.pop();
    for (const reply of messages.map(text => JSON.parse(text))) waiting.get(reply.id)?.(reply);
  });

  return (method, params = {}, sessionId) => new Promise((resolve, reject) => {
    const id = ++lastId;
    waiting.set(id, reply => reply.error ? reject(Error(reply.error.message)) : resolve(reply.result));
    setTimeout(() => reject(Error(`${method} got no answer`)), patienceMs).unref();
    chromium.stdio[3].write(JSON.stringify({ id, method, params, sessionId }) + "\0");
  });
}

function clickLabeled(label) {
  const top = [...document.querySelectorAll("dialog[open]")].at(-1) ?? document;
  const control = [...top.querySelectorAll("button, [role=menuitem], [role=option] strong")]
    .find(it => (it.ariaLabel ?? it.textContent) === label);
  control?.click();
  return control !== undefined;
}

async function openTab(send, address) {
  const { targetId } = await send("Target.createTarget", { url: "about:blank" });
  const { sessionId } = await send("Target.attachToTarget", { targetId, flatten: true });
  const { errorText } = await send("Page.navigate", { url: address }, sessionId);
  assert.equal(errorText, undefined);

  async function waitFor(expression, wanted) {
    const deadline = Date.now() + patienceMs;
    for (;;) {
      const { result } = await send("Runtime.evaluate", { expression, awaitPromise: true }, sessionId);
      if (result.value === wanted) return;
      assert(Date.now() < deadline, `${expression} is ${result.value}, and not ${wanted}`);
      await sleep(50);
    }
  }

  // Calls a function in the page. It sees only its arguments, and the page's own globals.
  async function run(inPage, ...values) {
    const expression = `(${inPage})(...${JSON.stringify(values)})`;
    const { result, exceptionDetails } =
      await send("Runtime.evaluate", { expression, awaitPromise: true, returnByValue: true }, sessionId);
    assert.equal(exceptionDetails?.exception.description, undefined);
    return result.value;
  }

  // Presses each control by its label, or a list's row by its name, once the page takes taps again.
  async function press(...labels) {
    for (const label of labels) {
      await waitFor(`(${clickLabeled})(${JSON.stringify(label)})`, true);
      await waitFor("document.querySelector('.settling')", null);
    }
  }

  const find = selector => `document.querySelector(${JSON.stringify(selector)})`;
  return {
    waitFor,
    run,
    press,
    send: (method, params) => send(method, params, sessionId),
    expectText: (selector, text) => waitFor(`${find(selector)}.textContent`, text),
    click: selector => waitFor(`${find(`${selector}:enabled`)}.click(), true`, true),
  };
}

export async function visit(profile, address, steps) {
  const flags = ["--headless", "--remote-debugging-pipe", "--disable-background-networking"];

  // Chromium won't start as root with its sandbox on.
  if (process.getuid() === 0) flags.push("--no-sandbox");
  const program = process.env.CHROME ?? process.env.CHROME_PATH ?? "chromium";
  const chromium = spawn(program, [...flags, `--user-data-dir=${profile}`], {
    stdio: ["ignore", "ignore", "ignore", "pipe", "pipe"],
    timeout: 4 * patienceMs,
  });
  await once(chromium, "spawn");
  const exited = once(chromium, "exit"), send = connect(chromium);
  try {
    await steps(await openTab(send, address));
  } finally {
    send("Browser.close").catch(() => chromium.kill());
    await exited;
  }
}

// Gives `steps` the running site and an empty profile for Chromium, and clears both away.
export async function withSite(steps) {
  const site = await serveSite();
  const profile = await mkdtemp(join(tmpdir(), "die-links-"));
  try {
    await steps(site, profile);
  } finally {
    site.stop();
    await rm(profile, { recursive: true, force: true, maxRetries: 5 });
  }
}
