// Drives the built site in Chromium, for what a page test can't set or see.
import { spawn } from "node:child_process";
import { once } from "node:events";
import { mkdtemp, readFile, rm } from "node:fs/promises";
import { createServer } from "node:http";
import { tmpdir } from "node:os";
import { extname, join } from "node:path";

const types = { ".html": "text/html", ".js": "text/javascript", ".svg": "image/svg+xml" };

function serve(folder) {
  return createServer(async (request, response) => {
    const path = request.url === "/" ? "/index.html" : request.url;
    const body = await readFile(join(folder, path)).catch(() => null);
    response.writeHead(body ? 200 : 404, { "content-type": types[extname(path)] ?? "text/plain" });
    response.end(body);
  }).listen(0, "127.0.0.1").unref();
}

// Gives a function that sends one command of the DevTools protocol, and waits for its answer.
function connect(browser) {
  const waiting = new Map();
  let sent = 0, unread = "";
  browser.stdio[4].setEncoding("utf8").on("data", (text) => {
    const messages = (unread + text).split("\0");
    unread = messages.pop();
    for (const message of messages.map((it) => JSON.parse(it))) waiting.get(message.id)?.(message);
  });

  return (method, params, sessionId) => new Promise((resolve, reject) => {
    waiting.set(++sent, ({ result, error }) => {
      error ? reject(new Error(`${method}: ${error.message}`)) : resolve(result);
    });
    browser.stdio[3].write(`${JSON.stringify({ id: sent, method, params, sessionId })}\0`);
  });
}

class Tab {
  constructor(send, address) { Object.assign(this, { send, address }); }

  // Calls a function in the page.
  async run(code, ...values) {
    const expression = `(${code})(...${JSON.stringify(values)})`;
    const { result, exceptionDetails } =
      await this.send("Runtime.evaluate", { expression, awaitPromise: true, returnByValue: true });
    if (exceptionDetails) throw new Error(result.description);
    return result.value;
  }

  async waitFor(selector) {
    while (!await this.run((it) => !!document.querySelector(it), selector)) await this.settle();
    await this.settle();
  }

  settle() {
    return this.run(() => new Promise((done) => {
      requestAnimationFrame(() => requestAnimationFrame(done));
    }));
  }

  resize(width, height) {
    const metrics = { width, height, deviceScaleFactor: 1, mobile: false };
    return this.send("Emulation.setDeviceMetricsOverride", metrics);
  }

  // Tiles don't pour here, since the browser asks for less motion.
  setMedia(features) {
    const all = Object.entries({ "prefers-reduced-motion": "reduce", ...features });
    return this.send("Emulation.setEmulatedMedia", {
      features: all.map(([name, value]) => ({ name, value })),
    });
  }

  // With no life, it opens the example.
  async open(life = null) {
    const { identifier } = await this.send("Page.addScriptToEvaluateOnNewDocument", {
      source: `localStorage.life = ${JSON.stringify(JSON.stringify({ life }))}`,
    });
    await this.send("Page.navigate", { url: this.address });
    await this.waitFor("#stage");
    await this.send("Page.removeScriptToEvaluateOnNewDocument", { identifier });
  }

  async click(selector, text = "") {
    await this.run((selector, text) => {
      [...document.querySelectorAll(selector)].find((it) => it.textContent.includes(text)).click();
    }, selector, text);
    await this.settle();
    await this.waitFor("#stage:not([aria-busy=true])");
  }

  async focus(selector) {
    await this.run((it) => document.querySelector(it).focus(), selector);
    await this.settle();
  }

  // Opens each heap's card in turn, or else today's, and says which one is showing.
  async *showEachCard() {
    const heaps = await this.run(() => [...document.querySelectorAll(".heap")].map((it) => it.id));
    for (const id of heaps) {
      await this.focus(`#${id}`);
      await this.waitFor(".heap-card");
      yield `the card of ${id}`;
    }

    if (heaps.length > 0) return;
    await this.focus(".picker");
    await this.press("ArrowLeft");
    await this.waitFor(".week-card");
    yield "today's card";
  }

  // Saves a picture, and opens it in place of the page.
  async openPicture() {
    const svg = await this.run(() => new Promise((resolve) => {
      URL.createObjectURL = (file) => (resolve(file.text()), "");
      HTMLAnchorElement.prototype.click = () => {};
      document.querySelector(".files button").click();
    }));
    await this.send("Page.navigate", { url: `data:image/svg+xml,${encodeURIComponent(svg)}` });
    await this.waitFor("svg:root");
  }

  async press(key) {
    await this.send("Input.dispatchKeyEvent", { type: "keyDown", key });
    await this.send("Input.dispatchKeyEvent", { type: "keyUp", key });
    await this.settle();
  }
}

// It's 1 March 2027 in the tab, as it is in the page tests.
export async function withTab(steps) {
  const server = serve(process.env.SITE);
  const profile = await mkdtemp(join(tmpdir(), "life-in-weeks-"));
  const flags =
    ["--headless", "--no-sandbox", "--remote-debugging-pipe", `--user-data-dir=${profile}`];
  const browser = spawn(process.env.CHROME_PATH ?? process.env.CHROME ?? "chromium", flags, {
    stdio: ["ignore", "ignore", "ignore", "pipe", "pipe"],
    timeout: 180_000,
  });
  const [send, exited] = [connect(browser), once(browser, "exit")];
  try {
    const { targetId } = await send("Target.createTarget", { url: "about:blank" });
    const { sessionId } = await send("Target.attachToTarget", { targetId, flatten: true });
    const address = `http://127.0.0.1:${server.address().port}/`;
    const tab = new Tab((method, params) => send(method, params, sessionId), address);
    await tab.send("Page.enable");
    await tab.send("Page.addScriptToEvaluateOnNewDocument", {
      source: `Date.now = () => Date.parse("2027-03-01T12:00") + Math.round(performance.now())`,
    });
    await tab.resize(1280, 800);
    await tab.setMedia({});
    await steps(tab);
  } finally {
    send("Browser.close");
    await exited;
    server.close();
    await rm(profile, { recursive: true, maxRetries: 5 });
  }
}

// Someone born on 14 June 1967. Each span is a theme, a name, a first year and perhaps a last.
export function bornIn1967(spans) {
  return {
    birth: "1967-06-14",
    spans: spans.map(([theme, name, from, until], id) => ({
      id: `${id}`,
      theme,
      name,
      start: `${from}-01-01`,
      ...until && { end: `${until}-12-31`, end_precision: "year" },
    })),
  };
}

// Prints any faults, and has the script fail once it has tried the rest.
export function report(place, faults) {
  for (const fault of new Set(faults)) console.error(`${place}: ${fault}`);
  if (faults.length > 0) process.exitCode = 1;
}
