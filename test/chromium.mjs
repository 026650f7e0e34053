// A tab in Chromium, driven by its DevTools protocol, for reading the colors that a page is drawn in.
import assert from "node:assert/strict";
import { spawn } from "node:child_process";
import { once } from "node:events";
import { existsSync, mkdtempSync, rmSync } from "node:fs";
import { tmpdir } from "node:os";
import { delimiter, join } from "node:path";

function findChromium() {
  const names = ["chromium", "chromium-browser", "google-chrome", "chrome-headless-shell"];
  const onPath = process.env.PATH.split(delimiter).flatMap(folder => names.map(name => join(folder, name)));
  const found = process.env.CHROME_PATH || process.env.CHROME || onPath.find(path => existsSync(path));
  assert(found, "Put Chromium on PATH, or set CHROME_PATH.");
  return found;
}

// Gives a function that sends a command, and returns its result. Messages end with a zero byte.
function connect(browser) {
  const waiting = new Map();
  let lastId = 0, unread = "";
  browser.stdio[4].setEncoding("utf8").on("data", text => {
    const messages = (unread + text).split("\0");
    unread = messages.pop();
    for (const message of messages.map(it => JSON.parse(it))) waiting.get(message.id)?.(message);
  });
  browser.on("exit", () => waiting.forEach(answer => answer({ error: { message: "Chromium stopped." } })));

  return async (method, params, sessionId) => {
    const id = ++lastId;
    browser.stdio[3].write(JSON.stringify({ id, method, params, sessionId }) + "\0");
    const { result, error } = await new Promise(answer => waiting.set(id, answer));
    assert(!error, `${method}: ${error?.message}`);
    return result;
  };
}

// These two run in the page. The first waits for an element, and for its styles and any fading in.
async function untilDrawn(selector) {
  const isReady = () => document.readyState === "complete" && document.querySelector(selector)
    && document.getAnimations().every(it => it.playState !== "running");
  for (const deadline = Date.now() + 30_000; !isReady(); await new Promise(done => setTimeout(done, 50))) {
    if (Date.now() > deadline) throw new Error(`Nothing is ${selector}. The page says: ${document.body.innerText}`);
  }
}

// Rows of the [red, green, blue] of each pixel, from `inset` pixels inside an element's edges.
async function rowsIn(png, selector, inset) {
  const picture = await createImageBitmap(new Blob([Uint8Array.from(atob(png), it => it.charCodeAt(0))]));
  const context = new OffscreenCanvas(picture.width, picture.height).getContext("2d");
  context.drawImage(picture, 0, 0);
  const { x, y, width, height } = document.querySelector(selector).getBoundingClientRect();
  const [left, top, right, bottom] = [x + inset, y + inset, x + width - inset, y + height - inset].map(Math.round);
  return Array.from({ length: bottom - top }, (_, row) => {
    const { data } = context.getImageData(left, top + row, right - left, 1);
    return Array.from({ length: right - left }, (_, i) => [...data.slice(i * 4, i * 4 + 3)]);
  });
}

export async function withTab(work) {
  const profile = mkdtempSync(join(tmpdir(), "chromium-"));

  // It only opens this app. Its sandbox can't start in a container, and LCD text has green fringes.
  const flags = ["--headless", "--no-sandbox", "--disable-lcd-text", "--disable-background-networking"];
  const browser = spawn(findChromium(), [...flags, "--remote-debugging-pipe", `--user-data-dir=${profile}`], {
    stdio: ["ignore", "ignore", "pipe", "pipe", "pipe"],
    timeout: 240_000,
  });

  // Its helpers write to the profile after it has exited. They share its stderr, which closes last.
  browser.stderr.resume();
  const [closed, command] = [once(browser, "close"), connect(browser)];
  try {
    const { targetId } = await command("Target.createTarget", { url: "about:blank" });
    const { sessionId } = await command("Target.attachToTarget", { targetId, flatten: true });
    const send = (method, params) => command(method, params, sessionId);
    const run = async (code, ...args) => {
      const expression = `(${code})(...${JSON.stringify(args)})`;
      const reply = await send("Runtime.evaluate", { expression, awaitPromise: true, returnByValue: true });
      assert(!reply.exceptionDetails, reply.exceptionDetails?.exception?.description);
      return reply.result.value;
    };

    // The window is tall enough that nothing has to be scrolled to.
    const resize = width => send("Emulation.setDeviceMetricsOverride", { width, height: 2_400, deviceScaleFactor: 1, mobile: false });
    const rows = async (selector, inset = 0) => {
      await run(untilDrawn, selector);
      return run(rowsIn, (await send("Page.captureScreenshot", {})).data, selector, inset);
    };

    await resize(1_200);
    await work({
      resize,
      rows,
      pixels: async selector => (await rows(selector, 2)).flat(),
      async visit(url, cookies, scheme) {
        for (const [, name, value] of cookies.matchAll(/([^=; ]+)=([^;]*)/g)) {
          await send("Network.setCookie", { url, name, value });
        }
        await send("Emulation.setEmulatedMedia", { features: [{ name: "prefers-color-scheme", value: scheme }] });
        await send("Page.navigate", { url });
      },
    });
  } finally {
    browser.kill();
    await closed;
    rmSync(profile, { recursive: true });
  }
}
