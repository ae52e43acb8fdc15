// Opens the built site in Chromium, for checks of what's painted. A page test can ask where an
// element is, but not which pixels it draws.
import { spawn } from "node:child_process";
import { once } from "node:events";
import { mkdtemp, readFile, rm } from "node:fs/promises";
import { createServer } from "node:http";
import { tmpdir } from "node:os";
import { extname, join } from "node:path";

const timeLimitMs = 180_000;
const mediaTypes = { ".html": "text/html", ".js": "text/javascript", ".css": "text/css", ".svg": "image/svg+xml" };

const flags = [
  "--headless",
  "--remote-debugging-pipe",
  "--disable-background-networking",
  // Otherwise an edge can be shaded differently in two pictures of the same thing.
  "--disable-partial-raster",
  // Chromium's sandbox can't start as root.
  ...(process.getuid() === 0 ? ["--no-sandbox"] : []),
];

export async function withPage(use) {
  const server = await serve(process.env.SITE);
  const profile = await mkdtemp(join(tmpdir(), "piano-keys-"));

  const browser = spawn(
    process.env.CHROME_PATH ?? process.env.CHROME ?? "chromium",
    [...flags, `--user-data-dir=${profile}`],
    { stdio: ["ignore", "ignore", "ignore", "pipe", "pipe"], timeout: timeLimitMs },
  );
  const exit = once(browser, "exit");

  try {
    await use(await newPage(connect(browser, exit), `http://127.0.0.1:${server.address().port}/`));
  } finally {
    server.close();
    browser.kill();
    await exit;
    await rm(profile, { recursive: true, maxRetries: 10 });
  }
}

async function serve(folder) {
  const server = createServer(async (request, response) => {
    const file = join(folder, request.url === "/" ? "index.html" : join("/", request.url));
    const body = await readFile(file).catch(() => null);
    response.writeHead(body ? 200 : 404, { "content-type": mediaTypes[extname(file)] ?? "text/plain" }).end(body);
  });
  await once(server.listen(0, "127.0.0.1"), "listening");
  return server;
}

// Returns a function that makes one call of the DevTools protocol.
function connect(browser, exit) {
  const waiting = new Map();
  let unread = "";
  browser.stdio[4].setEncoding("utf8").on("data", (chunk) => {
    const messages = (unread + chunk).split("\0");
    unread = messages.pop();
    for (const message of messages.map((text) => JSON.parse(text))) waiting.get(message.id)?.(message);
  });

  return async (method, params, sessionId) => {
    const id = waiting.size + 1;
    const reply = new Promise((resolve) => waiting.set(id, resolve));
    browser.stdio[3].write(`${JSON.stringify({ id, method, params, sessionId })}\0`);
    const { result, error } = await Promise.race([reply, exit.then(() => ({ error: { message: "Chromium has stopped" } }))]);
    if (error) throw new Error(`${method}: ${error.message}`);
    return result;
  };
}

async function newPage(call, url) {
  const { targetId } = await call("Target.createTarget", { url: "about:blank" });
  const { sessionId } = await call("Target.attachToTarget", { targetId, flatten: true });
  const send = (method, params) => call(method, params, sessionId);

  return {
    async open(width, theme = "light") {
      await send("Emulation.setDeviceMetricsOverride", { width, height: 800, deviceScaleFactor: 1, mobile: false });
      await send("Emulation.setFocusEmulationEnabled", { enabled: true });
      await send("Emulation.setEmulatedMedia", { features: [{ name: "prefers-color-scheme", value: theme }] });
      await send("Page.navigate", { url });
      await this.run(async () => {
        while (!document.querySelector("figure")) await new Promise(requestAnimationFrame);
      });
    },

    // A laptop's touch screen leaves the mouse as its main pointer. Use a page for only one of these.
    async openTouchScreen(width, isPhone) {
      await send("Emulation.setTouchEmulationEnabled", { enabled: isPhone, maxTouchPoints: 5 });
      await this.open(width);
      await send("Emulation.setDeviceMetricsOverride", { width, height: 800, deviceScaleFactor: 1, mobile: isPhone });
    },

    // Each finger has an id, an x and a y. A "touchEnd" names those that lift, or none for all.
    // The browser takes their speed from `seconds`, so it doesn't depend on this machine's.
    async touch(type, fingers, seconds) {
      await send("Input.dispatchTouchEvent", { type, touchPoints: fingers, timestamp: seconds });
    },

    async zoomOut() {
      await send("Emulation.setPageScaleFactor", { pageScaleFactor: 1 });
    },

    async usePrintStyles(theme) {
      await send("Emulation.setEmulatedMedia", { media: "print", features: [{ name: "prefers-color-scheme", value: theme }] });
    },

    // What the browser's own Print gives, with or without its "Background graphics".
    async pdf(printBackground) {
      return Buffer.from((await send("Page.printToPDF", { printBackground })).data, "base64");
    },

    // The function runs in the page, so it sees only its arguments.
    async run(action, ...args) {
      const expression = `(${action})(...${JSON.stringify(args)})`;
      const { result, exceptionDetails } = await send("Runtime.evaluate", { expression, awaitPromise: true, returnByValue: true });
      if (exceptionDetails) throw new Error(result.description);
      return result.value;
    },

    // The window as a PNG in base64, with any transitions finished.
    async picture() {
      await this.run(() => document.getAnimations().forEach((animation) => animation.finish()));
      return (await send("Page.captureScreenshot", { optimizeForSpeed: true })).data;
    },
  };
}
