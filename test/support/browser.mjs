// Opens the built site in Chromium, for what Stet's own page tests can't emulate.
import { spawn, spawnSync } from "node:child_process";
import { once } from "node:events";
import { mkdtempSync, readFileSync, rmSync } from "node:fs";
import { createServer } from "node:http";
import { tmpdir } from "node:os";
import { extname, join } from "node:path";

const types = { ".html": "text/html", ".js": "text/javascript", ".css": "text/css" };

async function serve(folder) {
  const server = createServer((request, response) => {
    const path = new URL(request.url, "http://localhost").pathname.replace(/\/$/, "/index.html");
    try {
      const body = readFileSync(join(folder, path));
      response.setHeader("content-type", types[extname(path)] ?? "application/octet-stream");
      response.end(body);
    } catch {
      response.writeHead(404).end();
    }
  });
  await once(server.listen(0, "127.0.0.1"), "listening");
  return server;
}

function launch(profile) {
  const names = [process.env.CHROME_PATH, "chromium", "chromium-browser", "google-chrome"];
  const program = names.find((name) => name && !spawnSync(name, ["--version"]).error);
  if (!program) throw new Error("Chromium wasn't found");
  const flags = ["--headless", "--remote-debugging-pipe", "--hide-scrollbars", "--mute-audio"];

  // Chromium's sandbox won't start for root.
  if (process.getuid?.() === 0) flags.push("--no-sandbox");
  return spawn(program, [...flags, `--user-data-dir=${profile}`], {
    stdio: ["ignore", "ignore", "ignore", "pipe", "pipe"],
    timeout: 300_000,
  });
}

// Returns a function that sends a command of the DevTools protocol, and waits for its answer.
function connect(chromium) {
  const waiting = new Map();
  let lastId = 0, unread = "";
  chromium.stdio[4].setEncoding("utf8").on("data", (chunk) => {
    const messages = (unread + chunk).split("\0");
    unread = messages.pop();
    for (const answer of messages.map((text) => JSON.parse(text))) waiting.get(answer.id)?.(answer);
  });
  chromium.on("exit", () => waiting.forEach((settle) => settle({ error: "Chromium ended" })));
  return async (method, params, sessionId) => {
    const id = ++lastId;
    chromium.stdio[3].write(JSON.stringify({ id, method, params, sessionId }) + "\0");
    const { result, error } = await new Promise((settle) => waiting.set(id, settle));
    if (error) throw new Error(`${method}: ${JSON.stringify(error)}`);
    return result;
  };
}

class Page {
  constructor(send, address) { Object.assign(this, { send, address }); }

  // Calls a function in the page.
  async run(code, ...values) {
    const { result, exceptionDetails } = await this.send("Runtime.evaluate", {
      expression: `(${code})(...${JSON.stringify(values)})`,
      awaitPromise: true,
      returnByValue: true,
    });
    if (exceptionDetails) throw new Error(exceptionDetails.exception.description);
    return result.value;
  }

  settle() {
    return this.run(async () => {
      for (let frame = 0; frame < 3; frame++) await new Promise(requestAnimationFrame);
      await Promise.allSettled(document.getAnimations().map((animation) => animation.finished));
    });
  }

  // Opens the game with nothing saved.
  async open(width, height) {
    const size = { width, height, deviceScaleFactor: 1, mobile: false };
    await this.send("Emulation.setDeviceMetricsOverride", size);
    await this.send("Page.navigate", { url: "about:blank" });
    await this.send("Storage.clearDataForOrigin", { origin: this.address, storageTypes: "all" });
    await this.send("Page.navigate", { url: this.address });
    while (!(await this.run(() => document.querySelector(".rack") !== null)));
    await this.settle();
  }

  // Reduced motion keeps the picture still.
  async setColors(scheme, isForced) {
    const features = Object.entries({
      "forced-colors": isForced ? "active" : "none",
      "prefers-color-scheme": scheme,
      "prefers-reduced-motion": "reduce",
    }).map(([name, value]) => ({ name, value }));
    await this.send("Emulation.setEmulatedMedia", { features });
    await this.settle();
  }

  async press(...keys) {
    for (const key of keys) {
      const windowsVirtualKeyCode = { Tab: 9, Enter: 13, Escape: 27 }[key];
      for (const type of ["keyDown", "keyUp"]) {
        await this.send("Input.dispatchKeyEvent", { type, key, windowsVirtualKeyCode });
      }
    }

    await this.settle();
  }

  async play(words) {
    for (const word of words.split(" ")) await this.press(...word, "Enter");
  }

  // Clicks the first button whose label or text starts like this.
  async click(start) {
    await this.run((start) => [...document.querySelectorAll("button")]
      .find((button) => (button.ariaLabel ?? button.textContent).startsWith(start)).click(), start);
    await this.settle();
  }

  // A PNG of the window, in base 64.
  async picture() { return (await this.send("Page.captureScreenshot")).data; }
}

export async function withPage(use) {
  const server = await serve(process.env.SITE);
  const profile = mkdtempSync(join(tmpdir(), "shorelines-"));
  const chromium = launch(profile), ended = once(chromium, "close"), send = connect(chromium);
  try {
    const { targetId } = await send("Target.createTarget", { url: "about:blank" });
    const { sessionId } = await send("Target.attachToTarget", { targetId, flatten: true });
    const address = `http://127.0.0.1:${server.address().port}`;
    await use(new Page((method, params) => send(method, params, sessionId), address));
  } finally {
    // If it were killed, its helpers would go on writing to the profile.
    await send("Browser.close").catch(() => {});
    await ended;
    server.close();
    rmSync(profile, { recursive: true, force: true, maxRetries: 10 });
  }
}
