// Opens the built page in a Chromium that runs in real time. The scripts beside this use it for what
// a test's tab can't show, since that finishes each frame and each read before its next step.
import assert from "node:assert/strict";
import { spawn, spawnSync } from "node:child_process";
import { once } from "node:events";
import { existsSync, mkdtempSync, readFileSync, rmSync, writeFileSync } from "node:fs";
import { createServer } from "node:http";
import { tmpdir } from "node:os";
import { extname, join } from "node:path";
import { setTimeout as sleep } from "node:timers/promises";
import { isDeepStrictEqual } from "node:util";

// This is long, since a busy machine's software GPU is slow. Only a failure waits it out.
const patience = 240_000;

const flags = [
  "--headless",
  "--remote-debugging-pipe",
  "--enable-unsafe-webgpu",
  "--enable-features=Vulkan",
  "--use-webgpu-adapter=swiftshader",
  "--use-vulkan=swiftshader",
  "--use-angle=swiftshader",
  "--disable-gpu-watchdog",
  // Without these, Chromium soon stops giving back a GPU that keeps crashing.
  "--disable-gpu-process-crash-limit",
  "--disable-domain-blocking-for-3d-apis",
  // Root can't have Chromium's sandbox.
  ...(process.getuid() === 0 || process.env.STET_NO_BROWSER_SANDBOX ? ["--no-sandbox"] : []),
];

// This runs in the page, before the page's own code.
function prepare() {
  // Nothing here looks at the picture, and a software GPU is far quicker without it.
  GPURenderPassEncoder.prototype.draw = GPURenderPassEncoder.prototype.drawIndexed = () => {};

  // While `heldFrames` is a list, the page's frames wait in it.
  const request = requestAnimationFrame;
  window.heldFrames = null;
  window.requestAnimationFrame = draw =>
    request(now => (heldFrames ? heldFrames.push(draw) : draw(now)));

  // While `heldReads` is a list, each read from the GPU waits in it.
  const { mapAsync } = GPUBuffer.prototype;
  window.heldReads = null;
  GPUBuffer.prototype.mapAsync = async function (...args) {
    if (heldReads) await new Promise(go => heldReads.push(go));
    return mapAsync.apply(this, args);
  };

  const { requestDevice } = GPUAdapter.prototype;
  window.gpus = { given: 0, lost: 0 };
  GPUAdapter.prototype.requestDevice = async function (...args) {
    const device = await requestDevice.apply(this, args);
    gpus.given += 1;
    device.lost.then(() => { gpus.lost += 1; });
    return device;
  };
}

// Calls `play` with the page, and then closes the browser.
export async function withPage(size, play) {
  const chromium = [process.env.CHROME_PATH, "chromium", "chromium-browser", "google-chrome"]
    .find(name => name && spawnSync(name, ["--version"]).status === 0);
  if (!chromium) return writeFileSync(process.env.SKIP_FILE, "There's no Chromium.");

  const server = createServer(serve).listen(0, "127.0.0.1");
  await once(server, "listening");
  const profile = mkdtempSync(join(tmpdir(), "embers-"));
  const browser = spawn(chromium, [...flags, `--user-data-dir=${profile}`], {
    stdio: ["ignore", "ignore", "ignore", "pipe", "pipe"],
  });
  const closed = once(browser, "close");
  try {
    const page = new Page(connect(browser));
    await page.open(`http://127.0.0.1:${server.address().port}/`, size);
    await play(page);
  } finally {
    browser.kill();
    await closed;
    server.close();
    rmSync(profile, { recursive: true, force: true, maxRetries: 10 });
  }
}

function serve(request, response) {
  const file = join(process.env.SITE, request.url === "/" ? "index.html" : request.url);
  const type = { ".html": "text/html", ".css": "text/css", ".js": "text/javascript" }[extname(file)];
  if (!type || !existsSync(file)) return response.writeHead(404).end();
  response.writeHead(200, { "content-type": type }).end(readFileSync(file));
}

// Returns a function that sends a DevTools command. Each message on the pipe ends in a zero byte.
function connect(browser) {
  const waiting = [];
  let unread = "";
  browser.stdio[4].setEncoding("utf8").on("data", text => {
    const messages = (unread + text).split("\0");
    unread = messages.pop();
    for (const message of messages.map(it => JSON.parse(it))) waiting[message.id]?.(message);
  });

  return async (method, params, sessionId) => {
    const { error, result } = await new Promise(answer => {
      const id = waiting.push(answer) - 1;
      browser.stdio[3].write(JSON.stringify({ id, method, params, sessionId }) + "\0");
    });

    assert.ifError(error);
    return result;
  };
}

class Page {
  constructor(tellBrowser) { this.tellBrowser = tellBrowser; }

  tell(method, params) { return this.tellBrowser(method, params, this.session); }

  async open(url, size) {
    const { targetId } = await this.tellBrowser("Target.createTarget", { url: "about:blank" });
    const attached = await this.tellBrowser("Target.attachToTarget", { targetId, flatten: true });
    this.session = attached.sessionId;
    await this.resize(...size);
    await this.tell("Page.enable");
    await this.tell("Page.addScriptToEvaluateOnNewDocument", { source: `(${prepare})()` });
    await this.tell("Page.navigate", { url });
    await this.waitForTally();
  }

  // Calls a function in the page, and returns its result.
  async run(work, ...args) {
    const expression = `(${work})(...${JSON.stringify(args)})`;
    const { result, exceptionDetails } =
      await this.tell("Runtime.evaluate", { expression, awaitPromise: true, returnByValue: true });
    assert.ifError(exceptionDetails?.exception.description);
    return result.value;
  }

  // Waits until `ask` gives this answer.
  async expect(ask, wanted) {
    const deadline = Date.now() + patience;
    while (Date.now() < deadline) {
      if (isDeepStrictEqual(await ask(), wanted)) return;
      await sleep(20);
    }

    assert.deepEqual(await ask(), wanted, `${ask} never gave ${JSON.stringify(wanted)}`);
  }

  texts(selector) {
    return this.run(it => [...document.querySelectorAll(it)].map(one => one.textContent), selector);
  }

  // A sheet has none until it has had a frame, and the GPU has answered.
  waitForTally() { return this.expect(async () => (await this.texts(".tally")).length, 1); }

  waitForSheet(title) { return this.expect(() => this.texts(".caption b"), [title]); }

  async choose(title) {
    const item = `[role=menuitem][aria-label="${title}"]`;
    await this.run(() => document.querySelector("[aria-label='Fresh sheet']").click());
    await this.expect(async () => (await this.texts(item)).length, 1);
    await this.run(it => document.querySelector(it).click(), item);
    await this.waitForFade();
    await this.waitForSheet(title);
  }

  waitForFade() { return this.expect(() => this.texts("canvas.changing"), []); }

  focus(selector) { return this.run(it => document.querySelector(it).focus(), selector); }

  async press(key) {
    for (const type of ["keyDown", "keyUp"]) await this.tell("Input.dispatchKeyEvent", { type, key });
  }

  // The point of the window that's this many cells from the middle of a trial's sheet. That's 160
  // cells on a side, and is shown with 11 around it.
  async placeOf(across, down) {
    const room = await this.run(() => document.querySelector("#room").getBoundingClientRect().toJSON());
    const scale = Math.min(room.width, room.height) / 182;
    return { x: room.x + room.width / 2 + across * scale, y: room.y + room.height / 2 + down * scale };
  }

  mouse(type, place) {
    const buttons = type === "mouseReleased" ? 0 : 1;
    return this.tell("Input.dispatchMouseEvent", { type, ...place, button: "left", buttons });
  }

  async dab(across, down) {
    const place = await this.placeOf(across, down);
    for (const type of ["mousePressed", "mouseReleased"]) await this.mouse(type, place);
  }

  canTakeBack() { return this.run(() => !document.querySelector(".take-back").disabled); }

  resize(width, height) {
    const metrics = { width, height, deviceScaleFactor: 1, mobile: false };
    return this.tell("Emulation.setDeviceMetricsOverride", metrics);
  }

  // All of these steps come between one frame and the next.
  async betweenFrames(steps) {
    await this.run(() => { heldFrames = []; });
    await this.expect(() => this.run(() => heldFrames.length > 0), true);
    await steps();
    await this.run(() => {
      heldFrames.forEach(draw => requestAnimationFrame(draw));
      heldFrames = null;
    });
  }

  // Crashes the GPU's process while it has yet to answer any read that these steps led to, and waits
  // for the sheet to start again.
  async crashGpuAfter(steps) {
    const given = await this.run(() => gpus.given);
    await this.run(() => { heldReads = []; });
    await steps();
    await this.tellBrowser("Browser.crashGpuProcess");
    await this.expect(() => this.run(() => gpus.lost), given);
    await this.run(() => heldReads.splice(0).forEach(go => go()));

    // The old tally goes when the sheet starts again, and the new one can't come till it's let go.
    await this.expect(() => this.run(() => gpus.given), given + 1);
    await this.expect(() => this.texts(".tally"), []);
    await this.run(() => {
      heldReads.forEach(go => go());
      heldReads = null;
    });
  }

  // There's a tick for every 60th of a second, but at most four in a frame.
  waitForTicks(count) {
    return this.run(async ticks => {
      let last = await new Promise(requestAnimationFrame);
      while (ticks > 0) {
        const now = await new Promise(requestAnimationFrame);
        ticks -= Math.min((now - last) * 0.06, 4);
        last = now;
      }
    }, count);
  }
}
