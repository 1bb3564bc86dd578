// The built page in Chromium, on a tablet. Stet's page tests have a mouse and fingers, but no stylus.
import { spawn } from "node:child_process";
import { once } from "node:events";
import { mkdtempSync, readFileSync, rmSync } from "node:fs";
import { createServer } from "node:http";
import { tmpdir } from "node:os";
import { extname, join } from "node:path";
import { setTimeout as sleep } from "node:timers/promises";

const types = { ".html": "text/html", ".js": "text/javascript", ".css": "text/css", ".wasm": "application/wasm" };

async function serve(site) {
  const server = createServer((request, response) => {
    const path = request.url === "/" ? "/index.html" : request.url;
    try {
      response.setHeader("content-type", types[extname(path)] ?? "text/plain");
      response.end(readFileSync(join(site, path)));
    } catch {
      response.writeHead(404).end();
    }
  });
  await once(server.listen(0, "127.0.0.1"), "listening");
  return server;
}

// Returns a function that sends one command of the DevTools protocol, and gives its answer.
function connect(chromium) {
  const waiting = [];
  let unread = "";
  chromium.stdio[4].setEncoding("utf8").on("data", text => {
    const messages = (unread + text).split("\0");
    unread = messages.pop();
    for (const { id, result, error } of messages.map(message => JSON.parse(message))) {
      if (error) waiting[id].reject(new Error(error.message));
      else waiting[id]?.resolve(result);
    }
  });
  return (method, params, sessionId) => new Promise((resolve, reject) => {
    const id = waiting.push({ resolve, reject }) - 1;
    chromium.stdio[3].write(JSON.stringify({ id, method, params, sessionId }) + "\0");
  });
}

export async function openTablet() {
  const server = await serve(process.env.SITE);
  const profile = mkdtempSync(join(tmpdir(), "tablet-"));
  const flags = ["--headless", "--remote-debugging-pipe", `--user-data-dir=${profile}`];

  // Chromium's own sandbox won't start for root.
  if (process.getuid() === 0) flags.push("--no-sandbox");
  const program = process.env.CHROME ?? process.env.CHROME_PATH ?? "chromium";
  const chromium = spawn(program, flags, { stdio: ["ignore", "ignore", "ignore", "pipe", "pipe"] });
  const sendToBrowser = connect(chromium);
  const { targetId } = await sendToBrowser("Target.createTarget", { url: "about:blank" });
  const { sessionId } = await sendToBrowser("Target.attachToTarget", { targetId, flatten: true });
  const send = (method, params) => sendToBrowser(method, params, sessionId);

  // Runs a function in the page, once that has drawn the last event's changes.
  async function ask(question, ...args) {
    const { result, exceptionDetails } = await send("Runtime.evaluate", {
      expression: `new Promise(drawn => requestAnimationFrame(() => setTimeout(drawn)))
        .then(() => (${question})(...${JSON.stringify(args)}))`,
      awaitPromise: true,
      returnByValue: true,
    });
    if (exceptionDetails) throw new Error(exceptionDetails.exception.description);
    return result.value;
  }

  async function until(question) {
    const deadline = Date.now() + 30_000;
    while (!await ask(question).catch(() => false)) {
      if (Date.now() > deadline) throw new Error(`gave up waiting for ${question}`);
    }
  }

  const onScreen = points => ask(points => points.map(([x, y]) => {
    const spot = new DOMPoint(x, y).matrixTransform(document.querySelector("#paper").getScreenCTM());
    return { x: spot.x, y: spot.y };
  }), points);

  const middleOfControl = label => ask(label => {
    const control = [...document.querySelectorAll("button, label")]
      .find(one => (one.ariaLabel ?? one.textContent.trim()) === label);
    control.scrollIntoView({ block: "nearest" });
    const box = control.getBoundingClientRect();
    return { x: box.x + box.width / 2, y: box.y + box.height / 2 };
  }, label);

  // Points are in the sheet's units.
  function pointer(signal) {
    let at;
    const step = (phase, spot) => signal(phase, at = spot);
    return {
      async putDown(...points) {
        for (const [i, spot] of (await onScreen(points)).entries()) await step(i === 0 ? "down" : "move", spot);
      },
      async slide(...points) {
        for (const spot of await onScreen(points)) await step("move", spot);
      },
      lift: () => step("up", at),
      async drag(...points) {
        await this.putDown(...points);
        await this.lift();
      },
      async press(label) {
        await step("down", await middleOfControl(label));
        await this.lift();
      },
    };
  }

  const withButton = (pointerType, button) => pointer((phase, spot) => send("Input.dispatchMouseEvent", {
    type: { down: "mousePressed", move: "mouseMoved", up: "mouseReleased" }[phase],
    ...spot, pointerType, button, clickCount: 1,
  }));

  const touches = new Map(), sliding = new Set();
  const finger = id => pointer(async (phase, spot) => {
    // Chromium takes a finger that lifts on the move for a fling, and spends the next tap stopping it.
    if (phase === "up" && sliding.delete(id)) await sleep(120);
    if (phase === "move") sliding.add(id);
    if (phase === "up") touches.delete(id);
    else touches.set(id, { id, ...spot });
    return send("Input.dispatchTouchEvent", {
      type: { down: "touchStart", move: "touchMove", up: "touchEnd" }[phase],
      touchPoints: phase === "up" ? [{ id, ...spot }] : [...touches.values()],
    });
  });

  async function reload() {
    await ask(() => document.body.replaceChildren());
    await send("Page.navigate", { url: `http://127.0.0.1:${server.address().port}/` });
    await until(() => document.querySelector("#paper") !== null);
  }

  return {
    ask,
    until,
    reload,
    stylus: withButton("pen", "left"),
    barrelButton: withButton("pen", "right"),
    mouse: withButton("mouse", "left"),
    finger: finger(1),
    thumb: finger(2),

    // Loads the page with no ink.
    async startAfresh(width = 1280, height = 800) {
      await send("Emulation.setDeviceMetricsOverride", { width, height, deviceScaleFactor: 1, mobile: false });
      await ask(() => location.host && localStorage.clear());
      await reload();
    },

    async close() {
      sendToBrowser("Browser.close");
      await once(chromium, "exit");
      server.close();
      rmSync(profile, { recursive: true, maxRetries: 10 });
    },
  };
}
