// Opens the built site in Chromium, for what a page test can't see, such as a color.
import { spawn } from "node:child_process";
import { once } from "node:events";
import { mkdtemp, readFile, rm } from "node:fs/promises";
import { createServer } from "node:http";
import { tmpdir } from "node:os";
import { extname, join } from "node:path";

const timeLimit = 180_000;
const types = { ".html": "text/html", ".js": "text/javascript", ".css": "text/css" };

// Calls `check` with a tab, and then stops Chromium and the server. A desktop's scrollbars may take
// up room, and a phone's don't.
export async function withTab(check, { hasScrollbars = false, isTouch = false } = {}) {
  const server = createServer(serve).listen(0, "127.0.0.1");
  await once(server, "listening");
  const profile = await mkdtemp(join(tmpdir(), "finder-"));
  const flags = [
    "--headless",
    "--remote-debugging-pipe",
    "--disable-background-networking",
    "--force-color-profile=srgb",
    `--user-data-dir=${profile}`,
  ];

  if (!hasScrollbars) flags.push("--hide-scrollbars");

  // Chromium has no sandbox for root, which is who a build machine often runs as.
  if (process.getuid() === 0) flags.push("--no-sandbox");
  const chromium = spawn(process.env.CHROME ?? process.env.CHROME_PATH ?? "chromium", flags, {
    stdio: ["ignore", "ignore", "ignore", "pipe", "pipe"],
    timeout: timeLimit,
  });
  const closed = once(chromium, "close");
  const send = connect(chromium);
  try {
    await check(await openTab(send, `http://127.0.0.1:${server.address().port}`, isTouch));
  } finally {
    chromium.kill();
    await closed;
    server.close();
    await rm(profile, { recursive: true, maxRetries: 10 });
  }
}

async function serve(request, response) {
  const { pathname } = new URL(request.url, "http://127.0.0.1");
  const file = join(process.env.SITE, pathname === "/" ? "index.html" : pathname);
  const body = await readFile(file).catch(() => null);
  response.writeHead(body ? 200 : 404, { "content-type": types[extname(file)] ?? "text/plain" });
  response.end(body);
}

// The DevTools protocol sends JSON over a pipe, with a zero byte after each message.
function connect(chromium) {
  const waiting = new Map();
  let unread = "";
  chromium.stdio[4].setEncoding("utf8").on("data", (chunk) => {
    const messages = (unread + chunk).split("\0");
    unread = messages.pop();
    for (const { id, result, error } of messages.map((message) => JSON.parse(message))) {
      if (error) waiting.get(id).reject(new Error(error.message));
      else waiting.get(id)?.resolve(result);
    }
  });
  chromium.on("exit", () => waiting.forEach(({ reject }) => reject(new Error("Chromium stopped"))));

  return (method, params, sessionId) => {
    const id = waiting.size + 1;
    waiting.set(id, Promise.withResolvers());
    chromium.stdio[3].write(JSON.stringify({ id, method, params, sessionId }) + "\0");
    return waiting.get(id).promise;
  };
}

async function openTab(sendToBrowser, origin, isTouch) {
  const { targetId } = await sendToBrowser("Target.createTarget", { url: "about:blank" });
  const { sessionId } = await sendToBrowser("Target.attachToTarget", { targetId, flatten: true });
  const send = (method, params) => sendToBrowser(method, params, sessionId);

  // Runs a function in the page, so it can use only its arguments.
  async function run(code, ...args) {
    const { result, exceptionDetails } = await send("Runtime.evaluate", {
      expression: `(${code})(...${JSON.stringify(args)})`,
      awaitPromise: true,
      userGesture: true, // Or the page may not open a tab.
      returnByValue: true,
    });
    if (exceptionDetails) throw new Error(exceptionDetails.exception.description);
    return result.value;
  }

  async function visit(address, width, height, scheme = "light") {
    const device = { width, height, deviceScaleFactor: 1, mobile: isTouch };
    await send("Emulation.setTouchEmulationEnabled", { enabled: isTouch });
    await send("Emulation.setDeviceMetricsOverride", device);
    await send("Emulation.setEmulatedMedia", {
      features: [{ name: "prefers-color-scheme", value: scheme }],
    });
    await run(() => (window.isLastPage = true));
    await send("Page.navigate", { url: origin + address });
    while (!(await run(() => !window.isLastPage && document.querySelector("tbody tr") !== null))) {
      await new Promise((resolve) => setTimeout(resolve, 20));
    }

    // The page scrolls to the open answer once it has been drawn.
    for (const _ of [1, 2]) await run(() => new Promise(requestAnimationFrame));
  }

  const screenshot = async () => (await send("Page.captureScreenshot")).data;
  return { run, visit, screenshot };
}
