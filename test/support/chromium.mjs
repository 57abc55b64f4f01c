// Serves the built site, and opens it in a Chromium that's driven through its debugging pipe.
import { spawn } from "node:child_process";
import { once } from "node:events";
import { mkdtemp, readFile, rm } from "node:fs/promises";
import { createServer } from "node:http";
import { tmpdir } from "node:os";
import { extname, join } from "node:path";

const types = { ".html": "text/html", ".js": "text/javascript", ".css": "text/css" };

async function serve() {
  const server = createServer(async (request, response) => {
    const path = join(process.env.SITE, request.url === "/" ? "index.html" : request.url);
    const body = await readFile(path).catch(() => null);
    response.writeHead(body ? 200 : 404, { "content-type": types[extname(path)] ?? "text/plain" });
    response.end(body);
  });

  await once(server.listen(0, "127.0.0.1").unref(), "listening");
  return `http://127.0.0.1:${server.address().port}/`;
}

// Returns a function that sends one command, and gives its result.
function connect(browser) {
  const waiting = [];
  let unread = "";
  browser.stdio[4].setEncoding("utf8").on("data", (text) => {
    const messages = (unread + text).split("\0");
    unread = messages.pop();
    for (const message of messages.map((each) => JSON.parse(each))) waiting[message.id]?.(message);
  });

  return (method, params, sessionId) =>
    new Promise((resolve, reject) => {
      const id = waiting.length;
      waiting.push(({ error, result }) => (error ? reject(Error(error.message)) : resolve(result)));
      browser.stdio[3].write(JSON.stringify({ id, method, params, sessionId }) + "\0");
    });
}

export async function openPage() {
  const profile = await mkdtemp(join(tmpdir(), "macro-trimmer-"));
  const browser = spawn(
    process.env.CHROME_PATH ?? process.env.CHROME ?? "chromium",
    ["--headless", "--no-sandbox", "--remote-debugging-pipe", `--user-data-dir=${profile}`],
    { stdio: ["ignore", "ignore", "ignore", "pipe", "pipe"], timeout: 300_000 },
  );

  const call = connect(browser);
  const { targetId } = await call("Target.createTarget", { url: "about:blank" });
  const { sessionId } = await call("Target.attachToTarget", { targetId, flatten: true });
  const send = (method, params) => call(method, params, sessionId);

  // Runs a function in the page, once that has drawn what has happened so far.
  async function run(code, ...args) {
    const invocation = `(${code})(...${JSON.stringify(args)})`;
    const reply = await send("Runtime.evaluate", {
      expression: `new Promise(requestAnimationFrame).then(() => ${invocation})`,
      awaitPromise: true,
      returnByValue: true,
    });

    if (reply.exceptionDetails) throw Error(reply.result.description);
    return reply.result.value;
  }

  const texts = (selector) =>
    run((it) => [...document.querySelectorAll(it)].map((element) => element.textContent), selector);

  const size = { width: 1280, height: 900, deviceScaleFactor: 1, mobile: false };
  await send("Emulation.setDeviceMetricsOverride", size);
  await send("Emulation.setFocusEmulationEnabled", { enabled: true });
  await send("Page.navigate", { url: await serve() });
  while ((await texts("#form").catch(() => [])).length === 0);

  return {
    send,
    run,
    texts,
    boxOf: (selector) =>
      run((it) => document.querySelector(it).getBoundingClientRect().toJSON(), selector),
    async press(key) {
      for (const type of ["keyDown", "keyUp"]) {
        await send("Input.dispatchKeyEvent", { type, key, code: key });
      }
    },
    async test(title, steps) {
      await steps().catch((error) => {
        console.log(`failed: ${title}\n${error.message}`);
        process.exitCode = 1;
      });
    },
    async close() {
      await Promise.all([once(browser, "exit"), call("Browser.close")]);
      await rm(profile, { recursive: true, force: true, maxRetries: 5 });
    },
  };
}
