// Serves the built site on the loopback address, and drives a headless Chromium over a pipe.
import { spawn, spawnSync } from "node:child_process";
import { EventEmitter, once } from "node:events";
import { mkdtemp, readFile, rm } from "node:fs/promises";
import { createServer } from "node:http";
import { tmpdir } from "node:os";
import { extname, join } from "node:path";

const timeLimit = 300_000;
const contentTypes = { ".html": "text/html", ".js": "text/javascript", ".css": "text/css" };

function findChromium() {
  const { CHROME, CHROME_PATH } = process.env;
  const names = [CHROME, CHROME_PATH, "chromium", "chromium-browser", "google-chrome"];
  const found = names.find(name => name && spawnSync(name, ["--version"]).status === 0);
  if (!found) throw new Error("Chromium isn't on PATH, or at CHROME_PATH");
  return found;
}

async function serve(site) {
  const server = createServer(async (request, response) => {
    const { pathname } = new URL(request.url, "http://127.0.0.1");
    const file = join(site, pathname === "/" ? "index.html" : pathname);
    const body = await readFile(file).catch(() => undefined);
    const type = contentTypes[extname(file)] ?? "application/octet-stream";
    response.writeHead(body ? 200 : 404, { "content-type": type }).end(body);
  });

  await once(server.listen(0, "127.0.0.1").unref(), "listening");
  return `http://127.0.0.1:${server.address().port}/`;
}

// `preamble` is a script to run in each page before its own.
export async function startChromium(site, preamble) {
  return launch(await serve(site), await mkdtemp(join(tmpdir(), "tea-shelf-")), preamble);
}

async function launch(url, profile, preamble) {
  const flags = ["--headless", "--remote-debugging-pipe", "--disable-background-networking"];
  flags.push("--window-size=1280,900", `--user-data-dir=${profile}`);

  // This is the setting that stet's own page tests follow.
  if (process.env.STET_NO_BROWSER_SANDBOX) flags.push("--no-sandbox");

  const stdio = ["ignore", "ignore", "pipe", "pipe", "pipe"];
  const browser = spawn(findChromium(), flags, { stdio, timeout: timeLimit });
  const exit = once(browser, "exit");
  let log = "";
  browser.stderr.on("data", text => (log += text));

  // Each message ends with a zero byte. A reply is known by its id, and an event by its method.
  const messages = new EventEmitter();
  let unread = "";
  browser.stdio[4].setEncoding("utf8").on("data", text => {
    const parts = (unread + text).split("\0");
    unread = parts.pop();
    for (const message of parts.map(part => JSON.parse(part))) {
      messages.emit(`${message.id ?? message.method}`, message);
    }
  });

  async function receive(name) {
    const [message] = await Promise.race([once(messages, name), exit.then(() => [])]);
    if (!message) throw new Error(`Chromium has quit:\n${log}`);
    if (message.error) throw new Error(message.error.message);
    return message.result;
  }

  let sent = 0;
  function send(method, params, sessionId) {
    browser.stdio[3].write(`${JSON.stringify({ id: ++sent, method, params, sessionId })}\0`);
    return receive(`${sent}`);
  }

  async function openTab() {
    const { targetId } = await send("Target.createTarget", { url: "about:blank" });
    const { sessionId } = await send("Target.attachToTarget", { targetId, flatten: true });
    await send("Page.enable", {}, sessionId);
    await send("Page.addScriptToEvaluateOnNewDocument", { source: preamble }, sessionId);

    async function run(expression) {
      const options = { expression, awaitPromise: true, returnByValue: true };
      const { result, exceptionDetails } = await send("Runtime.evaluate", options, sessionId);
      if (exceptionDetails) throw new Error(result.description);
      return result.value;
    }

    return {
      run,
      command: (method, params) => send(method, params, sessionId),
      mouse: event => send("Input.dispatchMouseEvent", event, sessionId),
      show: () => send("Page.bringToFront", {}, sessionId),

      // Loads the page afresh, and gives the value of an expression there.
      async openAndRun(expression, address = url) {
        const loaded = receive("Page.loadEventFired");
        await Promise.all([loaded, send("Page.navigate", { url: address }, sessionId)]);
        return run(expression);
      },
    };
  }

  // The browser stands for its first tab too.
  return {
    ...(await openTab()),
    openTab,

    // Kills the browser, and gives a new one that has whatever this one had put on disk.
    async crash() {
      browser.kill("SIGKILL");
      await exit;
      return launch(url, profile, preamble);
    },

    async close() {
      browser.kill();
      await exit;
      await rm(profile, { recursive: true, force: true, maxRetries: 10 });
    },
  };
}
