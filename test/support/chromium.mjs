// Plays the built site in Chromium, for what a page test can't see.
import { spawn } from "node:child_process";
import { EventEmitter, once } from "node:events";
import { mkdtempSync, readFileSync, rmSync } from "node:fs";
import { createServer } from "node:http";
import { tmpdir } from "node:os";
import { extname, join } from "node:path";

// This runs in the page, and gives what a player needs there.
function hands() {
  const sleep = (ms) => new Promise((resume) => setTimeout(resume, ms));
  const find = async (get) => {
    while (!get()) await sleep(20);
    return get();
  };
  const peg = (name) => find(() =>
    document.querySelector(`.target[aria-label^="${name},"], .target[aria-label="${name}"]`));
  const pick = async (names) => {
    for (const name of names.split(" ")) {
      (await peg(name)).dispatchEvent(new MouseEvent("click", { bubbles: true }));
    }
  };

  const press = async (label) => {
    const buttons = () => [...document.querySelectorAll("button")];
    (await find(() => buttons().find((it) => it.textContent === label))).click();
  };

  return { sleep, find, peg, pick, press };
}

const types = { ".html": "text/html", ".js": "text/javascript", ".css": "text/css" };

// Serves the site, and makes a profile for Chromium, until `use` is done with them.
async function withSite(use) {
  const server = createServer((request, response) => {
    const path = new URL(request.url, "http://site").pathname.replace(/^\/$/, "/index.html");
    try {
      response.setHeader("content-type", types[extname(path)] ?? "application/octet-stream");
      response.end(readFileSync(join(process.env.SITE, path)));
    } catch {
      response.writeHead(404).end();
    }
  });
  await once(server.listen(0, "127.0.0.1"), "listening");

  const profile = mkdtempSync(join(tmpdir(), "giraffes-"));
  try {
    return await use({ profile, origin: `http://127.0.0.1:${server.address().port}` });
  } finally {
    server.close().closeAllConnections();
    rmSync(profile, { recursive: true, force: true, maxRetries: 10 });
  }
}

async function withChromium(profile, use) {
  // Chromium's own sandbox won't start as root, and it's given only this site to load.
  const chromium = spawn(
    process.env.CHROME_PATH ?? process.env.CHROME ?? "chromium",
    ["--headless", "--no-sandbox", "--disable-background-networking", "--window-size=1280,900",
      "--remote-debugging-pipe", `--user-data-dir=${profile}`, "about:blank"],
    { stdio: ["ignore", "ignore", "ignore", "pipe", "pipe"], detached: true },
  );
  const exit = once(chromium, "exit");
  try {
    return await use(chromium);
  } finally {
    // Its helpers are in its process group, and go with it.
    process.kill(-chromium.pid, "SIGKILL");
    await exit;
  }
}

// Gives a function that sends one command of the DevTools protocol, and waits for its result.
function devTools({ stdio: [, , , commands, replies] }) {
  const events = new EventEmitter();
  let count = 0, unread = "";
  replies.setEncoding("utf8").on("error", () => {}).on("data", (text) => {
    const messages = (unread + text).split("\0");
    unread = messages.pop();
    for (const message of messages.map((it) => JSON.parse(it))) events.emit(`${message.id}`, message);
  });

  return async (method, params, sessionId) => {
    const id = ++count;
    commands.write(`${JSON.stringify({ id, method, params, sessionId })}\0`);
    const [{ result, error }] = await once(events, `${id}`, { signal: AbortSignal.timeout(120_000) });
    if (error || result.exceptionDetails) throw new Error(JSON.stringify(error ?? result));
    return result;
  };
}

// Opens an address in a new window, which runs by itself as a person's does. Its `run` calls a
// function in the page, with `hands()` and then any other arguments, and gives what that returns.
async function openWindow(send, origin, address) {
  const { targetId } = await send("Target.createTarget", { url: "about:blank", newWindow: true });
  const { sessionId } = await send("Target.attachToTarget", { targetId, flatten: true });
  const window = {
    send: (method, params) => send(method, params, sessionId),
    visit: (next) => window.send("Page.navigate", { url: origin + next }),
    async run(play, ...args) {
      const expression = `(${play})((${hands})(), ...${JSON.stringify(args)})`;
      const options = { expression, awaitPromise: true, returnByValue: true };
      return (await window.send("Runtime.evaluate", options)).result.value;
    },
  };
  await window.visit(address);
  return window;
}

// Calls each function in turn, and gives it a way to open windows. Chromium is killed after each,
// and started again with whatever it had put on disk.
export function withWindows(...uses) {
  return withSite(async ({ profile, origin }) => {
    for (const use of uses) {
      await withChromium(profile, (chromium) => {
        const send = devTools(chromium);
        return use((address) => openWindow(send, origin, address));
      });
    }
  });
}
