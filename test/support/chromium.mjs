// Plays the built site in Chromium, for what a page test can't see.
import { spawn } from "node:child_process";
import { once } from "node:events";
import { mkdtempSync, readFileSync, rmSync } from "node:fs";
import { createServer } from "node:http";
import { tmpdir } from "node:os";
import { extname, join } from "node:path";
import { json } from "node:stream/consumers";

// This runs in the page, and gives what a player needs there.
function hands() {
  const sleep = (ms) => new Promise((resume) => setTimeout(resume, ms));
  const find = async (get) => {
    while (!get()) await sleep(20);
    return get();
  };
  const peg = (name) => find(() =>
    document.querySelector(`.target[aria-label^="${name},"], .target[aria-label="${name}"]`));
  const pick = async (names) => {
    for (const name of names.split(" ")) {
      (await peg(name)).dispatchEvent(new MouseEvent("click", { bubbles: true }));
    }
  };

  const press = async (label) => {
    const buttons = () => [...document.querySelectorAll("button")];
    (await find(() => buttons().find((it) => it.textContent === label))).click();
  };

  return { sleep, find, peg, pick, press };
}

const types = { ".html": "text/html", ".js": "text/javascript", ".css": "text/css" };

function contents(path, play) {
  if (path === "/play.js") {
    const result = `await (${play})((${hands})())`;
    return `fetch("/result", { method: "POST", body: JSON.stringify([${result}]) })`;
  }

  const file = readFileSync(join(process.env.SITE, path));
  return path === "/index.html" ? `${file}<script type="module" src="/play.js"></script>` : file;
}

// Runs each function in the page, and gives what they return. Chromium is killed after each, and
// started again with whatever it had put on disk.
export async function playInChromium(plays, ...flags) {
  const results = [];
  const server = createServer(async (request, response) => {
    const path = new URL(request.url, "http://site").pathname.replace(/^\/$/, "/index.html");
    if (path === "/result") server.emit("result", ...await json(request));
    try {
      response.setHeader("content-type", types[extname(path)] ?? "application/octet-stream");
      response.end(contents(path, plays[results.length]));
    } catch {
      response.writeHead(404).end();
    }
  });
  await once(server.listen(0, "127.0.0.1"), "listening");

  const profile = mkdtempSync(join(tmpdir(), "giraffes-"));
  try {
    while (results.length < plays.length) results.push(await visit(server, profile, flags));
    return results;
  } finally {
    server.close().closeAllConnections();
    rmSync(profile, { recursive: true, force: true, maxRetries: 10 });
  }
}

async function visit(server, profile, flags) {
  // Chromium's own sandbox won't start as root, and it's given only this site to load.
  const chromium = spawn(
    process.env.CHROME_PATH ?? process.env.CHROME ?? "chromium",
    ["--headless", "--no-sandbox", "--disable-background-networking", "--window-size=1280,900",
      "--remote-debugging-pipe", `--user-data-dir=${profile}`, ...flags,
      `http://127.0.0.1:${server.address().port}/`],
    { stdio: ["ignore", "ignore", "ignore", "pipe", "pipe"], detached: true },
  );
  const exit = once(chromium, "exit");
  try {
    const [result] = await once(server, "result", { signal: AbortSignal.timeout(120_000) });
    return result;
  } finally {
    // Its helpers are in its process group, and go with it.
    process.kill(-chromium.pid, "SIGKILL");
    await exit;
  }
}
