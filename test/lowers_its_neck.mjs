#!/usr/bin/env node
// Each finished giraffe lowers its neck to drink. A page test can't see that, since each of its
// steps finishes the animations. So this plays the built site in Chromium, and winds each giraffe's
// animations through by hand, which makes the measurements the same on a slow machine.
import assert from "node:assert/strict";
import { spawn } from "node:child_process";
import { once } from "node:events";
import { mkdtempSync, readFileSync, rmSync } from "node:fs";
import { createServer } from "node:http";
import { tmpdir } from "node:os";
import { extname, join } from "node:path";
import { json } from "node:stream/consumers";

// This runs in the page. It solves Dawn 1, moving the first giraffe once on the way, and gives the
// pose in each stance at every tenth of a second.
async function film() {
  const find = async (get) => {
    while (!get()) await new Promise((resume) => setTimeout(resume, 20));
    return get();
  };
  const peg = (name) => find(() => document.querySelector(`.target[aria-label^="${name}"]`));
  const middle = (element) => {
    const box = element.getBoundingClientRect();
    return [box.x + box.width / 2, box.y + box.height / 2];
  };

  // An animation that had played out could no longer be wound back.
  const style = new CSSStyleSheet();
  style.replaceSync("* { animation-play-state: paused !important }");
  document.adoptedStyleSheets.push(style);

  const films = {}, seen = new Set();
  for (const stance of ["D4 C1 E1", "D4 A3 A5", "G4 H1 D3", "C6 B9 D9", "E6 D8 F8"]) {
    for (const name of stance.split(" ")) {
      (await peg(name)).dispatchEvent(new MouseEvent("click", { bubbles: true }));
    }

    const giraffe = await find(() =>
      [...document.querySelectorAll(".board .giraffe")].find((it) => !seen.has(it)));
    seen.add(giraffe);
    const muzzle = await peg(stance.split(" ")[0]);
    const step = muzzle.getBoundingClientRect().width;
    const animations = giraffe.getAnimations({ subtree: true });
    films[stance] = Array.from({ length: 31 }, (_, tenth) => {
      for (const animation of animations) animation.currentTime = tenth * 100;
      const [[x, y], [muzzleX, muzzleY]] = [giraffe.querySelector(".nose"), muzzle].map(middle);
      const spine = giraffe.querySelector(".mane").getBoundingClientRect();
      return {
        noseToWater: Math.hypot(x - muzzleX, y - muzzleY) / step,
        neck: Math.hypot(spine.width, spine.height) / step,
      };
    });
  }

  return films;
}

const types = { ".html": "text/html", ".js": "text/javascript", ".css": "text/css" };
const report = `fetch("/films", { method: "POST", body: JSON.stringify(await (${film})()) })`;

function contents(path) {
  if (path === "/film.js") return report;
  const file = readFileSync(join(process.env.SITE, path));
  return path === "/index.html" ? `${file}<script type="module" src="/film.js"></script>` : file;
}

async function filmInChromium(...flags) {
  const server = createServer(async (request, response) => {
    const path = new URL(request.url, "http://site").pathname.replace(/^\/$/, "/index.html");
    if (path === "/films") server.emit("films", await json(request));
    try {
      response.setHeader("content-type", types[extname(path)] ?? "application/octet-stream");
      response.end(contents(path));
    } catch {
      response.writeHead(404).end();
    }
  });
  await once(server.listen(0, "127.0.0.1"), "listening");

  // Chromium's own sandbox won't start as root, and it's given only this site to load.
  const profile = mkdtempSync(join(tmpdir(), "giraffes-"));
  const chromium = spawn(
    process.env.CHROME_PATH ?? process.env.CHROME ?? "chromium",
    ["--headless", "--no-sandbox", "--disable-background-networking", "--window-size=1280,900",
      "--remote-debugging-pipe", `--user-data-dir=${profile}`, ...flags,
      `http://127.0.0.1:${server.address().port}/`],
    { stdio: ["ignore", "ignore", "ignore", "pipe", "pipe"] },
  );
  const exit = once(chromium, "exit");
  try {
    const [films] = await once(server, "films", { signal: AbortSignal.timeout(120_000) });
    return Object.entries(films);
  } finally {
    chromium.kill();
    await exit;
    server.close().closeAllConnections();
    rmSync(profile, { recursive: true, force: true, maxRetries: 10 });
  }
}

// Lengths are in steps from peg to peg.
const isDrinking = (pose) => pose.noseToWater < 0.05;

for (const [stance, poses] of await filmInChromium()) {
  const [first, last] = [poses[0], poses.at(-1)];
  assert(first.noseToWater > 0.2, `${stance} arrives with its head raised`);
  assert(first.neck < last.neck / 2, `${stance} arrives with its neck upright`);
  assert(isDrinking(last), `${stance} ends with its nose at the muzzle's peg`);
  for (let i = 1; i < poses.length; i += 1) {
    const drop = poses[i - 1].noseToWater - poses[i].noseToWater;
    const reach = poses[i].neck - poses[i - 1].neck;
    assert(-0.05 < drop && drop < first.noseToWater / 3, `${stance} lowers its head smoothly`);
    assert(0 <= reach && reach < last.neck / 3, `${stance} stretches its neck smoothly`);
  }
}

for (const [stance, poses] of await filmInChromium("--force-prefers-reduced-motion")) {
  const isStill = poses.every((pose) => isDrinking(pose) && pose.neck === poses[0].neck);
  assert(isStill, `${stance} drinks at once, if motion is reduced`);
}
