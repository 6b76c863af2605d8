#!/usr/bin/env node
// The browser keeps the player's work, even if it's killed. A page test can only close it politely.
import assert from "node:assert/strict";
import { withWindows } from "./support/chromium.mjs";

// Runs one function in the page, kills Chromium and starts it again, and gives what the other finds.
async function afterACrash(play, look) {
  let found;
  await withWindows(
    async (open) => (await open("/")).run(play),
    async (open) => { found = await (await open("/")).run(look); },
  );
  return found;
}

// Chromium puts its first write to local storage on disk within five seconds, and may then hold the
// next for a minute.
async function standTwo({ pick, sleep }) {
  await pick("E6 D8 F8");
  await sleep(7000);
  await pick("C6 B9 D9");
  await sleep(7000);
}

// What a crash took comes back a moment after the page opens.
async function countThem({ find, sleep }) {
  const tally = await find(() => document.querySelector(".status-card h2"));
  for (let i = 0; i < 200 && !tally.textContent.startsWith("2 "); i += 1) await sleep(100);
  return tally.textContent;
}

assert.equal(await afterACrash(standTwo, countThem), "2 of 4 drinking");

// So it is with the draft, and with the work on a shared puzzle.
async function setAndPlay({ pick, press, sleep }) {
  await press("Set your own");
  await press("Water");
  await pick("I9");
  await sleep(7000);
  await pick("A1");
  await press("Giraffe");
  await pick("A1 C1 A3");
  await press("Play it");
  await pick("A1 C1 A3");
  await sleep(7000);
}

async function lookForThem({ press, sleep }) {
  const awaited = async (selector, ending) => {
    const text = () => document.querySelector(selector)?.textContent ?? "";
    for (let i = 0; i < 200 && !text().endsWith(ending); i += 1) await sleep(100);
    return text();
  };

  await press("Set your own");
  const verdict = await awaited(".verdict", "play.");
  await press("Shared puzzles");
  return [verdict, await awaited("dialog li small", "solved")];
}

assert.deepEqual(await afterACrash(setAndPlay, lookForThem), ["Ready to play.", "solved"]);
