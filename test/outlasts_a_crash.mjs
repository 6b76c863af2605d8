#!/usr/bin/env node
// The browser keeps the player's work, even if it's killed. A page test can only close it politely.
import assert from "node:assert/strict";
import { playInChromium } from "./support/chromium.mjs";

// Chromium puts its first write to local storage on disk within five seconds, and may then hold the
// next for a minute.
async function standTwo({ pick, sleep }) {
  await pick("E6 D8 F8");
  await sleep(7000);
  await pick("C6 B9 D9");
  await sleep(7000);
}

// What a crash took comes back a moment after the page opens.
async function countThem({ find, sleep }) {
  const tally = await find(() => document.querySelector(".status-card h2"));
  for (let i = 0; i < 200 && !tally.textContent.startsWith("2 "); i += 1) await sleep(100);
  return tally.textContent;
}

const [, tally] = await playInChromium([standTwo, countThem]);
assert.equal(tally, "2 of 4 drinking");
