#!/usr/bin/env node
// Opening a puzzle never takes back a move that's made meanwhile in another window. A page test's
// tabs take turns, but a real window that's busy hears nothing of another's saves until it's done.
import assert from "node:assert/strict";
import { setTimeout as sleep } from "node:timers/promises";
import { withWindows } from "./support/chromium.mjs";

const dawn1 = "/?level=dawn&puzzle=1";

// These run in the page.
async function pickPegs({ pick }, names) { await pick(names); }

async function showList({ press }) { await press("No. 1"); }

async function pressEach({ press }, labels) {
  for (const label of labels) await press(label);
  return location.search;
}

async function look({ find, sleep }) {
  const tally = await find(() => document.querySelector(".status-card h2"));

  // This gives a stale save time to arrive.
  await sleep(1000);
  const undo = [...document.querySelectorAll("button")].find((it) => it.textContent === "Undo");
  const warnings = document.querySelectorAll(".toast").length;
  return { tally: tally.textContent, canUndo: !undo.disabled, warnings };
}

// Gives the window that has Dawn 1.
async function moveMeanwhile(open, { gap, slowdown, presses, opened }) {
  console.log(`A move ${gap} ms into opening ${opened}, at 1/${slowdown} speed`);
  const [night, dawn] = [await open("/?level=night&puzzle=1"), await open(dawn1)];
  await dawn.run(pickPegs, "E6 D8");
  await night.run(showList);
  await night.send("Emulation.setCPUThrottlingRate", { rate: slowdown });

  const opening = night.run(pressEach, presses);
  await sleep(gap);
  await dawn.run(pickPegs, "F8");
  await opening;
  assert.deepEqual(await dawn.run(look), { tally: "1 of 4 drinking", canUndo: true, warnings: 0 });
  assert.equal(await night.run(pressEach, []), opened);
  return dawn;
}

const night9 = { presses: ["9"], opened: "?level=night&puzzle=9" };
for (const race of [
  { gap: 50, slowdown: 1, ...night9 },
  { gap: 150, slowdown: 1, ...night9 },
  { gap: 1000, slowdown: 4, ...night9 },

  // A second press is waiting by the time that Night 9 has opened.
  { gap: 150, slowdown: 4, presses: ["9", "Noon"], opened: "?level=noon&puzzle=1" },
]) {
  await withWindows(async (open) => {
    const dawn = await moveMeanwhile(open, race);
    await dawn.visit(dawn1);
    assert.deepEqual(await dawn.run(look), { tally: "1 of 4 drinking", canUndo: false, warnings: 0 });
  });
}

// Nor is the move missing from the copy that's kept in case of a crash. What one took comes back a
// moment after the page opens.
await withWindows(
  (open) => moveMeanwhile(open, { gap: 150, slowdown: 2, ...night9 }),
  async (open) => {
    const dawn = await open(dawn1);
    let tally = "";
    for (let i = 0; i < 20 && !tally.startsWith("1 "); i += 1) ({ tally } = await dawn.run(look));
    assert.equal(tally, "1 of 4 drinking");
  },
);
