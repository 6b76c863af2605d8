#!/usr/bin/env node
// A draft's verdict comes within a second of each change. A page test's clock doesn't run, so this
// builds the hardest drafts that are known in Chromium, and times each change until it's drawn.
import assert from "node:assert/strict";
import { withWindows } from "./support/chromium.mjs";

// The last two came from a search, which changed drafts at random and kept those that were worse.
const drafts = {
  "the largest herd": {
    side: 14,
    water: "",
    rocks: "",
    herd: "G1 H4 J2, C2 B8 D8, L4 J1 N1, H5 F1 F9, E6 D2 F2, J6 I3 M7, A9 B12 D10, J9 H7 L7, " +
      "D11 F8 F14, M11 H12 N6, J12 H14 L14, E13 A12 A14",
  },
  "the most dead ends": {
    side: 9,
    water: "C1 E1 G1 H2 A3 C3 I3 A5 B5 E5 B6 D6 A7 C7 I9",
    rocks: "A1 C5 I5 I7 F8 B9 E9 F9",
    herd: "B2 B1 C2, D2 D1 E2, G3 F1 H1, D4 F7 A2, F4 H3 G6, H4 I4 H5, F6 D3 I8, H6 I6 H7, " +
      "E7 E8 D7, B8 D5 E6, D8 D9 C8, H8 H9 G8",
  },
  "the most stances": {
    side: 14,
    water: "B1 C1 M1 N1 J2 K2 L2 E3 I3 K3 M3 D4 J4 L4 N4 A5 C5 B6 F6 H6 J6 N6 A7 G7 I7 N8 C9 E9 " +
      "G9 I9 B10 H10 J10 M11 B12 K12 L12 N12 A13 C13 G13 M13 A14 B14 J14 L14",
    rocks: "A1 E1 A2 N2 A3 A4 A8 B8 A11 A12 K13 N14",
    herd: "G3 J1 E6, K4 L1 N3, E5 C6 D3, G5 I4 H7, D8 A6 B5, F8 D7 G6, H8 J5 K6, J8 L5 M6, " +
      "L8 M10 J9, E11 B9 C8, G11 I14 D9, K11 J13 I10",
  },
};

// This runs in the page.
async function build({ find, pick, press }, { side, water, rocks, herd }) {
  const text = (selector) => document.querySelector(selector).textContent;
  let slowest = 0;
  const timed = async (change) => {
    const start = performance.now();
    await change();
    await new Promise((resume) => requestAnimationFrame(() => setTimeout(resume)));
    slowest = Math.max(slowest, performance.now() - start);
  };
  const use = async (tool, names) => {
    await press(tool);
    for (const name of names.match(/\w+/g) ?? []) await timed(() => pick(name));
  };

  await press("Set your own");
  const chooser = await find(() => document.querySelector("select"));
  chooser.value = side;
  await timed(() => chooser.dispatchEvent(new Event("change", { bubbles: true })));
  await use("Water", `${water} ${herd.split(", ").map((it) => it.split(" ")[0])}`);
  await use("Rock", rocks);
  await use("Giraffe", herd);
  const giraffes = document.querySelectorAll(".board .giraffe").length;
  await timed(() => press("Place the rocks"));
  const said = `${text(".verdict")} ${text(".status-card p")}`;
  if (said.startsWith("Ready")) await timed(() => press("Play it"));
  return { giraffes, said, slowest };
}

for (const [name, draft] of Object.entries(drafts)) {
  await withWindows(async (open) => {
    const window = await open("/");
    const { giraffes, said, slowest } = await window.run(build, draft);
    console.log(`${name}: the slowest change took ${Math.round(slowest)} ms. ${said}`);
    assert.equal(giraffes, draft.herd.split(",").length);
    assert.match(said, /^Ready to play|No rocks can make/);
    assert(slowest < 1000, `${name} is judged within a second`);
  });
}
