#!/usr/bin/env node
// A drag with the right button paints nothing, and nor does a finger's swipe, though its tap does. A
// page test can drag only with the left button.
import assert from "node:assert/strict";
import { withWindows } from "./support/chromium.mjs";

// These run in the page.
async function middles({ peg }, names) {
  const boxes = (await Promise.all(names.map(peg))).map((it) => it.getBoundingClientRect());
  return boxes.map((box) => ({ x: box.x + box.width / 2, y: box.y + box.height / 2 }));
}

async function look({ sleep }) {
  // This gives the click that follows a tap time to arrive.
  await sleep(1000);
  const water = [...document.querySelectorAll(".target[aria-label$=water]")];
  const undo = [...document.querySelectorAll("button")].find((it) => it.textContent === "Undo");
  return { water: water.map((it) => it.ariaLabel), canUndo: !undo.disabled };
}

await withWindows(async (open) => {
  const window = await open("/?draft");
  const path = await window.run(middles, ["C6", "C5", "C4", "C3", "C2"]);
  const mouse = (type, place) =>
    window.send("Input.dispatchMouseEvent", { type, ...place, button: "right", clickCount: 1 });
  const finger = (type, ...touchPoints) =>
    window.send("Input.dispatchTouchEvent", { type, touchPoints });

  await mouse("mousePressed", path[0]);
  for (const place of path.slice(1)) await mouse("mouseMoved", place);
  await mouse("mouseReleased", path.at(-1));
  assert.deepEqual(await window.run(look), { water: [], canUndo: false });

  await finger("touchStart", path[0]);
  for (const place of path.slice(1)) await finger("touchMove", place);
  await finger("touchEnd");
  assert.deepEqual(await window.run(look), { water: [], canUndo: false });

  await finger("touchStart", ...await window.run(middles, ["C4"]));
  await finger("touchEnd");
  assert.deepEqual(await window.run(look), { water: ["C4, water"], canUndo: true });
});
