#!/usr/bin/env node
// A ready draft's link can be selected with the mouse and copied. A page test sees only what the
// page itself copies.
import assert from "node:assert/strict";
import { withWindows } from "./support/chromium.mjs";

// These run in the page.
async function makeReady({ find, pick, press }) {
  await pick("A1");
  await press("Giraffe");
  await pick("A1 C1 A3");
  const field = await find(() => document.querySelector("input[aria-label=Link]"));
  return { link: field.value, box: field.getBoundingClientRect().toJSON() };
}

function addScratchField() { document.body.appendChild(document.createElement("textarea")).focus(); }

function readScratchField() { return document.querySelector("textarea").value; }

await withWindows(async (open) => {
  const window = await open("/?draft");
  const { link, box } = await window.run(makeReady);
  const y = box.y + box.height / 2;
  const mouse = (type, x) =>
    window.send("Input.dispatchMouseEvent", { type, x, y, button: "left", clickCount: 1 });
  const command = (name) =>
    window.send("Input.dispatchKeyEvent", { type: "keyDown", commands: [name] });

  await mouse("mousePressed", box.x + 3);
  await mouse("mouseMoved", box.x + 50);
  await mouse("mouseMoved", box.x + 100);
  await mouse("mouseReleased", box.x + 100);
  await command("copy");
  await window.run(addScratchField);
  await command("paste");
  const copied = await window.run(readScratchField);
  assert(copied.startsWith("http://") && link.startsWith(copied), `"${copied}" is what was swept`);
});
