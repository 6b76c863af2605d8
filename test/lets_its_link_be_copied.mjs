#!/usr/bin/env node
// A ready draft's link can be selected with the mouse and copied, and the page points to it if the
// browser won't copy it. A page test sees only what the page itself copies, and never refuses.
import assert from "node:assert/strict";
import { withWindows } from "./support/chromium.mjs";

// These run in the page.
async function makeReady({ find, pick, press }) {
  await pick("A1");
  await press("Giraffe");
  await pick("A1 C1 A3");
  const field = await find(() => document.querySelector("input[aria-label=Link]"));
  return { link: field.value, box: field.getBoundingClientRect().toJSON() };
}

async function setTrio({ find, pick, press }) {
  const side = await find(() => document.querySelector("select"));
  side.value = 5;
  side.dispatchEvent(new Event("change", { bubbles: true }));
  await pick("C3 A3 E2");
  await press("Giraffe");
  await pick("C3 B5 D5 A3 B1 C2 E2 C1 D4");
  await press("Rock");
  await pick("B4");
}

async function copyLink({ find, press }) {
  await press("Copy link");
  const toast = await find(() => document.querySelector(".toast"));
  const said = toast.textContent.replace(toast.querySelector("button").textContent, "");
  return { said, link: document.querySelector("input[aria-label=Link]").value };
}

function addScratchField() { document.body.appendChild(document.createElement("textarea")).focus(); }

function readScratchField() { return document.querySelector("textarea").value; }

await withWindows(async (open) => {
  const window = await open("/?draft");
  const { link, box } = await window.run(makeReady);
  const y = box.y + box.height / 2;
  const mouse = (type, x) =>
    window.send("Input.dispatchMouseEvent", { type, x, y, button: "left", clickCount: 1 });
  const command = (name) =>
    window.send("Input.dispatchKeyEvent", { type: "keyDown", commands: [name] });

  await mouse("mousePressed", box.x + 3);
  await mouse("mouseMoved", box.x + 50);
  await mouse("mouseMoved", box.x + 100);
  await mouse("mouseReleased", box.x + 100);
  await command("copy");
  await window.run(addScratchField);
  await command("paste");
  const copied = await window.run(readScratchField);
  assert(copied.startsWith("http://") && link.startsWith(copied), `"${copied}" is what was swept`);
});

await withWindows(async (open) => {
  const window = await open("/?draft");
  const permission = { name: "clipboard-write" };
  await window.send("Browser.setPermission", { permission, setting: "denied" });
  await window.run(setTrio);
  const { said, link } = await window.run(copyLink);
  assert.equal(said, "This browser wouldn't copy it. The link is below the tools.");
  assert(link.endsWith("/?b=e000000000ec0d000200000000"), `"${link}" is the trio's`);
});
