#!/usr/bin/env node
// Each finished giraffe lowers its neck to drink. A page test can't see that, since each of its
// steps finishes the animations. So this plays the built site in Chromium, and winds each giraffe's
// animations through by hand, which makes the measurements the same on a slow machine.
import assert from "node:assert/strict";
import { withWindows } from "./support/chromium.mjs";

// This runs in the page. It solves Dawn 1, moving the first giraffe once on the way, and gives the
// pose in each stance at every tenth of a second.
async function film({ find, peg, pick }) {
  const middle = (element) => {
    const box = element.getBoundingClientRect();
    return [box.x + box.width / 2, box.y + box.height / 2];
  };

  // An animation that had played out could no longer be wound back.
  const style = new CSSStyleSheet();
  style.replaceSync("* { animation-play-state: paused !important }");
  document.adoptedStyleSheets.push(style);

  const films = {}, seen = new Set();
  for (const stance of ["D4 C1 E1", "D4 A3 A5", "G4 H1 D3", "C6 B9 D9", "E6 D8 F8"]) {
    await pick(stance);
    const giraffe = await find(() =>
      [...document.querySelectorAll(".board .giraffe")].find((it) => !seen.has(it)));
    seen.add(giraffe);
    const muzzle = await peg(stance.split(" ")[0]);
    const step = muzzle.getBoundingClientRect().width;
    const animations = giraffe.getAnimations({ subtree: true });
    films[stance] = Array.from({ length: 31 }, (_, tenth) => {
      for (const animation of animations) animation.currentTime = tenth * 100;
      const [[x, y], [muzzleX, muzzleY]] = [giraffe.querySelector(".nose"), muzzle].map(middle);
      const spine = giraffe.querySelector(".mane").getBoundingClientRect();
      return {
        noseToWater: Math.hypot(x - muzzleX, y - muzzleY) / step,
        neck: Math.hypot(spine.width, spine.height) / step,
      };
    });
  }

  return films;
}

// `motion` is what the player prefers, as a style sheet would ask for it.
async function filmInChromium(motion) {
  let films;
  await withWindows(async (open) => {
    const window = await open("/");
    const features = [{ name: "prefers-reduced-motion", value: motion }];
    await window.send("Emulation.setEmulatedMedia", { features });
    films = await window.run(film);
  });
  return Object.entries(films);
}

// Lengths are in steps from peg to peg.
const isDrinking = (pose) => pose.noseToWater < 0.05;

for (const [stance, poses] of await filmInChromium("no-preference")) {
  const [first, last] = [poses[0], poses.at(-1)];
  assert(first.noseToWater > 0.2, `${stance} arrives with its head raised`);
  assert(first.neck < last.neck / 2, `${stance} arrives with its neck upright`);
  assert(isDrinking(last), `${stance} ends with its nose at the muzzle's peg`);
  for (let i = 1; i < poses.length; i += 1) {
    const drop = poses[i - 1].noseToWater - poses[i].noseToWater;
    const reach = poses[i].neck - poses[i - 1].neck;
    assert(-0.05 < drop && drop < first.noseToWater / 3, `${stance} lowers its head smoothly`);
    assert(0 <= reach && reach < last.neck / 3, `${stance} stretches its neck smoothly`);
  }
}

for (const [stance, poses] of await filmInChromium("reduce")) {
  const isStill = poses.every((pose) => isDrinking(pose) && pose.neck === poses[0].neck);
  assert(isStill, `${stance} drinks at once, if motion is reduced`);
}
