#!/usr/bin/env node
// With a piece in hand or the pencil on, a tap anywhere in the frame does what a click there does.
// One phone is tapped and another is clicked, and then they're compared.
import assert from "node:assert/strict";
import { launch } from "./lib/chromium.mjs";

const right = count => Array(count).fill("ArrowRight");
const left = count => Array(count).fill("ArrowLeft");

// The frame has gaps beside, above and below its pieces.
async function openPhone() {
  const tab = await launch().openTab();
  const screen = { width: 390, height: 800, deviceScaleFactor: 1, mobile: true };
  await tab.send("Emulation.setDeviceMetricsOverride", screen);
  await tab.send("Emulation.setTouchEmulationEnabled", { enabled: true });
  await tab.visit("/?edition=late&story=7");
  await tab.press([..."4", ...right(2), ..."oy", "ArrowDown", ..."z", "ArrowDown", ...left(11)]);
  await tab.press([..."q", ...right(2), ..."d", ...right(1), ..."hu", "ArrowDown", "ArrowDown"]);
  await tab.press([...left(14), ..."ad"]);
  return tab;
}

async function tap(tab, x, y, radius) {
  const touchPoints = [{ x, y, radiusX: radius, radiusY: radius }];
  await tab.send("Input.dispatchTouchEvent", { type: "touchStart", touchPoints });
  await tab.send("Input.dispatchTouchEvent", { type: "touchEnd", touchPoints: [] });
}

async function click(tab, x, y) {
  await Promise.all(["mousePressed", "mouseReleased"].map(
    type => tab.send("Input.dispatchMouseEvent", { type, x, y, button: "left", clickCount: 1 }),
  ));
}

// Counting the clicks tells when the browser has made one of a tap.
const countClicks = () => addEventListener("click", event => { window.clicks += event.isTrusted }, true);
const outcome = async () => {
  while (window.clicks === 0) await new Promise(resolve => setTimeout(resolve));
  return [...document.querySelectorAll(".set, #bench [aria-pressed=true], .picker, .note")]
    .map(it => `${it.ariaLabel}${it.ariaPressed === "true" ? ", in hand" : ""}`);
};

let seed = 1;
const random = () => (seed = seed * 48271 % 2147483647) / 2147483647;

const phones = await Promise.all([openPhone(), openPhone()]);
const inBoth = step => Promise.all(phones.map(step));
const [tapped, clicked] = phones;
await inBoth(tab => tab.run(countClicks));
const pieces = await tapped.labels(".set");
assert.equal(pieces.length, 10);

for (const tool of ["1-unit space in tray 3", "D in line 3, columns 10–12", "Pencil"]) {
  const seen = new Set();
  for (let turn = 0; turn < 45; turn++) {
    await inBoth(tab => tab.activate(tool));
    await inBoth(tab => tab.run(() => { window.clicks = 0 }));

    // A piece in hand can go in line 3, and the ruler has the trays or the pencil's faces under it.
    const [area] = await tapped.boxes(["#chase", "#line-2", "#chase", "#line-2", ".ruler"][turn % 5]);
    const [x, y] = [area.x + random() * area.width, area.y + random() * area.height];
    const radius = 1 + random() * 15;
    await Promise.all([tap(tapped, x, y, radius), click(clicked, x, y)]);
    const [byTap, byClick] = await inBoth(tab => tab.run(outcome));
    assert.deepEqual({ tool, x, y, radius, shows: byTap }, { tool, x, y, radius, shows: byClick });
    seen.add(byClick.join());

    await inBoth(tab => tab.press(["Escape"]));
    if ((await tapped.labels(".set")).join() !== pieces.join()) await inBoth(tab => tab.activate("Undo"));
  }

  // A frame that ignored both would pass otherwise.
  assert(seen.size >= 10, `with ${tool}, clicks did only ${seen.size} different things`);
}

process.exit();
