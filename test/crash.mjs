#!/usr/bin/env node
// Pieces, notes and back issues that are five seconds old outlast a killed browser.
import assert from "node:assert/strict";
import { setTimeout as sleep } from "node:timers/promises";
import { launch, newProfile } from "./lib/chromium.mjs";

const profile = newProfile();
let browser = launch(profile), tab = await browser.openTab();
await tab.visit("/");

// Chromium writes a site's storage to disk five seconds after its first change, and then seldom.
await sleep(7000);
await tab.press("lobstersnubs1a1comet1");
for (const button of ["Print", "Next story"]) await tab.activate(button);
await tab.press([..."3newt.", "ArrowDown", ..."s."]);
const work = await tab.labels(".set, .note");
assert.equal(work.length, 6);
assert.equal(work[5], "Note in line 2, column 15: S");
await sleep(5000);
await browser.kill();

browser = launch(profile);
tab = await browser.openTab();
await tab.visit("/?edition=morning&story=2");
await tab.activate("Back issues");
const shown = async () => [
  ...await tab.labels(".set, .note"),
  ...await tab.run(() => [...document.querySelectorAll(".clipping b")].map(it => it.textContent)),
];

for (let tries = 0; tries < 100 && (await shown()).length < 7; tries++) await sleep(100);
assert.deepEqual(await shown(), [...work, "LOBSTER SNUBS A COMET"]);

// After a second crash, the player makes a move in another story before the backup has been read.
await tab.visit("/?edition=morning&story=2");
await sleep(7000);
await tab.activate("Clear");
await sleep(5000);
await browser.kill();

tab = await launch(profile).openTab();
await tab.holdFiles();
await tab.visit("/?edition=morning&story=3");
await tab.press("c");
await tab.releaseFiles();
await sleep(3000);
assert.deepEqual(await tab.labels(".set, .note"), ["C in line 1, columns 1–3"]);
await tab.activate("Earlier story");
assert.deepEqual(await tab.labels(".set, .note"), [work[5]]);
process.exit();
