#!/usr/bin/env node
// What happens to work when its backup is slow to read, or can't be kept at all.
import assert from "node:assert/strict";
import { setTimeout as sleep } from "node:timers/promises";
import { launch } from "./lib/chromium.mjs";

const story = "/?edition=morning&story=1";
const lob = ["L in line 1, columns 1–2", "O in line 1, columns 3–5", "B in line 1, columns 6–7"];

async function anEarlyMoveGivesWayToWorkThatACrashHid() {
  const tab = await launch().openTab();
  await tab.visit(story);
  await tab.press("l");
  const onDisk = await tab.run(() => ({ ...localStorage }));
  await tab.press("ob");
  await sleep(5000);
  await tab.run(texts => {
    localStorage.clear();
    Object.assign(localStorage, texts);
  }, onDisk);

  await tab.holdFiles();
  await tab.visit(story);
  await tab.press(["ArrowDown", "s"]);
  assert.deepEqual(await tab.labels(".set"), [lob[0], "S in line 2, columns 1–2"]);
  await tab.releaseFiles();
  for (let tries = 0; tries < 100 && (await tab.labels(".set")).length < 3; tries++) await sleep(100);
  assert.deepEqual(await tab.labels(".set"), lob);
}

async function workIsSavedWithoutABackupOrAWarning() {
  const tab = await launch().openTab();
  await tab.runFirst(() => {
    IDBFactory.prototype.open = () => { throw new DOMException("refused", "SecurityError") };
  });

  await tab.visit(story);
  await tab.press("lob");
  await sleep(1000);
  const warnings = () => [...document.querySelectorAll("[role=alert], .toast")].map(it => it.innerText);
  assert.equal((await tab.run(warnings)).join(""), "");
  await tab.visit(story);
  assert.deepEqual(await tab.labels(".set"), lob);
}

await Promise.all([anEarlyMoveGivesWayToWorkThatACrashHid(), workIsSavedWithoutABackupOrAWarning()]);
process.exit();
