#!/usr/bin/env node
// The puzzle can be seen in a light and in a dark contrast theme. This goes by the screen's pixels.
import assert from "node:assert/strict";
import { launch } from "./lib/chromium.mjs";

// A blank tab turns each picture into the luminance of its pixels.
const darkroom = await launch().openTab();
async function photograph(tab, box) {
  const [left, top] = [Math.floor(box.x) - 8, Math.floor(box.y) - 8];
  const [width, height] = [Math.ceil(box.width) + 16, Math.ceil(box.height) + 16];
  const clip = { x: left, y: top, width, height, scale: 1 };
  const { data } = await tab.send("Page.captureScreenshot", { clip });
  const pixels = Buffer.from(await darkroom.run(async data => {
    const picture = await createImageBitmap(new Blob([Uint8Array.from(atob(data), it => it.charCodeAt(0))]));
    const pen = new OffscreenCanvas(picture.width, picture.height).getContext("2d");
    pen.drawImage(picture, 0, 0);
    const bytes = pen.getImageData(0, 0, picture.width, picture.height).data;
    return btoa(Array.from(bytes, byte => String.fromCharCode(byte)).join(""));
  }, data), "base64");

  const all = Array.from({ length: width * height }, (_, at) => [0.2126, 0.7152, 0.0722]
    .reduce((sum, weight, part) => sum + weight * (pixels[4 * at + part] / 255) ** 2.2, 0));
  return { all, at: (x, y) => all[(Math.floor(y) - top) * width + Math.floor(x) - left] };
}

// This is WCAG's least contrast for graphics.
const contrast = (a, b) => (Math.max(a, b) + 0.05) / (Math.min(a, b) + 0.05) >= 3;
const near = [-2, -1, 0, 1, 2];

async function checkEmptyFrame(tab, theme) {
  const picture = await photograph(tab, (await tab.boxes("#chase"))[0]);
  const lines = await tab.boxes(".line");
  assert.equal(lines.length, 3);
  for (const [row, line] of lines.entries()) {
    const unit = line.width / 16, middle = line.y + line.height / 2;
    const ground = picture.at(line.x + unit / 2, middle);
    const hasUpright = x => near.some(by => contrast(picture.at(x + by, middle), ground));
    const hasLevel = y => near.some(by => contrast(picture.at(line.x + unit / 2, y + by), ground));
    const columns = [...Array(16).keys()];
    const where = `line ${row + 1} in the ${theme} theme`;
    assert(hasLevel(line.top) && hasLevel(line.bottom), `${where} has no edges`);
    assert(columns.every(at => hasUpright(line.x + (at + 1) * unit)), `${where} has no columns`);
    const probes = columns.filter(at => hasUpright(line.x + (at + 0.5) * unit)).map(at => at + 1);
    assert.deepEqual(probes, [4, 7, 8, 9, 11, 12, 16], `${where} has the wrong probes`);
  }
}

// A marking is the first element that a selector finds, and a way to switch it off and on again.
// `turn` runs in the page.
const part = selector => ({ selector, turn: (element, isOn) => { element.style.opacity = isOn ? "" : 0 } });
const pressed = base => ({
  selector: `${base}[aria-pressed=true]`,
  turn: (element, isOn) => { element.ariaPressed = `${isOn}` },
});
const state = (base, name) => ({
  selector: `${base}.${name}`,
  name,
  turn: (element, isOn, name) => { element.classList.toggle(name, isOn) },
});

// Whether switching the marking off makes a difference that can be seen.
async function isShown(tab, { selector, name, turn }) {
  const [box] = await tab.boxes(selector);
  assert(box, `there's no ${selector}`);
  const shown = await photograph(tab, box);

  // Once it's off, the selector may no longer find it.
  await tab.run(selector => { window.marked = document.querySelector(selector) }, selector);
  const turnTo = isOn => tab.run(`(isOn, name) => (${turn})(window.marked, isOn, name)`, isOn, name);
  await turnTo(false);
  const plain = await photograph(tab, box);
  await turnTo(true);
  return shown.all.filter((pixel, at) => contrast(pixel, plain.all[at])).length >= 20;
}

// Plays until each marking has appeared, and returns those that couldn't be seen.
async function findUnseen(theme) {
  const tab = await launch().openTab();
  const screen = { width: 1280, height: 800, deviceScaleFactor: 1, mobile: false };
  await tab.send("Emulation.setDeviceMetricsOverride", screen);
  const media = { "forced-colors": "active", "prefers-color-scheme": theme, "prefers-reduced-motion": "reduce" };
  const features = Object.entries(media).map(([name, value]) => ({ name, value }));
  await tab.send("Emulation.setEmulatedMedia", { features });
  await tab.visit("/");
  await checkEmptyFrame(tab, theme);

  const unseen = [];
  async function check(...markings) {
    for (const marking of markings) {
      if (!await isShown(tab, marking)) unseen.push(`${marking.selector} in the ${theme} theme`);
    }
  }

  await tab.activate("Hint");
  await check(part(".outline"), state(".loose", "hinted"));
  await tab.press([..."lobs", "ArrowDown", "a", "ArrowRight"]);
  await check(part(".cursor"));
  await tab.press(["ArrowLeft"]);
  await check(part(".set"), state(".set", "stray"), state(".probe", "broken"), state(".mark", "found"));
  assert.match((await tab.labels(".broken .ticket")).join(), /^Column 11 /);
  await tab.activate("Hint");
  assert.deepEqual(await tab.labels(".set.hinted"), ["A in line 2, columns 10–12"]);
  await check(state(".set", "hinted"));
  await tab.activate("Lift it");

  await tab.press([".", "ArrowDown", "e"]);
  await check(part(".chosen"), part(".note"), state(".mark", "noted"), pressed(".ghost"));
  await tab.press(["ArrowUp", "ArrowUp", ...Array(4).fill("ArrowLeft"), ..."o."]);
  await check(state(".note", "clash"));
  await tab.activate("Hint");
  await check(state(".note", "hinted"));

  await tab.activate("M in tray 3");
  await check(pressed(".loose"), state(".line", "target"), state(".mark", "sought"));
  const [line] = await tab.boxes("#line-2");
  await tab.send("Input.dispatchMouseEvent", { type: "mouseMoved", x: line.x + 300, y: line.y + 30 });
  await check(part(".preview"));
  await tab.activate("L in line 1, columns 1–2");
  await check(pressed(".set"));

  await tab.activate("Clear");
  await tab.press("lobstersnubs1a1comet1");
  assert.equal((await tab.boxes(".met")).length, 7);
  await check(state(".probe", "met"));
  return unseen;
}

assert.deepEqual((await Promise.all(["light", "dark"].map(findUnseen))).flat(), []);
process.exit();
