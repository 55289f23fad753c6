#!/usr/bin/env node
// Reads the built page in Chromium with forced colors, which a page test can't turn on.
import assert from "node:assert/strict";
import { after, test } from "node:test";
import { startChromium } from "./sound/chromium.mjs";
import { installHelpers } from "./sound/helpers.mjs";

// This runs inside the page.
function installMeter() {
  const pen = new OffscreenCanvas(1, 1).getContext("2d", { willReadFrequently: true });

  // The luminance of these colors, each painted over the one before.
  function luminance(colors) {
    for (const color of ["white", ...colors]) {
      pen.fillStyle = color;
      pen.fillRect(0, 0, 1, 1);
    }

    const [red, green, blue] = [...pen.getImageData(0, 0, 1, 1).data]
      .map(level => level / 255)
      .map(level => (level <= 0.04045 ? level / 12.92 : ((level + 0.055) / 1.055) ** 2.4));
    return 0.2126 * red + 0.7152 * green + 0.0722 * blue;
  }

  function ratio(one, other) {
    const levels = [luminance(one) + 0.05, luminance(other) + 0.05];
    return Math.max(...levels) / Math.min(...levels);
  }

  const ground = element =>
    element ? [...ground(element.parentElement), getComputedStyle(element).backgroundColor] : [];

  // The words of each match whose contrast is less than 4.5 to 1.
  window.hardToRead = selector =>
    [...document.querySelectorAll(selector)]
      .filter(it => [...it.childNodes].some(node => node instanceof Text && node.data.trim()))
      .filter(it => ratio(ground(it), [...ground(it), getComputedStyle(it).color]) < 4.5)
      .map(it => it.textContent);

  window.contrastOfGrounds = selector =>
    ratio(...[...document.querySelectorAll(selector)].map(ground));
}

const chromium = await startChromium(process.env.SITE, `(${installHelpers})(); (${installMeter})()`);
after(() => chromium.close());

await chromium.openAndRun(`(async () => {
  for (const label of ["Add this setting", "New tune", "Add this setting"]) await press(label);
  await new Promise(done => setTimeout(done, 1000));
})()`);

// Waits for any color that's fading to get there.
const faded = `Promise.allSettled(document.getAnimations()
  .filter(it => it instanceof CSSTransition).map(it => it.finished))`;

async function openFirstTune(theme, forcedColors = "active") {
  const features = [
    { name: "prefers-color-scheme", value: theme },
    { name: "forced-colors", value: forcedColors },
  ];
  await chromium.command("Emulation.setEmulatedMedia", { features });
  await chromium.openAndRun(`waitFor(".tune-list li + li")
    .then(() => waitFor(".open")).then(first => first.click())
    .then(() => waitFor(".open[aria-current]")).then(() => ${faded}).then(() => {})`);
}

const usualColors = {
  light: ["rgb(246, 226, 174)", "rgb(105, 98, 89)"],
  dark: ["rgb(87, 69, 42)", "rgb(169, 164, 155)"],
};

for (const theme of ["light", "dark"]) {
  test(`with forced ${theme} colors, the open tune is legible, and stands out`, async () => {
    await openFirstTune(theme);
    assert.equal(await chromium.run(`texts(".open :is(b, small)").length`), 4);
    assert.deepEqual(await chromium.run(`hardToRead(".open :is(b, small)")`), []);
    assert.ok((await chromium.run(`contrastOfGrounds(".open")`)) >= 3);
  });

  test(`without them, it has its usual ${theme} colors`, async () => {
    await openFirstTune(theme, "none");
    const colors = await chromium.run(`waitFor(".open[aria-current]").then(open =>
      [getComputedStyle(open).backgroundColor, getComputedStyle(open.querySelector("small")).color])`);
    assert.deepEqual(colors, usualColors[theme]);
  });
}
