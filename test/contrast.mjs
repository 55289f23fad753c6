#!/usr/bin/env node
// Reads the built page in Chromium with forced colors, which a page test can't turn on.
import assert from "node:assert/strict";
import { test } from "node:test";
import { startChromium } from "./support/chromium.mjs";
import { installHelpers } from "./support/helpers.mjs";

// This runs inside the page.
function installMeter() {
  const pen = new OffscreenCanvas(1, 1).getContext("2d", { willReadFrequently: true });

  // The luminance of these colors, each painted over the one before.
  function luminance(colors) {
    for (const color of ["white", ...colors]) {
      pen.fillStyle = color;
      pen.fillRect(0, 0, 1, 1);
    }

    const [red, green, blue] = [...pen.getImageData(0, 0, 1, 1).data]
      .map(level => level / 255)
      .map(level => (level <= 0.04045 ? level / 12.92 : ((level + 0.055) / 1.055) ** 2.4));
    return 0.2126 * red + 0.7152 * green + 0.0722 * blue;
  }

  function ratio(one, other) {
    const levels = [luminance(one) + 0.05, luminance(other) + 0.05];
    return Math.max(...levels) / Math.min(...levels);
  }

  const ground = element =>
    element ? [...ground(element.parentElement), getComputedStyle(element).backgroundColor] : [];

  // The words of each match whose contrast is less than 4.5 to 1.
  window.hardToRead = selector =>
    [...document.querySelectorAll(selector)]
      .filter(it => [...it.childNodes].some(node => node instanceof Text && node.data.trim()))
      .filter(it => ratio(ground(it), [...ground(it), getComputedStyle(it).color]) < 4.5)
      .map(it => it.textContent);

  window.contrastOfGrounds = selector =>
    ratio(...[...document.querySelectorAll(selector)].map(ground));

  window.waitForFades = async () => {
    const fades = document.getAnimations().filter(it => it instanceof CSSTransition);
    await Promise.allSettled(fades.map(it => it.finished));
  };
}

// Makes two tunes in a new browser, which lasts as long as the test, and opens the first.
async function openFirstTune(t, theme, forcedColors = "active") {
  const preamble = `(${installHelpers})(); (${installMeter})()`;
  const chromium = await startChromium(process.env.SITE, preamble);
  t.after(() => chromium.close());
  const features = [
    { name: "prefers-color-scheme", value: theme },
    { name: "forced-colors", value: forcedColors },
  ];
  await chromium.command("Emulation.setEmulatedMedia", { features });
  await chromium.openAndRun(`(async () => {
    for (const label of ["Add this setting", "New tune", "Add this setting"]) await press(label);
    await waitFor(".tune-list li + li");
    document.querySelector(".open").click();
    await waitFor("li:first-child > .open[aria-current]");
    await waitForFades();
  })()`);
  return chromium;
}

// Each of these brings up more words, after the one before.
const scenes = [
  `press("Play").then(() => waitFor(".waiting"))`,
  `waitFor(".tile[aria-current]").then(() => waitFor(".toasts > *"))`,
  `press("Copy link").then(() => waitFor(".pinned, .address"))`,
  `waitFor(".open + button").then(bin => bin.click()).then(() => waitFor("dialog"))`,
];

// The open tune's background, and the color of the line below its name.
const usualColors = {
  light: ["rgb(246, 226, 174)", "rgb(105, 98, 89)"],
  dark: ["rgb(87, 69, 42)", "rgb(169, 164, 155)"],
};

for (const theme of ["light", "dark"]) {
  test(`with forced ${theme} colors, the open tune is legible, and stands out`, async t => {
    const chromium = await openFirstTune(t, theme);
    assert.equal(await chromium.run(`texts(".open :is(b, small)").length`), 4);
    assert.deepEqual(await chromium.run(`hardToRead(".open :is(b, small)")`), []);
    assert.ok((await chromium.run(`contrastOfGrounds(".open")`)) >= 3);
  });

  // Forced colors leave a picture's words alone, and dim a disabled button's.
  test(`with forced ${theme} colors, all of the page's words are legible`, async t => {
    const chromium = await openFirstTune(t, theme);
    const words = "body :not(svg *, :disabled, script)";
    for (const scene of scenes) {
      await chromium.run(`${scene}.then(waitForFades)`);
      assert.deepEqual(await chromium.run(`hardToRead("${words}")`), []);
    }
  });

  test(`without forced colors, the open tune has its usual ${theme} ones`, async t => {
    const chromium = await openFirstTune(t, theme, "none");
    const colors = await chromium.run(`waitFor(".open").then(open =>
      [getComputedStyle(open).backgroundColor, getComputedStyle(open.querySelector("small")).color])`);
    assert.deepEqual(colors, usualColors[theme]);
  });
}
