#!/usr/bin/env node
// Puts the built page through accidents that a page test has no step for, in Chromium.
import assert from "node:assert/strict";
import { after, test } from "node:test";
import { setTimeout as sleep } from "node:timers/promises";
import { startChromium } from "./sound/chromium.mjs";
import { saveMap, scatterRegions } from "./sound/maps.mjs";

// This runs inside the page.
function installHelpers() {
  window.nextFrame = () => new Promise(requestAnimationFrame);
  window.waitFor = async selector => {
    while (!document.querySelector(selector)) await nextFrame();
    return document.querySelector(selector);
  };
}

let chromium = await startChromium(process.env.SITE, `(${installHelpers})()`);
after(() => chromium.close());

// The speed, the force and the number of patterns found.
const readings = () =>
  chromium.run(`nextFrame().then(nextFrame).then(() =>
    [...document.querySelectorAll(".readings dd")].map(dd => parseInt(dd.textContent)))`);

// A menu that opens during a drag takes the release, and the page never hears of it.
test("the knob is let go even if the button's release is lost", async () => {
  const pad = await chromium.openAndRun(
    `waitFor(".pad > rect").then(pad => pad.getBoundingClientRect().toJSON())`,
  );
  const at = (speed, force) => ({
    x: pad.left + (pad.width * (speed - 120)) / 120,
    y: pad.bottom - (pad.height * force) / 100,
  });

  await chromium.mouse({ type: "mousePressed", ...at(170, 30), button: "left", clickCount: 1 });
  await chromium.mouse({ type: "mouseMoved", ...at(180, 40), button: "left", buttons: 1 });
  assert.deepEqual((await readings()).slice(0, 2), [180, 40]);
  await chromium.mouse({ type: "mouseMoved", ...at(210, 60), buttons: 0 });
  assert.deepEqual((await readings()).slice(0, 2), [180, 40]);
});

test("a discovery outlasts a crash of the browser", async () => {
  await chromium.openAndRun(`waitFor(".driver-switch").then(button => button.click())`);
  await chromium.run(`waitFor(".shard").then(() => {})`);
  const [, , found] = await readings();
  await sleep(3000);
  chromium = await chromium.crash();
  await chromium.openAndRun(
    `Promise.race([waitFor(".shard"), new Promise(done => setTimeout(done, 20_000))]).then(() => {})`,
  );
  assert.deepEqual(await readings(), [170, 30, found]);
});

test("a discovery on a map of 1,000 regions outlasts one too", async () => {
  const last = `waitFor(".shard:nth-of-type(1001)")`;
  await saveMap(chromium, scatterRegions(1000));
  await chromium.openAndRun(`waitFor(".driver-switch").then(button => button.click())`);
  await chromium.run(`${last}.then(() => {})`);
  const [, , found] = await readings();
  await sleep(3000);
  chromium = await chromium.crash();
  await chromium.openAndRun(
    `Promise.race([${last}, new Promise(done => setTimeout(done, 20_000))]).then(() => {})`,
  );
  assert.deepEqual(await readings(), [170, 30, found]);
});
