#!/usr/bin/env node
// Puts the built page through accidents that a page test has no step for, in Chromium.
import assert from "node:assert/strict";
import { after, test } from "node:test";
import { setTimeout as sleep } from "node:timers/promises";
import { startChromium } from "./support/chromium.mjs";
import { installHelpers } from "./support/helpers.mjs";
import { saveMap, scatterRegions } from "./support/maps.mjs";

let chromium = await startChromium(process.env.SITE, `(${installHelpers})()`);
after(() => chromium.close());

// The speed, the force and the number of patterns found.
const readings = () =>
  chromium.run(`nextFrame().then(nextFrame).then(() =>
    [...document.querySelectorAll(".readings dd")].map(dd => parseInt(dd.textContent)))`);

// A menu that opens during a drag takes the release, and the page never hears of it.
test("the knob is let go even if the button's release is lost", async () => {
  const pad = await chromium.openAndRun(
    `waitFor(".pad > rect").then(pad => pad.getBoundingClientRect().toJSON())`,
  );
  const at = (speed, force) => ({
    x: pad.left + (pad.width * (speed - 120)) / 120,
    y: pad.bottom - (pad.height * force) / 100,
  });

  await chromium.mouse({ type: "mousePressed", ...at(170, 30), button: "left", clickCount: 1 });
  await chromium.mouse({ type: "mouseMoved", ...at(180, 40), button: "left", buttons: 1 });
  assert.deepEqual((await readings()).slice(0, 2), [180, 40]);
  await chromium.mouse({ type: "mouseMoved", ...at(210, 60), buttons: 0 });
  assert.deepEqual((await readings()).slice(0, 2), [180, 40]);
});

// Makes a discovery on a map that has this many regions, and kills the browser three seconds later.
async function assertDiscoveryOutlastsCrash(regions) {
  const discovery = `waitFor(".shard:nth-of-type(${regions + 1})")`;
  if (regions > 0) await saveMap(chromium, scatterRegions(regions));
  await chromium.openAndRun(`waitFor(".driver-switch").then(button => button.click())`);
  await chromium.run(`${discovery}.then(() => {})`);
  const [, , found] = await readings();
  await sleep(3000);
  chromium = await chromium.crash();
  await chromium.openAndRun(
    `Promise.race([${discovery}, new Promise(done => setTimeout(done, 20_000))]).then(() => {})`,
  );
  assert.deepEqual(await readings(), [170, 30, found]);
}

test("a first discovery outlasts a crash of the browser", () => assertDiscoveryOutlastsCrash(0));

test("a discovery on a map of 1,000 regions outlasts a crash of the browser", () =>
  assertDiscoveryOutlastsCrash(1000));

test("edits in two tabs, and clearing the map, outlast a crash", async () => {
  const addStep = `press("Add this setting")`;
  await saveMap(chromium, scatterRegions(3));
  await chromium.openAndRun(addStep);
  const second = await chromium.openTab();
  await second.openAndRun(`${addStep}.then(() => ${addStep})`);
  await sleep(1000);

  await second.run(addStep);
  await chromium.show();
  await chromium.run(`${addStep}.then(() => press("Play")).then(() => press("Clear the map"))`);
  await chromium.run(`press("Clear")`);
  await sleep(3000);
  chromium = await chromium.crash();

  // What a crash took from the map comes back a moment after the page opens.
  await chromium.openAndRun(`waitFor(".tune-list li").then(() => {})`);
  await sleep(2000);
  assert.deepEqual(await chromium.run(`texts(".tune-list li small, .shard, .driver-switch")`), [
    "Start the driver",
    "2 steps, 5.6 seconds",
    "3 steps, 8.5 seconds",
  ]);
});

test("a link that the browser won't copy is shown, and opens its tune", async () => {
  const shownLink = `waitFor(".address input").then(field => field.value)`;
  await chromium.openAndRun(`
    navigator.clipboard.writeText = () => Promise.reject(new DOMException("", "NotAllowedError"));
    document.execCommand = () => false;
    press("Add this setting").then(() => press("Copy link"))`);
  const first = await chromium.run(shownLink);

  // It follows the tune, so it's never a link to an earlier version.
  const link = await chromium.run(`press("Add this setting").then(() => ${shownLink})`);
  assert.notEqual(link, first);
  const friend = await chromium.openTab();
  const shown = `waitFor(".tile").then(() => texts(".title > *, .tile b"))`;
  assert.deepEqual(await friend.openAndRun(shown, link), [
    "Untitled",
    "5.6 seconds",
    "Keep",
    "170 at 30%",
    "170 at 30%",
  ]);
});

// A browser gives a broad fingertip's tap to any button that the tip's edge touches.
test("a fingertip on a notice doesn't press a button that peeps out above it", async () => {
  const phone = await chromium.openTab();
  const screen = { width: 390, height: 800, deviceScaleFactor: 1, mobile: true };
  await phone.command("Emulation.setDeviceMetricsOverride", screen);
  await phone.command("Emulation.setTouchEmulationEnabled", { enabled: true });
  await phone.openAndRun(`(async () => {
    navigator.clipboard.writeText = async () => {};
    for (let i = 0; i < 8; i++) await press("Add this setting");
  })()`);

  // Shows 20 pixels of "Remove step 2" above the notice, and taps this far below the notice's edge.
  async function tapBelowEdge(pixels, radius) {
    const { x, y } = await phone.run(`(async () => {
      await press("Copy link");
      const notice = await waitFor(".pinned");
      const button = document.querySelector("[aria-label='Remove step 2']");
      scrollBy(0, button.getBoundingClientRect().y + 20 + notice.offsetHeight - innerHeight);
      return { x: button.getBoundingClientRect().x + 18, y: notice.getBoundingClientRect().y };
    })()`);
    await sleep(600);
    const touchPoints = [{ x, y: y + pixels, radiusX: radius, radiusY: radius }];
    await phone.command("Input.dispatchTouchEvent", { type: "touchStart", touchPoints });
    await phone.command("Input.dispatchTouchEvent", { type: "touchEnd", touchPoints: [] });
    await sleep(600);
    return phone.run(`texts(".tile").length`);
  }

  for (const radius of [12, 20]) {
    for (const pixels of [3, 8]) assert.equal(await tapBelowEdge(pixels, radius), 8);
  }

  // One that's on the button presses it, and so does one that just misses it in the open.
  assert.equal(await tapBelowEdge(-10, 12), 7);
  assert.equal(await tapBelowEdge(-23, 12), 6);
});
