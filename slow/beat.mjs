#!/usr/bin/env node
// Measures what a discovery does to the beat, with Chromium's own frames and audio clock. It needs
// a machine that's otherwise idle, and fails if a map of up to 1,000 regions stumbles.
import { setTimeout as sleep } from "node:timers/promises";
import { startChromium } from "../test/sound/chromium.mjs";
import { saveMap, scatterRegions } from "../test/sound/maps.mjs";

const runs = 4;
const secondsPerBlow = 60 / 170;

// This runs inside the page. The first sound that it plays is the hammer's.
function installMeter() {
  const meter = (window.meter = { thuds: [], longestFrame: 0 });
  const start = AudioBufferSourceNode.prototype.start;
  let thud;
  AudioBufferSourceNode.prototype.start = function (when) {
    thud ??= this.buffer;
    if (this.buffer === thud) meter.thuds.push(when);
    start.call(this, when);
  };

  let last;
  requestAnimationFrame(function timeFrame() {
    const now = performance.now();
    if (meter.thuds.length > 3) meter.longestFrame = Math.max(meter.longestFrame, now - last);
    last = now;
    requestAnimationFrame(timeFrame);
  });
}

// Only a real press lets the audio clock run.
async function press(chromium, selector) {
  const box = await chromium.run(
    `document.querySelector("${selector}").getBoundingClientRect().toJSON()`,
  );
  const click = { x: box.x + 20, y: box.y + 10, button: "left", clickCount: 1 };
  for (const type of ["mousePressed", "mouseReleased"]) await chromium.mouse({ type, ...click });
}

// The opening pattern is discovered as the fifth blow is struck.
async function measure(regions) {
  const chromium = await startChromium(process.env.SITE ?? "site/tmp/site", `(${installMeter})()`);
  try {
    await saveMap(chromium, scatterRegions(regions));
    await chromium.openAndRun(`new Promise(done => setTimeout(done, 1500))`);

    // An audio clock that was still starting up would give the page a head start.
    await press(chromium, ".sound-switch");
    await press(chromium, ".sound-switch");
    await sleep(800);
    await press(chromium, ".driver-switch");
    do await sleep(4000);
    while ((await chromium.run("meter.thuds.length")) < 9);

    const drawn = await chromium.run(`document.querySelectorAll(".shard").length`);
    if (drawn !== regions + 1) throw new Error(`there are ${drawn} regions after the discovery`);
    const { thuds, longestFrame } = await chromium.run("meter");
    const errors = thuds.slice(3).map((when, i) => Math.abs(when - thuds[3] - i * secondsPerBlow));
    return { frame: Math.round(longestFrame), stumble: Math.round(1000 * Math.max(...errors)) };
  } finally {
    await chromium.close();
  }
}

for (const regions of [0, 1000, 3000, 10_000]) {
  for (let run = 0; run < runs; run++) {
    const { frame, stumble } = await measure(regions);
    console.log(`${regions} regions: longest frame ${frame} ms, stumble ${stumble} ms`);
    if (regions <= 1000 && stumble !== 0) process.exitCode = 1;
  }
}
