#!/usr/bin/env node
// Measures what a discovery does to the beat, with Chromium's own frames and audio clock. It needs
// a machine that's otherwise idle, and fails if a map of up to 1,000 regions stumbles.
import { setTimeout as sleep } from "node:timers/promises";
import { startChromium } from "../test/support/chromium.mjs";
import { saveMap, scatterRegions } from "../test/support/maps.mjs";

const runs = 4;

// The second is a hard one, since a chime is due just after the frame that saves its pattern.
const settings = [{ speed: 170, force: 30 }, { speed: 125, force: 84 }];

// This runs inside the page. The first sound that it plays is the hammer's.
function installMeter() {
  const meter = (window.meter = { thuds: [], longestFrame: 0 });
  const start = AudioBufferSourceNode.prototype.start;
  let thud;
  AudioBufferSourceNode.prototype.start = function (when) {
    thud ??= this.buffer;
    if (this.buffer === thud) meter.thuds.push(when);
    start.call(this, when);
  };

  let last;
  requestAnimationFrame(function timeFrame() {
    const now = performance.now();
    if (meter.thuds.length > 3) meter.longestFrame = Math.max(meter.longestFrame, now - last);
    last = now;
    requestAnimationFrame(timeFrame);
  });
}

// Only a real press lets the audio clock run.
async function press(chromium, selector) {
  const box = await chromium.run(
    `document.querySelector("${selector}").getBoundingClientRect().toJSON()`,
  );
  const click = { x: box.x + 20, y: box.y + 10, button: "left", clickCount: 1 };
  for (const type of ["mousePressed", "mouseReleased"]) await chromium.mouse({ type, ...click });
}

// This runs inside the page, and moves the knob with the arrow keys.
async function moveKnob({ speed, force }) {
  const keys = [...Array(170 - speed).fill("ArrowLeft"), ...Array(force - 30).fill("ArrowUp")];
  for (const key of keys) {
    const event = new KeyboardEvent("keydown", { key, bubbles: true });
    document.querySelector(".pad").dispatchEvent(event);
    await scheduler.yield();
  }
}

const patternsFound = `Number(document.querySelectorAll(".readings dd")[2].textContent)`;

// Each pattern is discovered between the fourth blow and the fourteenth.
async function measure(regions, setting) {
  const secondsPerBlow = 60 / setting.speed;
  const chromium = await startChromium(process.env.SITE ?? "site/tmp/site", `(${installMeter})()`);
  try {
    await saveMap(chromium, scatterRegions(regions));
    await chromium.openAndRun(`new Promise(done => setTimeout(done, 1500))`);

    // An audio clock that was still starting up would give the page a head start.
    await press(chromium, ".sound-switch");
    await press(chromium, ".sound-switch");
    await sleep(800);
    const before = await chromium.run(patternsFound);
    if (regions > 0 && before === 0) throw new Error("the page didn't find the map");
    await press(chromium, ".driver-switch");
    await chromium.run(`(${moveKnob})(${JSON.stringify(setting)})`);
    do await sleep(1000);
    while ((await chromium.run("meter.thuds.length")) < 17);

    if ((await chromium.run(patternsFound)) === before) throw new Error("nothing was discovered");
    const { thuds, longestFrame } = await chromium.run("meter");
    const errors = thuds.slice(3).map((when, i) => Math.abs(when - thuds[3] - i * secondsPerBlow));
    return { frame: Math.round(longestFrame), stumble: Math.round(1000 * Math.max(...errors)) };
  } finally {
    await chromium.close();
  }
}

for (const regions of [0, 1000, 3000, 6000]) {
  for (const setting of settings) {
    const results = [];
    for (let run = 0; run < runs; run++) results.push(await measure(regions, setting));
    const list = name => results.map(result => result[name]).join(", ");
    console.log(`${regions} regions, at ${setting.speed} and ${setting.force}%`);
    console.log(`  longest frames: ${list("frame")} ms; stumbles: ${list("stumble")} ms`);
    if (regions <= 1000 && results.some(({ stumble }) => stumble !== 0)) process.exitCode = 1;
  }
}
