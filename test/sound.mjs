#!/usr/bin/env node
// Plays the built page in Chromium, and checks what it hands to Web Audio against the landings
// that it draws. A page test can't do that, since its fake takes the place of web_audio.stet.
import assert from "node:assert/strict";
import { after, test } from "node:test";
import { installStudio } from "./sound/studio.mjs";
import { startChromium } from "./support/chromium.mjs";
import { saveMap, scatterRegions } from "./support/maps.mjs";

// In hertz, and the cups from left to right.
const pitches = { hammer: 49, mug: 392, willow: 880, celadon: 587.33, rose: 987.77, gilt: 1318.51 };
const cups = Object.keys(pitches).slice(1);

const preamble = `(${installStudio})(${JSON.stringify(pitches)})`;
const chromium = await startChromium(process.env.SITE, preamble);
after(() => chromium.close());

// `steps` runs inside a fresh page.
const play = steps => chromium.openAndRun(`studio.record(${steps})`);

const soundsOf = (voice, { sounds }) => sounds.filter(sound => sound.voice === voice);

// The first blow is struck after half a second.
const secondsAt = (blows, speed) => 0.5 + ((blows - 1) * 60) / speed;

// Checks that there's one chime for each landing, in its cup's voice, and pairs them up.
function pairChimes(take) {
  return cups.flatMap(cup => {
    const landings = take.landings.filter(landing => landing.cup === cup);
    const chimes = soundsOf(cup, take);
    assert.ok(landings.length > 0, `the ${cup} never landed`);
    assert.equal(chimes.length, landings.length, `the ${cup}'s chimes don't match its landings`);
    return landings.map((landing, i) => ({ landing, chime: chimes[i] }));
  });
}

// To a tenth of a millisecond, which is less than a tick.
function assertInTime(take, speed) {
  const thuds = soundsOf("hammer", take);
  const start = thuds[0].when - secondsAt(1, speed);
  const assertAt = (sound, blows) => {
    const error = sound.when - start - secondsAt(blows, speed);
    assert.ok(Math.abs(error) < 1e-4, `the ${sound.voice} is ${error} s out, at blow ${blows}`);
  };

  thuds.forEach((thud, i) => assertAt(thud, i + 1));
  for (const { landing, chime } of pairChimes(take)) assertAt(chime, landing.blows);
}

function assertPrompt({ sounds }, longestWait) {
  for (const { voice, when, bookedAt } of sounds) {
    const wait = when - bookedAt;
    assert.ok(0 < wait && wait < longestWait, `the ${voice} is booked ${wait} s ahead`);
  }
}

test("each landing is booked once, in its cup's voice and at its own time", async () => {
  const take = await play(async () => {
    await studio.drive(220, 56);
    await studio.run(5);
    await studio.click("Stop the driver");
    await studio.run(3);
  });

  assert.equal(soundsOf("hammer", take).length, 17);
  assertInTime(take, 220);
  assertPrompt(take, 0.05);
  for (const sound of take.sounds) {
    assert.ok(sound.isPlayedWhole, `the ${sound.voice} is looped, cut or retuned`);
    assert.equal(sound.dryPaths.length, 1, `the ${sound.voice} needs one way to the speakers`);
    assert.ok(sound.dryPaths[0].isLimited, `the ${sound.voice} doesn't end at the limiter`);
  }
});

test("a harder landing is louder, and each cup is heard where it stands", async () => {
  const take = await play(async () => {
    await studio.drive(220, 56);
    await studio.run(3);
  });

  const softestFirst = pairChimes(take).sort((a, b) => a.landing.size - b.landing.size);
  const volumes = softestFirst.map(({ chime }) => chime.dryPaths[0].volume);
  assert.deepEqual(volumes, volumes.toSorted((a, b) => a - b));
  assert.ok(volumes[0] > 0.01 && volumes.at(-1) > 4 * volumes[0]);

  const pans = cups.map(cup => soundsOf(cup, take)[0].dryPaths[0].pan);
  assert.ok(pans[0] < 0 && pans[4] > 0 && pans.slice(1).every((pan, i) => pan > pans[i]));
});

test("uneven frames don't disturb the rhythm", async () => {
  const take = await play(async () => {
    await studio.click("Start the driver");
    await studio.run(4, [16, 16, 7, 40, 16, 33, 4]);
  });

  assertInTime(take, 170);
  assertPrompt(take, 0.05);
});

// At this setting, the cups are all down again by the middle of each half-second blow.
test("a slow frame doesn't disturb the rhythm, unless it makes a sound late", async () => {
  const take = await play(async () => {
    await studio.drive(120, 20);
    await studio.run(0.85);
    for (const slow of [50, 70, 95]) {
      await studio.run(0.001, [slow]);
      await studio.run(0.49 - slow / 1000);
    }
  });

  assertInTime(take, 120);
  assertPrompt(take, 0.05);
});

test("nothing is late, lost or repeated after slow frames, a hidden tab or a rest", async () => {
  const take = await play(async () => {
    await studio.click("Start the driver");
    await studio.run(1.5);
    await studio.run(2, [90, 16, 250]);
    await studio.run(60, [60_000]);
    await studio.run(1);
    await studio.click("Stop the driver");
    await studio.run(5);
    await studio.click("Start the driver");
    await studio.run(2);
  });

  assert.ok(pairChimes(take).some(({ chime }) => chime.when > 70));
  assertPrompt(take, 0.15);
});

test("a suspended browser gets no sound until the next press, and no backlog", async () => {
  const take = await play(async () => {
    await studio.click("Start the driver");
    await studio.run(0.1);
    studio.suspend();
    await studio.run(2);
    studio.forgetLandings();
    await studio.drive(170, 31);
    await studio.run(2);
  });

  assert.ok(take.sounds.every(sound => sound.state === "running"));
  pairChimes(take);
  assertPrompt(take, 0.05);
});

test("a pause is silent, and Resume wakes the sound with nothing late, lost or repeated", async () => {
  const take = await play(async () => {
    await studio.drive(220, 56);
    await studio.click("Stop the driver");
    await studio.click("Add this setting");
    await studio.click("Play");
    await studio.run(1.5);
    await studio.click("Pause");
    await studio.run(5);
    studio.suspend();
    await studio.click("Resume");
    await studio.run(5);
  });

  const thuds = soundsOf("hammer", take);
  assert.equal(thuds.length, 8);
  assert.ok(thuds[2].when < 1.55 && 6.5 < thuds[3].when && thuds[3].when < 7.5);
  assert.ok(take.sounds.every(({ when }) => when < 1.55 || when > 6.5));
  pairChimes(take);
  assertPrompt(take, 0.05);
});

test("the speakers give the notes of the cups that hop, and no others", async () => {
  const { output } = await play(async () => {
    await studio.drive(130, 12);
    await studio.run(1.5);
    await studio.render();
  });

  const { mug, celadon, willow, rose, gilt } = output.levels;
  assert.ok(Math.min(mug, celadon) > 5 * Math.max(willow, rose, gilt), JSON.stringify(output));
});

test("the wildest clatter is loud, and doesn't clip", async () => {
  const { output } = await play(async () => {
    await studio.drive(240, 100);
    await studio.run(5);
    await studio.render();
  });

  assert.ok(0.3 < output.peak && output.peak < 1, `the peak is ${output.peak}`);
});

// This goes by real time, which a busy machine can take away. So it has three tries, and a page
// that's too slow fails them all.
async function assertSteadyDiscovery(finds, regionsAfter, tries = 3) {
  await saveMap(chromium, finds);
  const take = await play(async () => {
    await studio.click("Start the driver");
    await studio.discover();
    await studio.run(1);
  });

  assert.equal(take.regions, regionsAfter);
  try {
    assertInTime(take, 170);
  } catch (stumble) {
    if (tries === 1) throw stumble;
    return assertSteadyDiscovery(finds, regionsAfter, tries - 1);
  }

  assertPrompt(take, 0.05);
}

test("the chimes keep their places after a discovery on a map of 1,000 regions", () =>
  assertSteadyDiscovery(scatterRegions(1000), 1001));

test("the chimes keep their places after a discovery that has 1,000 neighbors", () =>
  assertSteadyDiscovery(scatterRegions(1000, 16), 1001));

test("the chimes keep their places after a second pattern is found at a region's setting", () => {
  const rival = { setting: { speed: 170, force: 30 }, pattern: Array(5).fill("limp") };
  return assertSteadyDiscovery([rival, ...scatterRegions(999)], 1000);
});
