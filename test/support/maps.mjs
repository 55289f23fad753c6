// Large maps, for the page to find in its storage.

// "Once a blow" is left out, so that a discovery has something to announce too.
const rhythms = ["still", "rattle", "limp", "waltz", "phrase", "every_other", "drift", "clatter"];

// Regions at different settings, no further than `reach` steps from the opening one.
export function scatterRegions(count, reach = 120) {
  let seed = 1;
  const below = limit => (seed = (seed * 48_271) % 2_147_483_647) % limit;
  const finds = new Map();
  while (finds.size < count) {
    const setting = { speed: 120 + below(121), force: below(101) };
    const steps = Math.max(Math.abs(setting.speed - 170), Math.abs(setting.force - 30));
    const pattern = Array.from({ length: 5 }, () => rhythms[below(rhythms.length)]);
    if (0 < steps && steps <= reach) finds.set(JSON.stringify(setting), { setting, pattern });
  }

  return [...finds.values()];
}

export function saveMap(chromium, finds) {
  const text = JSON.stringify(JSON.stringify({ finds }));
  return chromium.openAndRun(`localStorage.setItem("stet-account/:unsent/atlas", ${text})`);
}
