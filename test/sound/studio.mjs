// This runs inside the page, before the page's own script. It takes over the frames and the audio
// clock, so every run is the same, and notes each sound that's started. The audio nodes are real.
export function installStudio(pitches) {
  let now = 0;
  let context;
  const waitingForFrame = new Map();
  const outputs = new Map();
  const starts = [];
  const stopped = new Set();
  const seenDots = new Set();
  let landings = [];
  let output;

  let requests = 0;
  window.requestAnimationFrame = callback => (waitingForFrame.set(++requests, callback), requests);
  window.cancelAnimationFrame = request => waitingForFrame.delete(request);

  // As in a browser, its clock starts at 0 and runs only once it has been resumed.
  window.AudioContext = class extends OfflineAudioContext {
    state = "suspended";
    currentTime = 0;

    constructor({ sampleRate = 48_000 } = {}) {
      super(2, 6 * sampleRate, sampleRate);
      if (context) throw new Error("the page made a second AudioContext");
      context = this;
    }

    async resume() {
      this.state = "running";
    }
  };

  function spyOn(type, method, note) {
    const real = type.prototype[method];
    type.prototype[method] = function (...args) {
      note(this, ...args);
      return real.apply(this, args);
    };
  }

  spyOn(AudioNode, "connect", (from, to) => outputs.set(from, new Set(outputs.get(from)).add(to)));
  spyOn(AudioScheduledSourceNode, "stop", source => stopped.add(source));
  spyOn(AudioBufferSourceNode, "start", (source, when = 0, ...part) => {
    starts.push({ source, when, part, bookedAt: context.currentTime, state: context.state });
  });

  // Each way from a node to the speakers that doesn't go through the echo.
  function dryPaths(node, volume = 1, pan = 0, isLimited = false) {
    if (node === context.destination) return [{ volume, pan, isLimited }];
    if (node instanceof ConvolverNode) return [];
    const isLimiter = node instanceof DynamicsCompressorNode;
    return [...(outputs.get(node) ?? [])].flatMap(next =>
      dryPaths(next, volume * (node.gain?.value ?? 1), pan + (node.pan?.value ?? 0), isLimiter),
    );
  }

  // How much there is of each voice's pitch, in a sound's first 0.9 seconds.
  function levelsOf(buffer) {
    const samples = buffer.getChannelData(0).subarray(0, 0.9 * buffer.sampleRate);
    return Object.entries(pitches).map(([voice, pitch]) => {
      let along = 0;
      let across = 0;
      samples.forEach((sample, i) => {
        const angle = (2 * Math.PI * pitch * i) / buffer.sampleRate;
        along += sample * Math.cos(angle);
        across += sample * Math.sin(angle);
      });
      return [voice, Math.hypot(along, across)];
    });
  }

  // A sound is known by its samples, and not by what the page meant it to be.
  const voices = new Map();
  function voiceOf(buffer) {
    if (!voices.has(buffer)) voices.set(buffer, levelsOf(buffer).sort((a, b) => b[1] - a[1])[0][0]);
    return voices.get(buffer);
  }

  function describe({ source, part, ...times }) {
    const isRetuned = source.playbackRate.value !== 1 || source.detune.value !== 0;
    const isCut = part.some(seconds => seconds !== undefined) || stopped.has(source);
    const isPlayedWhole = !source.loop && !isRetuned && !isCut;
    return { ...times, voice: voiceOf(source.buffer), dryPaths: dryPaths(source), isPlayedWhole };
  }

  const elements = selector => [...document.querySelectorAll(selector)];

  // A lane of the score has a dot for each landing, and is 30 wide for each blow.
  function readLandings() {
    for (const dot of elements(".lane circle")) {
      const cup = dot.closest("li").className;
      const blows = dot.getAttribute("cx") / 30;
      if (seenDots.has(`${cup} ${blows}`)) continue;
      seenDots.add(`${cup} ${blows}`);
      landings.push({ cup, blows, size: Number(dot.getAttribute("r")) });
    }
  }

  // This comes after whatever the page has queued.
  const settle = () => scheduler.postTask(() => {}, { priority: "background" });

  // Gives the page a frame after this many milliseconds, and returns how many its scripts took.
  async function runFrame(gap) {
    now += gap;
    if (context?.state === "running") context.currentTime += gap / 1000;
    const callbacks = [...waitingForFrame.values()];
    waitingForFrame.clear();
    const start = performance.now();
    const end = scheduler.postTask(() => performance.now(), { priority: "user-blocking" });
    for (const callback of callbacks) callback(now);
    await settle();
    readLandings();
    return (await end) - start;
  }

  async function nudge(steps, less, more) {
    for (let i = 0; i < Math.abs(steps); i++) {
      const event = new KeyboardEvent("keydown", { key: steps < 0 ? less : more, bubbles: true });
      document.querySelector(".pad").dispatchEvent(event);
      await settle();
    }
  }

  window.studio = {
    async record(steps) {
      while (!document.querySelector(".pad")) await settle();
      await steps();
      return { sounds: starts.map(describe), landings, output, regions: elements(".shard").length };
    },

    // Moves the control with the arrow keys, which also starts the driver.
    async drive(speed, force) {
      const readings = elements(".readings dd").map(dd => parseInt(dd.textContent));
      await nudge(speed - readings[0], "ArrowLeft", "ArrowRight");
      await nudge(force - readings[1], "ArrowDown", "ArrowUp");
    },

    async click(label) {
      elements("button").find(button => button.textContent.trim() === label).click();
      await settle();
    },

    // Lets time pass, in frames that take each of these milliseconds in turn.
    async run(seconds, frames = [1000 / 60]) {
      for (let i = 0, end = now + seconds * 1000; now < end; i++) {
        await runFrame(frames[i % frames.length]);
      }
    },

    // Runs until a pattern counts. The frames just after that take as long as their work really did.
    async discover() {
      let work = 0;
      while (!elements(".advice")[0].textContent.includes("on the map")) {
        work = await runFrame(1000 / 60);
      }

      for (let i = 0; i < 4; i++) work = await runFrame(Math.max(work, 1000 / 60));
    },

    suspend() {
      context.state = "suspended";
    },

    forgetLandings() {
      landings = [];
    },

    // Works out what the speakers would play in the first six seconds.
    async render() {
      const sound = await context.startRendering();
      const samples = [...sound.getChannelData(0), ...sound.getChannelData(1)];
      const peak = samples.reduce((most, sample) => Math.max(most, Math.abs(sample)), 0);
      output = { peak, levels: Object.fromEntries(levelsOf(sound)) };
    },
  };
}
