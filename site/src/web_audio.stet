// The speaker that a browser has.
import browser
import ./cups { Cup }
import ./shelf { Blow, Landing }
import ./speaker { Speaker }
import ./synth { sample_rate }

// A sound, and its place between the ears.
data Voice { sound: AudioBuffer, output: AudioNode }
data Studio { context: AudioContext, hammer: Voice, cups: List<Voice> }

var studio: Studio? = none

// It starts out so late that the first frame has to set it.
var offset = -F64.infinity()

pub data WebAudio {}

pub WebAudio is Speaker {
  fn wake(self) {
    if web_audio.studio is none and window.supports("AudioContext") {
      web_audio.studio = build_studio()
    }

    if web_audio.studio is some(open) { resume(open.context) }
  }

  fn keep_time(self, time: Int, quiet_until: Int) {
    open = web_audio.studio else return
    web_audio.offset = speaker.clock_offset(
      web_audio.offset,
      F64(time) / 1e9,
      F64(quiet_until) / 1e9,
      open.context.current_time,
    )
  }

  fn thud(self, blow: Blow) {
    open = web_audio.studio else return
    volume = 0.08 + 0.005 * F64(blow.force)
    book(open.context, open.hammer, audio_time(blow.time), volume)
  }

  fn chime(self, landing: Landing) {
    open = web_audio.studio else return
    volume = 0.02 + 0.5 * landing.strength().pow(1.5)
    book(open.context, open.cups[Int(landing.cup)], audio_time(landing.time), volume)
  }
}

fn audio_time(time: Int) -> F64 { F64(time) / 1e9 + @offset }

// If the browser refuses, the next press asks again.
action resume(context: AudioContext) {
  restart if running

  await context.resume() catch _ {}
}

fn book(context: AudioContext, voice: Voice, time: F64, volume: F64) {
  // A suspended context would save its sounds up, and play them all at once.
  if context.state != :running { return }
  source = AudioBufferSourceNode(context, buffer: voice.sound)
  gain = GainNode(context, gain: volume)
  source.connect(gain)
  gain.connect(voice.output)
  source.start(time)
}

fn build_studio() -> Studio {
  context = AudioContext(sample_rate: sample_rate)
  room = build_room(context)
  cups =
    Cup.all.map(cup => build_voice(context, room, synth.chime(cup), F64(cup.position - 45) / 65.0))
  Studio { context, hammer: build_voice(context, room, synth.thud(), -0.4), cups }
}

// Adds an echo, and keeps a clatter of cups from clipping.
fn build_room(context: AudioContext) -> AudioNode {
  input = GainNode(context)
  echo = ConvolverNode(context, buffer: buffer_of([synth.echo(1), synth.echo(2)]))
  echo_level = GainNode(context, gain: 0.35)
  limiter = DynamicsCompressorNode(context, threshold: -9, knee: 6, ratio: 16, attack: 0.001)
  input.connect(limiter)
  input.connect(echo)
  echo.connect(echo_level)
  echo_level.connect(limiter)
  limiter.connect(context.destination)
  input
}

fn build_voice(context: AudioContext, room: AudioNode, samples: List<F32>, pan: F64) -> Voice {
  output = StereoPannerNode(context, pan: pan)
  output.connect(room)
  Voice { sound: buffer_of([samples]), output }
}

fn buffer_of(channels: [List<F32>]) -> AudioBuffer {
  buffer = AudioBuffer(
    length: channels[0].size,
    number_of_channels: channels.size,
    sample_rate: sample_rate,
  )
  for channel, samples in channels { buffer.copy_to_channel(samples, channel) }
  buffer
}
