// Makes the doorbell's sound from sine waves. There are no recordings.
import browser
import ./rules/tune { Chime }

pub port Speaker {
  strike(chime: Chime)

  // A dull tap, which keeps time for a gap in a tune.
  knock()
}

// E, D, B, A and G. These are a pentatonic scale, so they sound well in any order.
table hertz(chime: Chime) -> F64 {
  1 => 659.26
  2 => 587.33
  3 => 493.88
  4 => 440.0
  5 => 392.0
}

data Partial { ratio: F64, loudness: F64, seconds: F64 }

// A metal bar rings at 2.76, 5.40 and 8.93 times its note, and the higher ones die first. The
// second partial is slightly out of tune with the first, which makes the note shimmer.
const bar = [
  Partial { ratio: 1.0, loudness: 0.2, seconds: 3.0 },
  Partial { ratio: 1.004, loudness: 0.07, seconds: 2.4 },
  Partial { ratio: 2.0, loudness: 0.03, seconds: 1.6 },
  Partial { ratio: 2.76, loudness: 0.06, seconds: 0.9 },
  Partial { ratio: 5.4, loudness: 0.03, seconds: 0.35 },
  Partial { ratio: 8.93, loudness: 0.015, seconds: 0.12 },
]

const wood = [
  Partial { ratio: 1.0, loudness: 0.16, seconds: 0.09 },
  Partial { ratio: 2.3, loudness: 0.06, seconds: 0.05 },
]

// A browser allows sound only after a click or a key press, so this is made for the first note.
var output: DynamicsCompressorNode? = none

pub data WebAudio {}

pub WebAudio is Speaker {
  fn strike(self, chime: Chime) { sound(bar, hertz(chime), pan: F64(chime - 3) * 0.2) }
  fn knock(self) { sound(wood, 190.0, pan: 0.0) }
}

fn sound(partials: [Partial], pitch: F64, pan: F64 = 0.0) {
  if @output is none and window.supports("AudioContext") { @output = open_output() }
  limiter = @output else return
  context = limiter.context
  if context.state != :running and context.as<AudioContext>() is some(paused) { wake(paused) }

  panner = StereoPannerNode(context, pan: pan)
  panner.connect(limiter)
  for partial in partials { play_partial(partial, pitch, panner) }
}

// Many notes ring on at once, so they go through a compressor, which keeps them from clipping. Its
// default knee is too soft for that.
fn open_output() -> DynamicsCompressorNode {
  context = AudioContext()
  limiter = DynamicsCompressorNode(context, threshold: -3, knee: 0, ratio: 20)
  limiter.connect(context.destination)
  limiter
}

// A phone pauses the sound for a call, or when the page is put away.
action wake(context: AudioContext) {
  overlap if running

  await context.resume() catch _ { return }
}

fn play_partial(partial: Partial, pitch: F64, into: AudioNode) {
  now = into.context.current_time
  wave = OscillatorNode(into.context, frequency: pitch * partial.ratio)
  volume = GainNode(into.context, gain: 0)
  volume.gain.set_value_at_time(0, now)
  volume.gain.linear_ramp_to_value_at_time(partial.loudness, now + 0.004)
  volume.gain.exponential_ramp_to_value_at_time(0.0001, now + partial.seconds)
  wave.connect(volume)
  volume.connect(into)
  wave.start(now)
  wave.stop(now + partial.seconds)
}
