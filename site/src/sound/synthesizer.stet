// The real Speaker, which makes its tones with Web Audio.
import browser
import ./speaker { Speaker }

// An exponential fade can't reach zero, so it aims for this.
const inaudible = 0.0005

type Output { context: AudioContext, volume: GainNode }
type HeldTones { one: OscillatorNode, other: OscillatorNode, volume: GainNode }

// A browser allows sound only after a click or a key press, so these are made on first use.
var output: Output? = none
var held: HeldTones? = none

pub data Synthesizer {}

pub Synthesizer is Speaker {
  fn is_available(self) -> Bool { window.supports("AudioContext") }

  fn pluck(self, hertz: F64, length: Duration) {
    pluck_string(open_output(), hertz, seconds(length))
  }

  fn hold(self, one_hertz: F64, other_hertz: F64, length: Duration) {
    hold_tones(open_output(), one_hertz, other_hertz, seconds(length))
  }

  fn silence(self) { fade_out() }
}

fn seconds(length: Duration) -> F64 { F64(length.ms()) / 1000.0 }

fn open_output() -> Output {
  out = @output else new_output(AudioContext())
  @output = out
  if out.context.state != :running { wake(out.context) }
  out
}

fn new_output(context: AudioContext) -> Output {
  volume = GainNode(context)
  volume.connect(context.destination)
  Output { context, volume }
}

// If the browser refuses, the figures go on in silence, and the next note asks again.
action wake(context: AudioContext) {
  restart if running

  await context.resume() catch _ { return }
}

// Whatever is sounding fades with the old output, so that a later note can't bring it back.
fn fade_out() {
  out = @output else return
  now = out.context.current_time
  out.volume.gain.set_target_at_time(0, now, 0.015)
  if @held is some(tones) {
    tones.one.stop(now + 0.2)
    tones.other.stop(now + 0.2)
  }

  @held = none
  @output = new_output(out.context)
}

// A bright wave whose overtones die away first sounds like a plucked string.
fn pluck_string(out: Output, hertz: F64, length: F64) {
  // Starting a moment ahead keeps the attack from being cut short, which would click.
  onset = out.context.current_time + 0.015
  end = onset + length + 0.7
  wave = OscillatorNode(out.context, frequency: hertz, type: :sawtooth)

  damper = BiquadFilterNode(out.context, type: :lowpass)
  damper.frequency.set_value_at_time(hertz * 9.0, onset)
  damper.frequency.set_target_at_time(hertz * 2.2, onset, 0.09)

  volume = GainNode(out.context, gain: 0)
  volume.gain.set_value_at_time(0, onset)
  volume.gain.linear_ramp_to_value_at_time(0.3, onset + 0.006)
  volume.gain.exponential_ramp_to_value_at_time(0.07, onset + length)
  volume.gain.exponential_ramp_to_value_at_time(inaudible, end)

  wave.connect(damper)
  damper.connect(volume)
  volume.connect(out.volume)
  wave.start(onset)
  wave.stop(end)
}

fn hold_tones(out: Output, one_hertz: F64, other_hertz: F64, length: F64) {
  tones = @held else start_tones(out, one_hertz, other_hertz)
  @held = tones

  now = out.context.current_time
  tones.one.frequency.set_target_at_time(one_hertz, now, 0.008)
  tones.other.frequency.set_target_at_time(other_hertz, now, 0.008)
  tones.volume.gain.cancel_scheduled_values(now)
  tones.volume.gain.set_target_at_time(0.12, now, 0.03)
  tones.volume.gain.set_target_at_time(0, now + length, 0.1)
}

fn start_tones(out: Output, one_hertz: F64, other_hertz: F64) -> HeldTones {
  volume = GainNode(out.context, gain: 0)
  volume.connect(out.volume)
  one = OscillatorNode(out.context, frequency: one_hertz, type: :triangle)
  other = OscillatorNode(out.context, frequency: other_hertz, type: :triangle)
  for wave in [one, other] {
    wave.connect(volume)
    wave.start()
  }

  HeldTones { one, other, volume }
}
