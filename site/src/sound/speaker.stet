// All that the page can ask of a loudspeaker. Tests put a fake in its place, and so hear each
// pitch.
pub port Speaker {
  is_available() -> Bool

  // The string and the keyboards share this one sound, so that only pitch differs in a comparison.
  pluck(hertz: F64, length: Duration)

  // Sustains two tones, which end by themselves. If they're still sounding, they glide instead.
  hold(one_hertz: F64, other_hertz: F64, length: Duration)
  silence()
}
