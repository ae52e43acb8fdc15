// What a pitch is called, and how it sounds.
import ./keyboard { Keyboard }

pub const semitone = 100
pub const octave = 1200

const concert_a = 900
const concert_a_hertz = 440.0

// Few fonts have the half-flat and half-sharp signs, so those are written with a fraction.
const quarter_tone_names: List<Text> = [
  "C", "C½♯", "C♯", "D½♭", "D", "D½♯", "E♭", "E½♭", "E", "E½♯", "F", "F½♯",
  "F♯", "G½♭", "G", "G½♯", "A♭", "A½♭", "A", "A½♯", "B♭", "B½♭", "B", "B½♯",
]

// The name of the nearest quarter tone, such as "E½♭".
pub fn note_name(pitch: Int) -> Text {
  grid = Keyboard.twenty_four
  quarter_tone_names[grid.nearest_key(pitch).floor_mod(octave) / grid.step]
}

// That name with its octave's number, in which middle C is "C4".
pub fn key_name(pitch: Int) -> Text {
  "{note_name(pitch)}{4 + Keyboard.twenty_four.nearest_key(pitch).floor_div(octave)}"
}

// That name with any cents that are left over, such as "E½♭4 −8¢".
pub fn exact_name(pitch: Int) -> Text {
  rest = Keyboard.twenty_four.gap(pitch)
  if rest == 0 { key_name(pitch) } else { "{key_name(pitch)} {signed(rest)}¢" }
}

pub fn signed(cents: Int) -> Text {
  if cents > 0 { "+{cents}" } else if cents < 0 { "−{-cents}" } else { "0" }
}

pub fn is_black_key(key: Int) -> Bool { key.floor_mod(octave) is 100 | 300 | 600 | 800 | 1000 }

pub fn hertz(pitch: Int) -> F64 {
  concert_a_hertz * 2.0.pow(F64(pitch - concert_a) / F64(octave))
}

// How many times a second two close pitches swell and fade when they sound together.
pub fn beat_rate(one: Int, other: Int) -> F64 { (hertz(one) - hertz(other)).abs() }

// The distance from each pitch to the next.
pub fn intervals(pitches: [Int]) -> List<Int> {
  claim result.size == max(pitches.size - 1, 0)
  claim every i in 0..result.size { pitches[i] + result[i] == pitches[i + 1] }

  List.filled_by(max(pitches.size - 1, 0), i => pitches[i + 1] - pitches[i])
}
