// A keyboard's pitches are fixed, so it plays each note on whichever key is nearest. Here and
// everywhere else, a pitch is a whole number of cents above middle C.
import json { Json }

// `step` is the number of cents from one key to the next.
pub table Keyboard | step: Int | label: Str {
  twelve           | 100       | "12 steps"
  twenty_four      | 50        | "24 steps"
}

pub Keyboard is Json

// This says where the keys are without using the table, so that the claims check the table too.
pub spec fn has_key(keyboard: Keyboard, pitch: Int) -> Bool {
  keys_in_octave = if keyboard is :twelve { 12 } else { 24 }
  pitch * keys_in_octave % 1200 == 0
}

// No key is nearer to the pitch than this one, and none that's lower is as near.
pub spec fn falls_on(keyboard: Keyboard, pitch: Int, key: Int) -> Bool {
  has_key(keyboard, key) and every other: Int {
    if has_key(keyboard, other) {
      if other < key {
        (pitch - key).abs() < (pitch - other).abs()
      } else {
        (pitch - key).abs() <= (pitch - other).abs()
      }
    }
  }
}

// A pitch that's exactly halfway between two keys goes to the lower one.
pub fn Keyboard.nearest_key(self, pitch: Int) -> Int {
  claim has_key(self, result)
  claim every key: Int {
    if has_key(self, key) { (pitch - result).abs() <= (pitch - key).abs() }
  }

  claim 2 * (result - pitch) < @step

  (pitch + @step / 2 - 1).floor_div(@step) * @step
}

// How far a pitch is above its nearest key. It's negative if the pitch is below.
pub fn Keyboard.gap(self, pitch: Int) -> Int {
  claim falls_on(self, pitch, pitch - result)

  pitch - @nearest_key(pitch)
}

// The pitch that's furthest from its nearest key, or the first of several that tie.
pub fn Keyboard.worst_served(self, pitches: [Int]) -> Int {
  require pitches.size > 0
  claim pitches.has(result)
  claim every pitch in pitches { @gap(pitch).abs() <= @gap(result).abs() }

  pitches.max_by(pitch => @gap(pitch).abs()) else panic("there's at least one pitch")
}

// The essay says these things of the two keyboards.
pub proof fn more_keys_never_miss_by_more(pitch: Int) {
  claim Keyboard.twenty_four.gap(pitch).abs() <= Keyboard.twelve.gap(pitch).abs()
  claim Keyboard.twelve.gap(pitch).abs() <= 50 and Keyboard.twenty_four.gap(pitch).abs() <= 25
}
