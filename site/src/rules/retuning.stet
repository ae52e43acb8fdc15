// Which of a phrase's notes a keyboard would have to be retuned for.
import ./keyboard { Keyboard, falls_on, has_key }
import ./phrase { Note, Phrase }
import ./scale { Scale }

// No note is more than 50 cents from a key, so a larger tolerance would change nothing.
pub type Tolerance = Int where 0 <= it <= 50

// A note that's exactly at the tolerance is within it.
pub fn is_beyond(pitch: Int, keyboard: Keyboard, tolerance: Tolerance) -> Bool {
  keyboard.gap(pitch).abs() > tolerance
}

spec fn no_key_will_do(pitch: Int, keyboard: Keyboard, tolerance: Int) -> Bool {
  every key: Int {
    if has_key(keyboard, key) { (pitch - key).abs() > tolerance }
  }
}

// The pitches that are beyond the tolerance, once each, from low to high.
pub fn pitches_to_retune(phrase: Phrase, keyboard: Keyboard, tolerance: Tolerance) -> List<Int> {
  claim every note in phrase.notes {
    result.has(note.pitch) == no_key_will_do(note.pitch, keyboard, tolerance)
  }

  claim every pitch in result {
    any note in phrase.notes { note.pitch == pitch }
  }

  claim every i in 1..result.size { result[i - 1] < result[i] }

  var found = List<Int>()
  for note in phrase.notes {
    invariant every i in 0..found.size {
      every j in 0..i { found[j] != found[i] }
    }

    if is_beyond(note.pitch, keyboard, tolerance) and not found.has(note.pitch) {
      found.push(note.pitch)
    }
  }

  found.sorted()
}

// The phrase as the keyboard plays it once it has been given the listed pitches.
pub fn after_retuning(phrase: Phrase, keyboard: Keyboard, tolerance: Tolerance) -> Phrase {
  // Whoever follows the list never hears a note that's further out than they said they'd accept.
  claim result.notes.size == phrase.notes.size
  claim every i in 0..phrase.notes.size {
    (result.notes[i].pitch - phrase.notes[i].pitch).abs() <= tolerance
  }

  listed = pitches_to_retune(phrase, keyboard, tolerance)
  Phrase {
    notes: phrase.notes.map(note => {
      if listed.has(note.pitch) {
        note
      } else {
        Note { ..note, pitch: keyboard.nearest_key(note.pitch) }
      }
    }),
  }
}

spec fn are_rivals(one: Int, other: Int, keyboard: Keyboard) -> Bool {
  one != other and keyboard.nearest_key(one) == keyboard.nearest_key(other)
}

spec fn is_crowded(key: Int, phrase: Phrase, keyboard: Keyboard) -> Bool {
  any one in phrase.notes {
    any other in phrase.notes {
      are_rivals(one.pitch, other.pitch, keyboard) and keyboard.nearest_key(one.pitch) == key
    }
  }
}

// The keys that are nearest to two different notes, which no retuning of that one key can serve.
pub fn crowded_keys(phrase: Phrase, keyboard: Keyboard) -> List<Int> {
  claim every key: Int { result.has(key) == is_crowded(key, phrase, keyboard) }
  claim every i in 1..result.size { result[i - 1] < result[i] }

  pitches = phrase.pitches().sorted()
  var keys = List<Int>()
  for i in 1..pitches.size {
    invariant every at in 1..keys.size { keys[at - 1] < keys[at] }
    invariant every found in keys { found <= keyboard.nearest_key(pitches[i - 1]) }

    // Comparing neighbors is enough, since a pitch between two that share a key falls on it too.
    invariant every high in 0..min(i, pitches.size) {
      every low in 0..high {
        if are_rivals(pitches[low], pitches[high], keyboard) {
          keys.has(keyboard.nearest_key(pitches[high]))
        }
      }
    }

    key = keyboard.nearest_key(pitches[i])
    is_shared = pitches[i - 1] != pitches[i] and keyboard.nearest_key(pitches[i - 1]) == key
    if is_shared and not keys.has(key) { keys.push(key) }
  }

  keys
}

// The page's warning speaks of two notes, and three of a scale's notes never fall on one key.
pub proof fn no_key_has_three_notes(scale: Scale, home: Int, keyboard: Keyboard) {
  spec pitches = scale.pitches(home)
  claim every low in 0..8 {
    every high in low + 2..8 { not are_rivals(pitches[low], pitches[high], keyboard) }
  }
}
