// Which of a phrase's notes a keyboard would have to be retuned for.
import ./keyboard { Keyboard, falls_on, has_key }
import ./phrase { Note, Phrase, has_same_rhythm }
import ./rising { is_rising, low_to_high }
import ./scale { Scale }

// No note is more than 50 cents from a key, so a larger tolerance would change nothing.
pub type Tolerance = Int where 0 <= it <= 50

// A note that's exactly at the tolerance is within it.
pub fn is_beyond(pitch: Int, keyboard: Keyboard, tolerance: Tolerance) -> Bool {
  keyboard.gap(pitch).abs() > tolerance
}

spec fn no_key_will_do(pitch: Int, keyboard: Keyboard, tolerance: Int) -> Bool {
  every key: Int {
    if has_key(keyboard, key) { (pitch - key).abs() > tolerance }
  }
}

// The pitches that are beyond the tolerance, once each, from low to high.
pub fn pitches_to_retune(phrase: Phrase, keyboard: Keyboard, tolerance: Tolerance) -> List<Int> {
  claim every note in phrase.notes {
    result.has(note.pitch) == no_key_will_do(note.pitch, keyboard, tolerance)
  }

  claim every pitch in result {
    any note in phrase.notes { note.pitch == pitch }
  }

  claim is_rising(result)

  low_to_high(phrase.pitches().filter(pitch => is_beyond(pitch, keyboard, tolerance)))
}

// A row of the retuning list. A key is known by the pitch that it had before it was retuned.
pub data Change { key: Int, pitch: Int }

// Gives each pitch that's beyond the tolerance a key of its own.
pub fn retuning_list(phrase: Phrase, keyboard: Keyboard, tolerance: Tolerance) -> List<Change> {
  claim result.map(change => change.pitch) == pitches_to_retune(phrase, keyboard, tolerance)
  claim every change in result { has_key(keyboard, change.key) }
  claim every change in result { not serves_as_it_is(change.key, phrase, keyboard, tolerance) }
  claim every note in phrase.notes {
    result.any(change => change.pitch == note.pitch)
      == no_key_will_do(note.pitch, keyboard, tolerance)
  }

  // Of two listed notes, the higher one is on the higher key.
  claim has_rising_keys(result)

  // It uses the keys that were picked, and passes them around only if they'd be out of order.
  spec first_picks = pick_keys(phrase, keyboard, tolerance)
  claim is_permutation(result.map(change => change.key), first_picks.map(change => change.key))
  claim if has_rising_keys(first_picks) { result == first_picks }

  in_key_order(pick_keys(phrase, keyboard, tolerance))
}

// Deals the same keys out again, from low to high.
fn in_key_order(picks: [Change]) -> List<Change> {
  proved require every i in 0..picks.size {
    every j in 0..i { picks[j].key != picks[i].key }
  }

  claim result.map(change => change.pitch) == picks.map(change => change.pitch)
  claim is_permutation(result.map(change => change.key), picks.map(change => change.key))
  claim every change in result {
    any pick in picks { pick.key == change.key }
  }

  claim has_rising_keys(result)
  claim if has_rising_keys(picks) { result == picks }

  keys = picks.map(change => change.key).sorted()
  prove is_rising(keys)
  prove if has_rising_keys(picks) { keys == picks.map(change => change.key) }
  List.filled_by(picks.size, i => Change { key: keys[i], pitch: picks[i].pitch })
}

pub spec fn has_rising_keys(changes: [Change]) -> Bool {
  is_rising(changes.map(change => change.key))
}

// Each listed pitch picks its nearest key, or the nearest spare one if another note is using that.
fn pick_keys(phrase: Phrase, keyboard: Keyboard, tolerance: Tolerance) -> List<Change> {
  claim result.map(change => change.pitch) == pitches_to_retune(phrase, keyboard, tolerance)
  claim every change in result { has_key(keyboard, change.key) }

  // No row undoes another, or spoils a note that needed no retuning.
  claim every i in 0..result.size {
    every j in 0..i { result[j].key != result[i].key }
  }

  claim every change in result { not serves_as_it_is(change.key, phrase, keyboard, tolerance) }

  // A note leaves its nearest key only for another note's sake.
  claim every change in result {
    nearest = keyboard.nearest_key(change.pitch)
    serves_as_it_is(nearest, phrase, keyboard, tolerance) or any holder in result {
      holder.key == nearest and keyboard.nearest_key(holder.pitch) == nearest
    }
  }

  // Every key that's nearer than the one it gets is some note's nearest, or is on the list.
  claim every change in result {
    every key: Int {
      if has_key(keyboard, key) and (change.pitch - key).abs() < (change.pitch - change.key).abs() {
        phrase.played_on(keyboard).pitches().has(key) or result.any(other => other.key == key)
      }
    }
  }

  in_use = phrase.played_on(keyboard).pitches()
  pitches = pitches_to_retune(phrase, keyboard, tolerance)
  var changes = List<Change>()
  for at, pitch in pitches {
    invariant changes.size == at and every i in 0..at { changes[i].pitch == pitches[i] }
    invariant every change in changes {
      not serves_as_it_is(change.key, phrase, keyboard, tolerance)
    }

    invariant every change in changes {
      change.key == keyboard.nearest_key(change.pitch) or not in_use.has(change.key)
    }

    nearest = keyboard.nearest_key(pitch)
    retuned = changes.map(change => change.key)
    is_taken = retuned.has(nearest) or phrase.notes.any(note => {
      keyboard.nearest_key(note.pitch) == nearest and not is_beyond(note.pitch, keyboard, tolerance)
    })

    key = if is_taken { spare_key(pitch, keyboard, retuned + copy in_use) } else { nearest }
    changes.push(Change { key, pitch })
  }

  changes
}

// Some note falls on this key, and is near enough to it.
pub spec fn serves_as_it_is(key: Int, phrase: Phrase, keyboard: Keyboard, tolerance: Int) -> Bool {
  any note in phrase.notes {
    keyboard.nearest_key(note.pitch) == key and (note.pitch - key).abs() <= tolerance
  }
}

// The nearest key that isn't spoken for, or the lower of two that tie.
fn spare_key(pitch: Int, keyboard: Keyboard, spoken_for: [Int]) -> Int {
  claim has_key(keyboard, result) and not spoken_for.has(result)
  claim every key: Int {
    if has_key(keyboard, key) and (pitch - key).abs() < (pitch - result).abs() {
      spoken_for.has(key)
    }
  }

  nearest = keyboard.nearest_key(pitch)
  var below = nearest, above = nearest
  while spoken_for.has(below) {
    invariant every key in below + 1..=nearest {
      if has_key(keyboard, key) { spoken_for.has(key) }
    }

    below -= keyboard.step
  }

  while spoken_for.has(above) {
    invariant every key in nearest..above {
      if has_key(keyboard, key) { spoken_for.has(key) }
    }

    above += keyboard.step
  }

  if pitch - below <= above - pitch { below } else { above }
}

// The phrase as it sounds to someone who has followed the list.
pub fn after_retuning(phrase: Phrase, keyboard: Keyboard, tolerance: Tolerance) -> Phrase {
  // Whoever follows the list never hears a note that's further out than they said they'd accept.
  claim result.notes.size == phrase.notes.size
  claim every i in 0..phrase.notes.size {
    (result.notes[i].pitch - phrase.notes[i].pitch).abs() <= tolerance
  }

  // They hear nothing that their keyboard couldn't play.
  claim every note in result.notes {
    can_sound(note.pitch, keyboard, retuning_list(phrase, keyboard, tolerance))
  }

  // A listed note is exact, and the rest sound as they did before.
  claim has_same_rhythm(result, phrase)
  claim every i in 0..phrase.notes.size {
    (wanted, heard) = (phrase.notes[i].pitch, result.notes[i].pitch)
    if no_key_will_do(wanted, keyboard, tolerance) {
      heard == wanted
    } else {
      falls_on(keyboard, wanted, heard)
    }
  }

  changes = retuning_list(phrase, keyboard, tolerance)
  prove every note in phrase.notes {
    no_key_will_do(note.pitch, keyboard, tolerance) or every change in changes {
      change.pitch != note.pitch and change.key != keyboard.nearest_key(note.pitch)
    }
  }

  Phrase {
    notes: phrase.notes.map(note => {
      Note { ..note, pitch: sound_of(key_for(note.pitch, keyboard, changes), changes) }
    }),
  }
}

// The key to press for a note.
pub fn key_for(pitch: Int, keyboard: Keyboard, changes: [Change]) -> Int {
  changes.first_where(change => change.pitch == pitch)?.key else keyboard.nearest_key(pitch)
}

// A key has one pitch, whichever note it was pressed for.
pub fn sound_of(key: Int, changes: [Change]) -> Int {
  claim if changes.all(change => change.key != key) {
    result == key
  } else {
    changes.has(Change { key, pitch: result })
  }

  claim if has_rising_keys(changes) {
    every change in changes { change.key != key or result == change.pitch }
  }

  changes.last_where(change => change.key == key)?.pitch else key
}

// A key that has been retuned no longer has its old pitch.
spec fn can_sound(pitch: Int, keyboard: Keyboard, changes: [Change]) -> Bool {
  changes.any(change => change.pitch == pitch)
    or (has_key(keyboard, pitch) and changes.all(change => change.key != pitch))
}

spec fn are_rivals(one: Int, other: Int, keyboard: Keyboard) -> Bool {
  one != other and keyboard.nearest_key(one) == keyboard.nearest_key(other)
}

spec fn is_crowded(key: Int, phrase: Phrase, keyboard: Keyboard) -> Bool {
  any one in phrase.notes {
    any other in phrase.notes {
      are_rivals(one.pitch, other.pitch, keyboard) and keyboard.nearest_key(one.pitch) == key
    }
  }
}

// The keys that are nearest to two different notes, which no retuning of that one key can serve.
pub fn crowded_keys(phrase: Phrase, keyboard: Keyboard) -> List<Int> {
  claim every key: Int { result.has(key) == is_crowded(key, phrase, keyboard) }
  claim is_rising(result)

  pitches = phrase.pitches().sorted()
  var keys = List<Int>()
  for i in 1..pitches.size {
    invariant every found in keys { found <= keyboard.nearest_key(pitches[i - 1]) }

    // Comparing neighbors is enough, since a pitch between two that share a key falls on it too.
    invariant every high in 0..min(i, pitches.size) {
      every low in 0..high {
        if are_rivals(pitches[low], pitches[high], keyboard) {
          keys.has(keyboard.nearest_key(pitches[high]))
        }
      }
    }

    key = keyboard.nearest_key(pitches[i])
    is_shared = pitches[i - 1] != pitches[i] and keyboard.nearest_key(pitches[i - 1]) == key
    if is_shared and not keys.has(key) { keys.push(key) }
  }

  keys
}

// The page's warning speaks of two notes, and three of a scale's notes never fall on one key.
pub proof fn no_key_has_three_notes(scale: Scale, home: Int, keyboard: Keyboard) {
  spec pitches = scale.pitches(home)
  claim every low in 0..8 {
    every high in low + 2..8 { not are_rivals(pitches[low], pitches[high], keyboard) }
  }
}
