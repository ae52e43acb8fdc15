// What could surprise someone who follows the retuning list, or a setup.
import ./keyboard { Keyboard, has_key }
import ./phrase { Phrase }
import ./pitch { semitone }
import ./retuning { Change, Tolerance, is_beyond, retuning_list, serves_as_it_is, sound_of }
import ./rising { is_rising, low_to_high }

// A listed key, and the keys that it will sound out of order with.
pub data Caution { key: Int, is_turned_far: Bool, higher_than: List<Int>, lower_than: List<Int> }

// There's one for each row, even if it has nothing to warn of. Each is compared with the `keys`, as
// the rows tune them. A setup gives all that it plays, since its rows can pass each other too.
pub fn for_rows(rows: [Change], keys: [Int]) -> List<Caution> {
  claim result.size == rows.size
  claim every i in 0..rows.size {
    result[i].key == rows[i].key
      and result[i].is_turned_far == ((rows[i].pitch - rows[i].key).abs() > 100)
  }

  claim every i in 0..rows.size {
    (key, pitch) = (rows[i].key, rows[i].pitch)
    every other: Int {
      (is_played, heard) = (keys.has(other), sound_of(other, rows))
      result[i].higher_than.has(other) == (is_played and key < other and pitch > heard)
        and result[i].lower_than.has(other) == (is_played and key > other and pitch < heard)
    }
  }

  claim if is_rising(keys) {
    every caution in result {
      is_rising(caution.higher_than) and is_rising(caution.lower_than)
    }
  }

  rows.map(row => Caution {
    key: row.key,
    is_turned_far: (row.pitch - row.key).abs() > semitone,
    higher_than: keys.filter(other => other > row.key and sound_of(other, rows) < row.pitch),
    lower_than: keys.filter(other => other < row.key and sound_of(other, rows) > row.pitch),
  })
}

// The cautions for Figure 6's list.
pub fn for_list(phrase: Phrase, keyboard: Keyboard, tolerance: Tolerance) -> List<Caution> {
  spec changes = retuning_list(phrase, keyboard, tolerance)
  claim result.size == changes.size
  claim every i in 0..changes.size {
    result[i].key == changes[i].key
      and result[i].is_turned_far == ((changes[i].pitch - changes[i].key).abs() > 100)
  }

  // It names just the keys that are played as they are, and have changed places with it.
  claim every i in 0..changes.size {
    (key, pitch) = (changes[i].key, changes[i].pitch)
    every other: Int {
      is_played = serves_as_it_is(other, phrase, keyboard, tolerance)
      result[i].higher_than.has(other) == (is_played and key < other and pitch > other)
        and result[i].lower_than.has(other) == (is_played and key > other and pitch < other)
    }
  }

  claim every caution in result {
    is_rising(caution.higher_than) and is_rising(caution.lower_than)
  }

  // The list's own keys are in order among themselves, so only the others can be passed.
  for_rows(retuning_list(phrase, keyboard, tolerance), untouched_keys(phrase, keyboard, tolerance))
}

// The keys that the phrase plays without retuning, once each, from low to high.
fn untouched_keys(phrase: Phrase, keyboard: Keyboard, tolerance: Tolerance) -> List<Int> {
  claim every key: Int {
    result.has(key) == serves_as_it_is(key, phrase, keyboard, tolerance)
  }

  claim is_rising(result)

  near_enough = phrase.pitches().filter(pitch => not is_beyond(pitch, keyboard, tolerance))
  low_to_high(near_enough.map(pitch => keyboard.nearest_key(pitch)))
}

// Of any two keys that the phrase uses, the one on the right sounds higher, or the pianist is told.
pub proof fn no_swap_goes_unsaid(phrase: Phrase, keyboard: Keyboard, tolerance: Tolerance) {
  spec changes = retuning_list(phrase, keyboard, tolerance)
  spec told = for_list(phrase, keyboard, tolerance)
  claim every one in changes {
    every other in changes {
      if one.key < other.key { one.pitch < other.pitch }
    }
  }

  claim every i in 0..changes.size {
    every other: Int {
      if serves_as_it_is(other, phrase, keyboard, tolerance) {
        if changes[i].key <= other {
          changes[i].pitch < other or told[i].higher_than.has(other)
        } else {
          changes[i].pitch > other or told[i].lower_than.has(other)
        }
      }
    }
  }

  // A listed note is never right on a key, so it can't sound the same as one.
  prove every change in changes { not has_key(keyboard, change.pitch) }
}

test "two keys that are tuned to one pitch aren't out of order" {
  rows = [Change { key: 300, pitch: 370 }, Change { key: 400, pitch: 370 }]
  expect for_rows(rows, [300, 400])
    .all(it => it.higher_than.is_empty() and it.lower_than.is_empty())
}
