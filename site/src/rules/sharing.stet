// Whether some notes can share their keys, and how to tune the keys if they can.
import ./retuning { Change, Tolerance, has_rising_keys, sound_of }
import ./rising { is_rising, low_to_high }

// A note, and the key that it's played on.
pub data Press { key: Int, pitch: Int }

// The lowest and the highest note that a key plays.
pub data Reach { key: Int, lowest: Int, highest: Int }

pub fn Reach.span(self) -> Int { @highest - @lowest }

// No key's notes span more than twice the tolerance.
pub spec fn can_share(presses: [Press], tolerance: Int) -> Bool {
  every one in presses {
    every other in presses {
      one.key != other.key or one.pitch - other.pitch <= 2 * tolerance
    }
  }
}

pub spec fn is_reach(reach: Reach, presses: [Press]) -> Bool {
  presses.has(Press { key: reach.key, pitch: reach.lowest })
    and presses.has(Press { key: reach.key, pitch: reach.highest })
    and every press in presses {
      press.key != reach.key or reach.lowest <= press.pitch <= reach.highest
    }
}

// The keys that are played, once each, from low to high.
pub fn keys_of(presses: [Press]) -> List<Int> {
  claim every key: Int { result.has(key) == presses.any(press => press.key == key) }
  claim is_rising(result)

  low_to_high(presses.map(press => press.key))
}

fn reach_of(key: Int, presses: [Press]) -> Reach {
  claim result.key == key and is_reach(result, presses)

  pitches = presses.filter(press => press.key == key).map(press => press.pitch)
  lowest = pitches.min() else panic("that key plays nothing")
  highest = pitches.max() else panic("that key plays nothing")
  Reach { key, lowest, highest }
}

fn reaches(presses: [Press]) -> List<Reach> {
  claim every reach in result { is_reach(reach, presses) }
  claim every press in presses { result.any(reach => reach.key == press.key) }
  claim is_rising(result.map(reach => reach.key))

  keys = keys_of(presses)
  found = keys.map(key => reach_of(key, presses))
  prove every press in presses { keys.has(press.key) }
  found
}

// The keys that no one pitch could serve, from low to high.
pub fn clashes(presses: [Press], tolerance: Tolerance) -> List<Reach> {
  claim result.is_empty() == can_share(presses, tolerance)
  claim every reach in result {
    is_reach(reach, presses) and reach.highest - reach.lowest > 2 * tolerance
  }

  claim every one in presses {
    every other in presses {
      if one.key == other.key and one.pitch - other.pitch > 2 * tolerance {
        result.any(reach => reach.key == one.key)
      }
    }
  }

  claim is_rising(result.map(reach => reach.key))

  reaches(presses).filter(reach => reach.span() > 2 * tolerance)
}

// No row leaves its key at the untouched pitch, so a key that has had one needs putting back.
pub spec fn turns_each_key(changes: [Change]) -> Bool {
  changes.all(change => change.pitch != change.key)
}

// The keys that have to be retuned, from low to high.
pub fn rows(presses: [Press], tolerance: Tolerance) -> List<Change> {
  claim has_rising_keys(result)
  claim every key: Int {
    result.any(row => row.key == key)
      == presses.any(press => press.key == key and (press.pitch - key).abs() > tolerance)
  }

  // Each is halfway between its lowest and highest notes, or at the lower of two whole cents.
  claim every row in result {
    every reach: Reach {
      if reach.key == row.key and is_reach(reach, presses) {
        0 <= (reach.highest - row.pitch) - (row.pitch - reach.lowest) <= 1
      }
    }
  }

  claim if can_share(presses, tolerance) {
    every press in presses {
      (sound_of(press.key, result) - press.pitch).abs() <= tolerance
    }
  }

  claim if can_share(presses, tolerance) { turns_each_key(result) }

  reaches(presses)
    .filter(reach => reach.key - reach.lowest > tolerance or reach.highest - reach.key > tolerance)
    .map(reach => Change { key: reach.key, pitch: reach.lowest + reach.span() / 2 })
}
