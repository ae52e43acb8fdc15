// What a plan promises the pianist. These are worded from the pianist's side, and not the
// planner's.
import ./fingering { Part }
import ./keyboard { Keyboard }
import ./retuning { Tolerance, sound_of }
import ./runs { Run, are_runs }
import ./set_list { Piece }
import ./setups { Setup, has_row, is_left_retuned_spec, plan, puts_keys_back }
import ./sharing { turns_each_key }

// A key's pitch, for someone who began with an untouched keyboard and has followed `count` setups.
spec fn pitch_after(setups: [Setup], count: Int, key: Int) -> Int {
  if count <= 0 or count > setups.size { return key }
  setup = setups[count - 1]
  if setup.rows.last_where(row => row.key == key) is some(row) { return row.pitch }
  if setup.put_back.has(key) { key } else { pitch_after(setups, count - 1, key) }
}

// A key has its own pitch unless it was left retuned, and a setup finds each key that it plays just
// as its rows say.
proof fn nothing_is_left_in_the_way(setups: [Setup], count: Int) {
  require puts_keys_back(setups) and 0 <= count <= setups.size
  claim every key: Int {
    is_left_retuned_spec(setups, count, key) or pitch_after(setups, count, key) == key
  }

  claim every i in 0..count {
    every key in setups[i].keys {
      pitch_after(setups, i + 1, key) == sound_of(key, setups[i].rows)
    }
  }

  if count > 0 { nothing_is_left_in_the_way(setups, count - 1) }
}

// Whoever follows the setups in turn plays every note of every piece within the tolerance.
pub proof fn every_note_is_near_enough(pieces: [Piece], keyboard: Keyboard, tolerance: Tolerance) {
  claim if plan(pieces, keyboard, tolerance) returns made {
    every i, setup in made.setups {
      every at in setup.run.first..setup.run.end {
        every degree in 0..8 {
          key = made.parts[at].presses[degree].key
          wanted = pieces[at].start + pieces[at].scale.offsets[degree]
          (pitch_after(made.setups, i + 1, key) - wanted).abs() <= tolerance
        }
      }
    }
  }

  if plan(pieces, keyboard, tolerance) returns made {
    nothing_is_left_in_the_way(made.setups, made.setups.size)
    prove every i, setup in made.setups {
      every at in setup.run.first..setup.run.end {
        every degree in 0..8 {
          key = made.parts[at].presses[degree].key
          pitch_after(made.setups, i + 1, key) == sound_of(key, setup.rows)
        }
      }
    } by {
      prove setup.keys.has(made.parts[at].presses[degree].key)
    }
  }
}

// A key that was left retuned is off its own pitch, so long as every row really turns its key.
proof fn what_is_left_is_off_pitch(setups: [Setup], count: Int) {
  require puts_keys_back(setups) and 0 <= count <= setups.size
  require every setup in setups { turns_each_key(setup.rows) }
  claim every key: Int {
    if is_left_retuned_spec(setups, count, key) { pitch_after(setups, count, key) != key }
  }

  if count > 0 { what_is_left_is_off_pitch(setups, count - 1) }
}

// Whoever follows a plan to its end has an untouched keyboard again, since the keys to put back
// after the last piece are just those that are off their own pitches.
pub proof fn keyboard_ends_untouched(pieces: [Piece], keyboard: Keyboard, tolerance: Tolerance) {
  claim if plan(pieces, keyboard, tolerance) returns made {
    every key: Int {
      made.put_back_at_end().has(key) == (pitch_after(made.setups, made.setups.size, key) != key)
    }
  }

  if plan(pieces, keyboard, tolerance) returns made {
    nothing_is_left_in_the_way(made.setups, made.setups.size)
    what_is_left_is_off_pitch(made.setups, made.setups.size)
  }
}

// No setup sends the pianist to put back a key that none of its pieces plays.
pub proof fn only_played_keys_are_put_back(
  pieces: [Piece],
  keyboard: Keyboard,
  tolerance: Tolerance,
) {
  claim if plan(pieces, keyboard, tolerance) returns made {
    every setup in made.setups {
      every key in setup.put_back {
        any at in setup.run.first..setup.run.end {
          made.parts[at].presses.any(press => press.key == key)
        }
      }
    }
  }
}

// The keys that had rows in the setup before this one, and have none in it.
spec fn rows_lost(setups: [Setup], i: Int) -> [Int] {
  if i <= 0 or i >= setups.size { return [] }
  setups[i - 1].rows.map(row => row.key).filter(key => not has_row(setups[i].rows, key))
}

// The keys that have lost their rows in the first `count` setups, and haven't been played since.
spec fn waiting(setups: [Setup], count: Int) -> [Int] {
  if count <= 0 or count > setups.size { return [] }
  (waiting(setups, count - 1) + rows_lost(setups, count - 1)).filter(
    key => not setups[count - 1].keys.has(key)
  )
}

// A key waits from when it loses its row, and is put back at most once for each wait.
proof fn putting_back_is_only_put_off(setups: [Setup], count: Int) {
  require puts_keys_back(setups) and 0 <= count <= setups.size
  claim every key: Int {
    if is_left_retuned_spec(setups, count, key) {
      has_row(setups[count - 1].rows, key) or waiting(setups, count).has(key)
    }
  }

  claim setups[..count].sum(setup => setup.put_back.size) + waiting(setups, count).size
    <= range_list(0, count).sum(i => rows_lost(setups, i).size)

  if count > 0 {
    putting_back_is_only_put_off(setups, count - 1)
    setup = setups[count - 1]
    left = waiting(setups, count - 1) + rows_lost(setups, count - 1)
    pigeonhole(setup.put_back, key => key, left.filter(key => setup.keys.has(key)))
  }
}

// An evening has no more keys to put back than if each were put back as soon as it lost its row.
pub proof fn waiting_adds_no_work(pieces: [Piece], keyboard: Keyboard, tolerance: Tolerance) {
  claim if plan(pieces, keyboard, tolerance) returns made {
    made.setups.sum(setup => setup.put_back.size)
      <= range_list(0, made.setups.size).sum(i => rows_lost(made.setups, i).size)
  }

  if plan(pieces, keyboard, tolerance) returns made {
    putting_back_is_only_put_off(made.setups, made.setups.size)
  }
}

// Someone else's plan. It has each setup's pitches for its keys, and the setup for each piece.
pub data Rival { tunings: List<Map<Int, Int>>, setup_of: List<Size> }

// It takes the pieces in order, and plays every note within the tolerance, on the same key.
spec fn works(rival: Rival, parts: [Part], tolerance: Int) -> Bool {
  rival.setup_of.size == parts.size and every at in 0..parts.size {
    rival.setup_of[at] < rival.tunings.size
      and (every earlier in 0..at { rival.setup_of[earlier] <= rival.setup_of[at] })
      and every press in parts[at].presses {
        ((rival.tunings[rival.setup_of[at]].get(press.key) else press.key) - press.pitch).abs()
          <= tolerance
      }
  }
}

// By the time that a run begins, the rival has used at least as many setups.
proof fn rival_is_never_ahead(rival: Rival, runs: [Run], parts: [Part], tolerance: Int, i: Int) {
  require works(rival, parts, tolerance) and are_runs(runs, parts, parts.size, tolerance)
  require 0 <= i < runs.size
  claim rival.setup_of[runs[i].first] >= i

  if i > 0 { rival_is_never_ahead(rival, runs, parts, tolerance, i - 1) }
}

// No fewer setups could do, with the pieces in that order and on those keys.
pub proof fn no_fewer_setups_would_do(
  pieces: [Piece],
  keyboard: Keyboard,
  tolerance: Tolerance,
  rival: Rival,
) {
  spec made = plan(pieces, keyboard, tolerance)

  require works(rival, made.parts, tolerance)

  claim made.setups.size <= rival.tunings.size

  if made.setups.size > 0 {
    runs = made.setups.map(setup => setup.run)
    rival_is_never_ahead(rival, runs, made.parts, tolerance, runs.size - 1)
  }
}
