// The setup that each run of pieces needs, and the plan that they make together.
import ./fingering { Part, part_for }
import ./keyboard { Keyboard }
import ./retuning { Change, Tolerance, sound_of }
import ./rising { is_rising, low_to_high }
import ./runs { Run, are_runs, can_join, plays, runs_of }
import ./set_list { Piece }
import ./sharing { Reach, can_share, turns_each_key }

// `clashes` has the keys that kept its first piece out of the setup before, and `keys` has all that
// it plays. Every list goes from the lowest key to the highest.
pub type Setup {
  pub readonly run: Run,
  pub readonly clashes: List<Reach>,
  pub readonly put_back: List<Int>,
  pub readonly rows: List<Change>,
  pub readonly keys: List<Int>,
}
  claim every row in @rows { @keys.has(row.key) }
  claim is_rising(@put_back)

pub spec fn has_row(rows: [Change], key: Int) -> Bool { rows.any(row => row.key == key) }

// One of the first `count` setups has a row for the key, and none of them has played it since.
pub spec fn is_left_retuned_spec(setups: [Setup], count: Int, key: Int) -> Bool {
  any turned in 0..count {
    has_row(setups[turned].rows, key)
      and every later in turned + 1..count { not setups[later].keys.has(key) }
  }
}

// A setup leaves alone the keys that it doesn't play, so a key is as its last player left it.
fn is_left_retuned(key: Int, earlier: [Setup]) -> Bool {
  claim result == is_left_retuned_spec(earlier, earlier.size, key)

  earlier.last_where(setup => setup.keys.has(key)) is some(latest)
    and latest.rows.any(row => row.key == key)
}

fn setup_for(run: Run, earlier: [Setup], parts: [Part], tolerance: Tolerance) -> Setup {
  claim result.run == run and result.rows == sharing.rows(run.presses(parts), tolerance)
  claim every key: Int { result.keys.has(key) == plays(run, parts, key) }
  claim every key: Int {
    result.put_back.has(key)
      == (result.keys.has(key)
        and not has_row(result.rows, key)
        and is_left_retuned_spec(earlier, earlier.size, key))
  }

  claim if can_join(parts, run.first, run.end, tolerance) {
    serves(result, parts, tolerance) and turns_each_key(result.rows)
  }

  rows = sharing.rows(run.presses(parts), tolerance)
  prove if can_join(parts, run.first, run.end, tolerance) {
    can_share(run.presses(parts), tolerance)
  }

  keys = sharing.keys_of(run.presses(parts))
  clashes: List<Reach> = if earlier.last() is some(previous) {
    sharing.clashes(previous.run.extended().presses(parts), tolerance)
  } else {
    []  // The first setup has none before it to clash with.
  }

  Setup {
    run,
    clashes,
    put_back: keys.filter(key => rows.all(row => row.key != key) and is_left_retuned(key, earlier)),
    rows,
    keys,
  }
}

// With just its rows retuned, a keyboard plays all of the setup's pieces within the tolerance.
pub spec fn serves(setup: Setup, parts: [Part], tolerance: Int) -> Bool {
  every at in setup.run.first..setup.run.end {
    every press in parts[at].presses {
      (sound_of(press.key, setup.rows) - press.pitch).abs() <= tolerance
    }
  }
}

// Each setup puts back just the keys that it plays without a row, and that were left retuned.
pub spec fn puts_keys_back(setups: [Setup]) -> Bool {
  every i, setup in setups {
    every key: Int {
      setup.put_back.has(key)
        == (setup.keys.has(key)
          and not has_row(setup.rows, key)
          and is_left_retuned_spec(setups, i, key))
    }
  }
}

// There's a part for each piece.
pub data Plan { parts: List<Part>, setups: List<Setup> }

pub fn plan(pieces: [Piece], keyboard: Keyboard, tolerance: Tolerance) -> Plan {
  claim result.parts == pieces.map(piece => part_for(piece, keyboard, tolerance))
  claim every at, piece in pieces {
    result.parts[at].presses.size == 8 and every degree in 0..8 {
      result.parts[at].presses[degree].pitch == piece.start + piece.scale.offsets[degree]
    }
  }

  claim are_runs(result.setups.map(setup => setup.run), result.parts, pieces.size, tolerance)
  claim every setup in result.setups { serves(setup, result.parts, tolerance) }
  claim every setup in result.setups { turns_each_key(setup.rows) }
  claim puts_keys_back(result.setups)
  claim every setup in result.setups {
    every key: Int { setup.keys.has(key) == plays(setup.run, result.parts, key) }
  }

  claim every setup in result.setups {
    played = setup.run.presses(result.parts)
    setup.rows == sharing.rows(played, tolerance) and setup.keys == sharing.keys_of(played)
  }

  claim every i in 1..result.setups.size {
    wanted = result.setups[i - 1].run.extended().presses(result.parts)
    result.setups[i].clashes == sharing.clashes(wanted, tolerance)
  }

  parts = pieces.map(piece => part_for(piece, keyboard, tolerance))
  runs = runs_of(parts, tolerance)
  var setups = List<Setup>()
  for at, run in runs {
    invariant setups.size == at and every i in 0..at { setups[i].run == runs[i] }
    invariant every i in 1..setups.size {
      setups[i].clashes == sharing.clashes(setups[i - 1].run.extended().presses(parts), tolerance)
    }

    setups.push(setup_for(run, setups, parts, tolerance))
  }

  prove setups.map(setup => setup.run) == runs
  Plan { parts, setups }
}

// The keys that are left retuned after the last piece, from low to high.
pub fn Plan.put_back_at_end(self) -> List<Int> {
  claim every key: Int {
    result.has(key) == is_left_retuned_spec(@setups, @setups.size, key)
  }

  claim is_rising(result)

  rows = @setups.flat_map(setup => setup.rows)
  low_to_high(rows.map(row => row.key)).filter(key => is_left_retuned(key, @setups))
}

// The position of the setup that a piece is played in.
pub fn Plan.setup_of(self, piece: Size) -> Size {
  claim @setups[result].run.first <= piece < @setups[result].run.end

  @setups.find_where(setup => setup.run.first <= piece < setup.run.end)
    else panic("every piece has a setup")
}
