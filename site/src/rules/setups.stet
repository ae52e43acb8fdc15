// How a set is cut into runs of pieces, each of which is played with no retuning in between.
import ./keyboard { Keyboard }
import ./phrase { Note, Phrase, has_same_rhythm }
import ./retuning { Change, Tolerance, key_for, retuning_list, sound_of }
import ./rising { is_rising, low_to_high }
import ./set_list { Piece }
import ./sharing { Press, Reach, can_share }

// A piece's eight notes, on the keys that Figure 6 gives them.
pub data Part { presses: List<Press> }

fn part_for(piece: Piece, keyboard: Keyboard, tolerance: Tolerance) -> Part {
  spec list = retuning_list(piece.phrase(), keyboard, tolerance)
  claim result.presses.map(press => press.pitch) == piece.pitches()
  claim every press in result.presses {
    list.has(Change { key: press.key, pitch: press.pitch })
      or (list.all(row => row.pitch != press.pitch)
        and press.key == keyboard.nearest_key(press.pitch))
  }

  // So a piece never needs more than one setup.
  claim can_share(result.presses, tolerance)

  changes = retuning_list(piece.phrase(), keyboard, tolerance)
  presses = piece.pitches().map(pitch => Press { key: key_for(pitch, keyboard, changes), pitch })

  // A listed note has a key to itself, and any other is near enough to its untouched key.
  prove every press in presses { piece.phrase().notes.any(note => note.pitch == press.pitch) }
  prove every press in presses {
    changes.has(Change { key: press.key, pitch: press.pitch })
      or (retuning.serves_as_it_is(press.key, piece.phrase(), keyboard, tolerance)
        and (press.pitch - press.key).abs() <= tolerance)
  }

  Part { presses }
}

// The pieces from `first` up to `end`, but not that one.
pub data Run { first: Size, end: Size }

pub fn Run.presses(self, parts: [Part]) -> List<Press> {
  require @first <= @end <= parts.size
  claim every press: Press {
    result.has(press) == any at in @first..@end { parts[at].presses.has(press) }
  }

  parts[@first..@end].flat_map(part => part.presses)
}

// The run's pieces, with the one that comes next.
pub fn Run.extended(self) -> Run { Run { first: @first, end: @end + 1 } }

// Among these pieces, no key's notes span more than twice the tolerance.
pub spec fn can_join(parts: [Part], first: Int, end: Int, tolerance: Int) -> Bool {
  every i in first..end {
    every j in first..end {
      every one in parts[i].presses {
        every other in parts[j].presses {
          one.key != other.key or one.pitch - other.pitch <= 2 * tolerance
        }
      }
    }
  }
}

// The runs take the first `count` pieces in turn, and each goes on for as long as it can.
pub spec fn are_runs(runs: [Run], parts: [Part], count: Int, tolerance: Int) -> Bool {
  (if runs.is_empty() {
    count == 0
  } else {
    runs[0].first == 0 and runs[runs.size - 1].end == count
  })
    and runs.all(
      run => run.first < run.end <= count and can_join(parts, run.first, run.end, tolerance)
    )
    and every i in 1..runs.size {
      runs[i].first == runs[i - 1].end
        and not can_join(parts, runs[i - 1].first, runs[i].first + 1, tolerance)
    }
}

fn Run.fits(self, parts: [Part], tolerance: Tolerance) -> Bool {
  require @first <= @end <= parts.size
  claim result == can_join(parts, @first, @end, tolerance)

  sharing.clashes(@presses(parts), tolerance).is_empty()
}

// Each piece joins the latest run if it can.
fn runs_of(parts: [Part], tolerance: Tolerance) -> List<Run> {
  proved require every part in parts { can_share(part.presses, tolerance) }
  claim are_runs(result, parts, parts.size, tolerance)

  var runs = List<Run>()
  for at in 0..parts.size {
    invariant are_runs(runs, parts, at, tolerance)

    joined = runs.last().map(latest => latest.extended())
    if joined is some(run) and run.fits(parts, tolerance) {
      runs[runs.size - 1] = run
    } else {
      runs.push(Run { first: at, end: at + 1 })
    }
  }

  runs
}

// `clashes` has the keys that kept its first piece out of the setup before, and `keys` has all that
// it plays. Every list goes from the lowest key to the highest.
pub type Setup {
  pub readonly run: Run,
  pub readonly clashes: List<Reach>,
  pub readonly put_back: List<Int>,
  pub readonly rows: List<Change>,
  pub readonly keys: List<Int>,
}
  claim every row in @rows { @keys.has(row.key) }
  claim is_rising(@put_back)

pub spec fn has_row(rows: [Change], key: Int) -> Bool { rows.any(row => row.key == key) }

// The key is under a note of one of the run's pieces.
pub spec fn plays(run: Run, parts: [Part], key: Int) -> Bool {
  any at in run.first..run.end { parts[at].presses.any(press => press.key == key) }
}

// One of the first `count` setups has a row for the key, and none of them has played it since.
pub spec fn is_left_retuned(setups: [Setup], count: Int, key: Int) -> Bool {
  any turned in 0..count {
    has_row(setups[turned].rows, key)
      and every later in turned + 1..count { not setups[later].keys.has(key) }
  }
}

// A setup leaves alone the keys that it doesn't play, so a key is as its last player left it.
fn is_still_retuned(key: Int, earlier: [Setup]) -> Bool {
  claim result == is_left_retuned(earlier, earlier.size, key)

  earlier.last_where(setup => setup.keys.has(key)) is some(latest)
    and latest.rows.any(row => row.key == key)
}

fn setup_for(run: Run, earlier: [Setup], parts: [Part], tolerance: Tolerance) -> Setup {
  claim result.run == run and result.rows == sharing.rows(run.presses(parts), tolerance)
  claim every key: Int { result.keys.has(key) == plays(run, parts, key) }
  claim every key: Int {
    result.put_back.has(key)
      == (result.keys.has(key)
        and not has_row(result.rows, key)
        and is_left_retuned(earlier, earlier.size, key))
  }

  claim if can_join(parts, run.first, run.end, tolerance) {
    serves(result, parts, tolerance) and result.rows.all(row => row.pitch != row.key)
  }

  rows = sharing.rows(run.presses(parts), tolerance)
  prove if can_join(parts, run.first, run.end, tolerance) {
    can_share(run.presses(parts), tolerance)
  }

  keys = sharing.keys_of(run.presses(parts))
  previous = earlier.last()?.run else Run { first: 0, end: 0 }
  Setup {
    run,
    clashes: sharing.clashes(previous.extended().presses(parts), tolerance),
    put_back: keys.filter(
      key => rows.all(row => row.key != key) and is_still_retuned(key, earlier)
    ),
    rows,
    keys,
  }
}

// With just its rows retuned, a keyboard plays all of the setup's pieces within the tolerance.
pub spec fn serves(setup: Setup, parts: [Part], tolerance: Int) -> Bool {
  every at in setup.run.first..setup.run.end {
    every press in parts[at].presses {
      (sound_of(press.key, setup.rows) - press.pitch).abs() <= tolerance
    }
  }
}

// Each setup puts back just the keys that it plays without a row, and that were left retuned.
pub spec fn puts_keys_back(setups: [Setup]) -> Bool {
  every i, setup in setups {
    every key: Int {
      setup.put_back.has(key)
        == (setup.keys.has(key)
          and not has_row(setup.rows, key)
          and is_left_retuned(setups, i, key))
    }
  }
}

// There's a part for each piece.
pub data Plan { parts: List<Part>, setups: List<Setup> }

pub fn plan(pieces: [Piece], keyboard: Keyboard, tolerance: Tolerance) -> Plan {
  claim result.parts == pieces.map(piece => part_for(piece, keyboard, tolerance))
  claim every at, piece in pieces {
    result.parts[at].presses.size == 8 and every degree in 0..8 {
      result.parts[at].presses[degree].pitch == piece.start + piece.scale.offsets[degree]
    }
  }

  claim are_runs(result.setups.map(setup => setup.run), result.parts, pieces.size, tolerance)
  claim every setup in result.setups { serves(setup, result.parts, tolerance) }
  claim every setup in result.setups { setup.rows.all(row => row.pitch != row.key) }
  claim puts_keys_back(result.setups)
  claim every setup in result.setups {
    every key: Int { setup.keys.has(key) == plays(setup.run, result.parts, key) }
  }

  claim every setup in result.setups {
    played = setup.run.presses(result.parts)
    setup.rows == sharing.rows(played, tolerance) and setup.keys == sharing.keys_of(played)
  }

  claim every i in 1..result.setups.size {
    wanted = result.setups[i - 1].run.extended().presses(result.parts)
    result.setups[i].clashes == sharing.clashes(wanted, tolerance)
  }

  parts = pieces.map(piece => part_for(piece, keyboard, tolerance))
  runs = runs_of(parts, tolerance)
  var setups = List<Setup>()
  for at, run in runs {
    invariant setups.size == at and every i in 0..at { setups[i].run == runs[i] }
    invariant every i in 1..setups.size {
      setups[i].clashes == sharing.clashes(setups[i - 1].run.extended().presses(parts), tolerance)
    }

    setups.push(setup_for(run, setups, parts, tolerance))
  }

  prove setups.map(setup => setup.run) == runs
  Plan { parts, setups }
}

// The keys to put back after the last piece, from low to high.
pub fn Plan.left_retuned(self) -> List<Int> {
  claim every key: Int {
    result.has(key) == is_left_retuned(@setups, @setups.size, key)
  }

  claim is_rising(result)

  rows = @setups.flat_map(setup => setup.rows)
  low_to_high(rows.map(row => row.key)).filter(key => is_still_retuned(key, @setups))
}

// The position of the setup that a piece is played in.
pub fn Plan.setup_of(self, piece: Size) -> Size {
  claim @setups[result].run.first <= piece < @setups[result].run.end

  @setups.find_where(setup => setup.run.first <= piece < setup.run.end)
    else panic("every piece has a setup")
}

// How far a note is above its key, as this setup tunes it. It's negative if the note is below.
pub fn Setup.miss(self, press: Press) -> Int { press.pitch - sound_of(press.key, @rows) }

pub fn Setup.worst_miss(self, part: Part) -> Int {
  claim every press in part.presses { @miss(press).abs() <= result }
  claim any press in part.presses { @miss(press).abs() == result }

  part.presses.map(press => @miss(press).abs()).max() else panic("a piece has notes")
}

// A piece's phrase, as this setup sounds it.
pub fn Setup.sounding(self, phrase: Phrase, part: Part) -> Phrase {
  claim has_same_rhythm(result, phrase)
  claim every i in 0..phrase.notes.size {
    any press in part.presses {
      press.pitch == phrase.notes[i].pitch and result.notes[i].pitch == sound_of(press.key, @rows)
    }
  }

  Phrase {
    notes: phrase.notes.map(note => Note {
      ..note,
      pitch: sound_of(part.key_for(note.pitch), @rows),
    }),
  }
}

fn Part.key_for(self, pitch: Int) -> Int {
  claim @presses.has(Press { key: result, pitch })

  @presses.first_where(press => press.pitch == pitch)?.key
    else panic("that note isn't in the piece")
}
