// How a set is cut into runs of pieces, each of which is played with no retuning in between.
import ./keyboard { Keyboard }
import ./phrase { Note, Phrase, has_same_rhythm }
import ./retuning { Change, Tolerance, key_for, retuning_list, sound_of }
import ./set_list { Piece }
import ./sharing { Press, Reach, can_share }

// A piece's eight notes, on the keys that Figure 6 gives them.
pub data Part { presses: List<Press> }

fn part_for(piece: Piece, keyboard: Keyboard, tolerance: Tolerance) -> Part {
  spec list = retuning_list(piece.phrase(), keyboard, tolerance)
  claim result.presses.map(press => press.pitch) == piece.pitches()
  claim every press in result.presses {
    list.has(Change { key: press.key, pitch: press.pitch })
      or (list.all(row => row.pitch != press.pitch)
        and press.key == keyboard.nearest_key(press.pitch))
  }

  // So a piece never needs more than one setup.
  claim can_share(result.presses, tolerance)

  changes = retuning_list(piece.phrase(), keyboard, tolerance)
  Part {
    presses: piece.pitches().map(pitch => Press { key: key_for(pitch, keyboard, changes), pitch }),
  }
}

// The pieces from `first` up to `end`, but not that one.
pub data Run { first: Size, end: Size }

fn Run.presses(self, parts: [Part]) -> List<Press> {
  claim every press: Press {
    result.has(press) == any at in @first..@end { parts[at].presses.has(press) }
  }

  parts[@first..@end].flat_map(part => part.presses)
}

// The run's pieces, with the one that comes next.
fn Run.extended(self) -> Run { Run { first: @first, end: @end + 1 } }

// Each piece joins the latest run if it can.
fn runs_of(parts: [Part], tolerance: Tolerance) -> List<Run> {
  var runs = List<Run>()
  for at in 0..parts.size {
    joined = runs.last().map(latest => latest.extended())
    if joined is some(run) and sharing.clashes(run.presses(parts), tolerance).is_empty() {
      runs[runs.size - 1] = run
    } else {
      runs.push(Run { first: at, end: at + 1 })
    }
  }

  runs
}

// `clashes` has the keys that kept its first piece out of the setup before, and `keys` has all that
// it plays. Every list goes from the lowest key to the highest.
pub data Setup {
  run: Run,
  clashes: List<Reach>,
  put_back: List<Int>,
  rows: List<Change>,
  keys: List<Int>,
}

fn setup_for(run: Run, earlier: Run, parts: [Part], tolerance: Tolerance) -> Setup {
  rows = sharing.rows(run.presses(parts), tolerance)
  turned = sharing.rows(earlier.presses(parts), tolerance).map(row => row.key)
  Setup {
    run,
    clashes: sharing.clashes(earlier.extended().presses(parts), tolerance),
    put_back: turned.filter(key => rows.all(row => row.key != key)),
    rows,
    keys: sharing.keys_of(run.presses(parts)),
  }
}

// There's a part for each piece.
pub data Plan { parts: List<Part>, setups: List<Setup> }

pub fn plan(pieces: [Piece], keyboard: Keyboard, tolerance: Tolerance) -> Plan {
  parts = pieces.map(piece => part_for(piece, keyboard, tolerance))
  runs = runs_of(parts, tolerance)
  setups = List.filled_by(runs.size, i => {
    earlier = if i == 0 { Run { first: 0, end: 0 } } else { runs[i - 1] }
    setup_for(runs[i], earlier, parts, tolerance)
  })

  Plan { parts, setups }
}

// The position of the setup that a piece is played in.
pub fn Plan.setup_of(self, piece: Size) -> Size {
  claim @setups[result].run.first <= piece < @setups[result].run.end

  @setups.find_where(setup => setup.run.first <= piece < setup.run.end)
    else panic("every piece has a setup")
}

// How far a note is above its key, as this setup tunes it. It's negative if the note is below.
pub fn Setup.miss(self, press: Press) -> Int { press.pitch - sound_of(press.key, @rows) }

pub fn Setup.worst_miss(self, part: Part) -> Int {
  claim every press in part.presses { @miss(press).abs() <= result }
  claim any press in part.presses { @miss(press).abs() == result }

  part.presses.map(press => @miss(press).abs()).max() else panic("a piece has notes")
}

// A piece's phrase, as this setup sounds it.
pub fn Setup.sounding(self, phrase: Phrase, part: Part) -> Phrase {
  claim has_same_rhythm(result, phrase)
  claim every i in 0..phrase.notes.size {
    any press in part.presses {
      press.pitch == phrase.notes[i].pitch and result.notes[i].pitch == sound_of(press.key, @rows)
    }
  }

  Phrase {
    notes: phrase.notes.map(note => Note {
      ..note,
      pitch: sound_of(part.key_for(note.pitch), @rows),
    }),
  }
}

fn Part.key_for(self, pitch: Int) -> Int {
  claim @presses.has(Press { key: result, pitch })

  @presses.first_where(press => press.pitch == pitch)?.key
    else panic("that note isn't in the piece")
}
