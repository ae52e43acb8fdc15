// Which key each of a piece's notes is played on.
import ./keyboard { Keyboard }
import ./retuning { Change, Tolerance, key_for, retuning_list, sound_of }
import ./set_list { Piece }
import ./sharing { Press, can_share }

// A piece's eight notes, on the keys that Figure 6 gives them.
pub data Part { presses: List<Press> }

pub fn part_for(piece: Piece, keyboard: Keyboard, tolerance: Tolerance) -> Part {
  spec list = retuning_list(piece.phrase(), keyboard, tolerance)
  claim result.presses.map(press => press.pitch) == piece.pitches()
  claim every press in result.presses {
    list.has(Change { key: press.key, pitch: press.pitch })
      or (list.all(row => row.pitch != press.pitch)
        and press.key == keyboard.nearest_key(press.pitch))
  }

  // So a piece never needs more than one setup.
  claim can_share(result.presses, tolerance)

  changes = retuning_list(piece.phrase(), keyboard, tolerance)
  presses = piece.pitches().map(pitch => Press { key: key_for(pitch, keyboard, changes), pitch })

  // A listed note has a key to itself, and any other is near enough to its untouched key.
  prove every press in presses { piece.phrase().notes.any(note => note.pitch == press.pitch) }
  prove every press in presses {
    changes.has(Change { key: press.key, pitch: press.pitch })
      or (retuning.serves_as_it_is(press.key, piece.phrase(), keyboard, tolerance)
        and (press.pitch - press.key).abs() <= tolerance)
  }

  // So one pitch serves all of a key's notes.
  prove every press in presses {
    (sound_of(press.key, changes) - press.pitch).abs() <= tolerance
  }

  Part { presses }
}

pub fn Part.key_for(self, pitch: Int) -> Int {
  claim @presses.has(Press { key: result, pitch })

  @presses.first_where(press => press.pitch == pitch)?.key
    else panic("that note isn't in the piece")
}
