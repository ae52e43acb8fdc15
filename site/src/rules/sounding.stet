// How a piece sounds in a setup.
import ./fingering { Part }
import ./phrase { Note, Phrase, has_same_rhythm }
import ./retuning { sound_of }
import ./setups { Setup }
import ./sharing { Press }

// How far a note is above its key, as the setup tunes it. It's negative if the note is below.
pub fn miss(setup: Setup, press: Press) -> Int { press.pitch - sound_of(press.key, setup.rows) }

pub fn worst_miss(setup: Setup, part: Part) -> Int {
  claim every press in part.presses { miss(setup, press).abs() <= result }
  claim any press in part.presses { miss(setup, press).abs() == result }

  part.presses.map(press => miss(setup, press).abs()).max() else panic("a piece has notes")
}

// A piece's phrase, as the setup sounds it.
pub fn played_in(setup: Setup, phrase: Phrase, part: Part) -> Phrase {
  claim has_same_rhythm(result, phrase)
  claim every i in 0..phrase.notes.size {
    any press in part.presses {
      press.pitch == phrase.notes[i].pitch
        and result.notes[i].pitch == sound_of(press.key, setup.rows)
    }
  }

  Phrase {
    notes: phrase.notes.map(note => Note {
      ..note,
      pitch: sound_of(part.key_for(note.pitch), setup.rows),
    }),
  }
}
