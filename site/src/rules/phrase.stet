// The essay's made-up phrase, and what happens when it's moved or played on a keyboard.
import ./keyboard { Keyboard, falls_on }
import ./scale { Degree, Scale }

pub data Note { pitch: Int, beats: Int }
pub data Phrase { notes: List<Note> }

// The phrase can begin anywhere from G3 to G4, which covers every note's name.
pub const lowest_start = -500
pub const highest_start = 700
pub type Start = Int where lowest_start <= it <= highest_start

// Each note's degree and its length in beats. The tune winds up from home, leaps to the octave, and
// lingers on the third note on its way back.
const tune: List<(Degree, Int)> = [
  (0, 2), (1, 1), (2, 2), (1, 1), (3, 1), (2, 1), (4, 3),
  (7, 2), (6, 1), (5, 1), (4, 2), (3, 1), (2, 3), (1, 1), (0, 4),
]

pub fn Phrase.in_scale(scale: Scale, home: Int) -> Phrase {
  // The phrase has all of the scale's notes, and no others. Figures 3 and 6 rely on that, since
  // they measure the scale and play the phrase.
  claim every note in result.notes { scale.pitches(home).has(note.pitch) }
  claim every pitch in scale.pitches(home) {
    any note in result.notes { note.pitch == pitch }
  }

  claim result.notes.first()?.pitch == home and result.notes.last()?.pitch == home
  claim every note in result.notes { note.beats > 0 }

  // It ends by coming down the whole scale, which is where a roll can always name the notes.
  claim result.notes.size >= 8 and every degree in 0..8 {
    result.notes[result.notes.size - 1 - degree].pitch == home + scale.offsets[degree]
  }

  Phrase {
    notes: tune.map(((degree, beats)) => Note { pitch: home + scale.offsets[degree], beats }),
  }
}

// Some pitches, one after another at an even pace.
pub fn Phrase.walk(pitches: [Int]) -> Phrase {
  Phrase { notes: pitches.map(pitch => Note { pitch, beats: 2 }) }
}

pub fn Phrase.pitches(self) -> List<Int> {
  claim result.size == @notes.size and every i in 0..@notes.size { result[i] == @notes[i].pitch }

  @notes.map(note => note.pitch)
}

// How many beats go by before the note at `index` begins.
pub fn Phrase.beats_before(self, index: Size) -> Int { @notes[..index].sum(note => note.beats) }

pub fn Phrase.moved_to(self, start: Int) -> Phrase {
  claim result.notes.size == @notes.size
  claim if @notes.size > 0 { result.notes[0].pitch == start }
  claim every i in 0..@notes.size { result.notes[i].beats == @notes[i].beats }

  // Every interval is kept to the cent, and not only those between neighbors.
  claim every i in 0..@notes.size {
    every j in 0..@notes.size {
      result.notes[j].pitch - result.notes[i].pitch == @notes[j].pitch - @notes[i].pitch
    }
  }

  first = @notes.first() else return self
  distance = start - first.pitch
  Phrase { notes: @notes.map(note => Note { ..note, pitch: note.pitch + distance }) }
}

// A phrase can't drift: wherever it has been, moving it back gives the phrase that you began with.
pub proof fn moving_back_restores(phrase: Phrase, elsewhere: Int) {
  require phrase.notes.size > 0
  claim phrase.moved_to(elsewhere).moved_to(phrase.notes[0].pitch) == phrase
}

// A moved phrase's notes are the scale's too, counted from the new start.
pub proof fn moving_stays_in_the_scale(scale: Scale, home: Int, start: Int) {
  claim Phrase.in_scale(scale, home).moved_to(start) == Phrase.in_scale(scale, start)
}

pub fn Phrase.played_on(self, keyboard: Keyboard) -> Phrase {
  claim has_same_rhythm(result, self)
  claim every i in 0..@notes.size { falls_on(keyboard, @notes[i].pitch, result.notes[i].pitch) }

  Phrase { notes: @notes.map(note => Note { ..note, pitch: keyboard.nearest_key(note.pitch) }) }
}

// The essay says that after a move by whole semitones, the piano makes the same mistakes.
pub proof fn whole_semitones_keep_the_mistakes(phrase: Phrase, start: Int) {
  require phrase.notes.size > 0 and (start - phrase.notes[0].pitch) % 100 == 0

  spec moved = phrase.moved_to(start)
  claim every i in 0..phrase.notes.size {
    moved.played_on(:twelve).notes[i].pitch - moved.notes[i].pitch
      == phrase.played_on(:twelve).notes[i].pitch - phrase.notes[i].pitch
  }
}

pub spec fn has_same_rhythm(one: Phrase, other: Phrase) -> Bool {
  one.notes.size == other.notes.size
    and every i in 0..one.notes.size { one.notes[i].beats == other.notes[i].beats }
}
