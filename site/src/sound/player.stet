// Plays one phrase at a time, and tells its figure which note has been reached. It keeps time by
// the page's clock, so it runs the same with the sound off.
import icons { Icon }
import ../rules/phrase { Phrase }
import ../rules/pitch { octave }
import ./sound

const beat = 250ms

// A button is known by its label and the number of its figure, and in a list by its row's id too.
type Track { figure: Int, label: Text, row: Int? }

// The note that's playing: its place in the phrase, and the pitch that it was given.
pub data Playhead { index: Int, pitch: Int }

var track: Track? = none
var reached: Playhead? = none

pub fn playhead(figure: Int) -> Playhead? {
  if @track?.figure == figure { @reached } else { none }
}

pub live playing_row = @track?.row
pub live is_playing = @track is not none

pub fn stop() {
  @track = none
  @reached = none
}

// Sounds a note that's being slid, over a drone on its home, unless that would drown a phrase.
pub fn audition(pitch: Int, home: Int) {
  if not @is_playing { sound.hold(pitch, home - octave, 600ms) }
}

// `is_keyed` colors the button as a keyboard's.
pub view PlayButton(
  figure: Int,
  label: Str,
  phrase: Phrase,
  is_keyed: Bool = false,
  row: Int? = none,
  ...button,
) {
  live is_mine = @track == Track { figure, label, row }

  fn toggle() {
    was_mine = @is_mine
    stop()
    if not was_mine { @track = Track { figure, label, row } }
  }

  // Each note is read when its turn comes, so the reader can retune a phrase while it plays.
  task perform {
    run while @is_mine

    for index in 0..phrase.notes.size {
      note = phrase.notes[index]
      @reached = Playhead { index, pitch: note.pitch }
      sound.pluck(note.pitch, beat * note.beats)
      await sleep(beat * note.beats)
    }

    stop()
  }

  <button class="play" class.keyed={is_keyed} aria-pressed={@is_mine} on.click={toggle()} ...>
    <Icon name={if @is_mine { icons.square } else { icons.play }}/>
    {label}
  </button>
}
