// A keyboard from above, drawn so that the back of each key is centered on its pitch.
import page
import widgets/list_keys
import ../rules/keyboard { Keyboard }
import ../rules/pitch { is_black_key, key_name, note_name, octave, semitone }
import ../sound/player { Playhead }
import ../sound/sound
import ./span { Span }

const black_key_width = 92  // In cents.

// The keys that stand in for `pitches` are marked with a dot. A key goes down only
// when its own pitch is played, so none does for a note that falls between two.
pub view Keys(span: Span, pitches: List<Int>, playhead: Playhead?, keyboard: Keyboard = :twelve) {
  // Tab stops at just one key, and the arrows go to the others.
  var current: Size = 0
  var id = page.uuid()

  live used = pitches.map(pitch => keyboard.nearest_key(pitch))
  live showing = span.keys(keyboard).filter(key => width(span, keyboard, key) > 0)
  live tab_stop = min(@current, @showing.size - 1)

  fn move_focus(event: KeyEvent) {
    move = list_keys.move_for(event.key, :row) else return
    event.prevent_default()
    next = list_keys.item_after(move, @tab_stop, @showing.size, :stop, _ => true) else return
    Window.focus_match("#keys-{@id} button", next)
  }

  <div
    class="keys"
    class.even={keyboard is :twenty_four}
    id="keys-{@id}"
    role="toolbar"
    aria-label="Keyboard of {keyboard.label}"
    on.keydown={move_focus(event)}
  >
    for index, pitch in @showing key index {
      <button
        class="key plain"
        class.black={is_black_key(pitch)}
        class.quarter={pitch % semitone != 0}
        class.used={@used.has(pitch)}
        class.lit={playhead?.pitch == pitch}
        style.left="{span.percent(span.clip(edges(keyboard, pitch)).0)}%"
        style.width="{span.share(width(span, keyboard, pitch))}%"
        aria-label={key_name(pitch)}
        tabindex={if index == @tab_stop { 0 } else { -1 }}
        on.focus={@current = index}
        on.click={sound.pluck(pitch)}
      >
        // A key that's mostly cut off has no room for its name.
        if width(span, keyboard, pitch) >= keyboard.step * 3 / 5 { {note_name(pitch)} }
      </button>
    }
  </div>
}

// How much of a key shows, in cents.
fn width(span: Span, keyboard: Keyboard, key: Int) -> Int {
  (left, right) = span.clip(edges(keyboard, key))
  right - left
}

fn edges(keyboard: Keyboard, key: Int) -> (Int, Int) {
  if keyboard is :twenty_four { return (key - keyboard.step / 2, key + keyboard.step / 2) }

  // The fronts of the white keys divide C to E in three, and F to B in four, as on a real piano.
  (below, above) = match key.floor_mod(octave) {
    0 => (50, 117)
    200 => (83, 83)
    400 => (117, 50)
    500 => (50, 125)
    700 => (75, 100)
    900 => (100, 75)
    1100 => (125, 50)
    else => (black_key_width / 2, black_key_width / 2)
  }

  (key - below, key + above)
}
