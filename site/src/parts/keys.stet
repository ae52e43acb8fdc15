// A keyboard from above, drawn so that the back of each key is centered on its pitch.
import ../rules/keyboard { Keyboard }
import ../rules/pitch { is_black_key, note_name, octave, semitone }
import ../sound/player { Playhead }
import ../sound/sound
import ./span { Span }

const black_key_width = 92  // In cents.

// The keys that stand in for `pitches` are marked with a dot. A key goes down only
// when its own pitch is played, so none does for a note that falls between two.
pub view Keys(span: Span, pitches: List<Int>, playhead: Playhead?, keyboard: Keyboard = :twelve) {
  live used = pitches.map(pitch => keyboard.nearest_key(pitch))

  <div class="keys" class.even={keyboard is :twenty_four} aria-hidden="true">
    for key in span.keys(keyboard) {
      (left, right) = span.clip(edges(keyboard, key))
      if left == right { continue }
      <div
        class="key"
        class.black={is_black_key(key)}
        class.quarter={key % semitone != 0}
        class.used={@used.has(key)}
        class.lit={playhead?.pitch == key}
        on.click={sound.pluck(key)}
        style.left="{span.percent(left)}%"
        style.width="{span.share(right - left)}%"
      >
        // A key that's mostly cut off has no room for its name.
        if right - left >= keyboard.step * 3 / 5 { {note_name(key)} }
      </div>
    }
  </div>
}

fn edges(keyboard: Keyboard, key: Int) -> (Int, Int) {
  if keyboard is :twenty_four { return (key - keyboard.step / 2, key + keyboard.step / 2) }

  // The fronts of the white keys divide C to E in three, and F to B in four, as on a real piano.
  (below, above) = match key.floor_mod(octave) {
    0 => (50, 117)
    200 => (83, 83)
    400 => (117, 50)
    500 => (50, 125)
    700 => (75, 100)
    900 => (100, 75)
    1100 => (125, 50)
    else => (black_key_width / 2, black_key_width / 2)
  }

  (key - below, key + above)
}
