// A keyboard from above, drawn so that the back of each key is centered on its pitch.
import ../rules/keyboard { Keyboard }
import ../rules/pitch { is_black_key, note_name, octave }
import ../sound/player { Playhead }
import ../sound/sound
import ./span { Span }

// These widths are in cents.
const black_key_width = 92
const narrowest_named_key = 60

// The keys that stand in for `pitches` are marked with a dot. A key goes down only
// when its own pitch is played, so none does for a note that falls between two.
pub view Piano(span: Span, pitches: List<Int>, playhead: Playhead?) {
  live used = pitches.map(pitch => Keyboard.twelve.nearest_key(pitch))

  <div class="keys" aria-hidden="true">
    for key in span.keys(:twelve) {
      (left, right) = span.clip(edges(key))
      if left == right { continue }
      <div
        class="key"
        class.black={is_black_key(key)}
        class.used={@used.has(key)}
        class.lit={playhead?.pitch == key}
        on.click={sound.pluck(key)}
        style.left="{span.percent(left)}%"
        style.width="{span.share(right - left)}%"
      >
        if right - left >= narrowest_named_key { {note_name(key)} }
      </div>
    }
  </div>
}

// The fronts of the white keys divide C to E in three, and F to B in four, as on a real piano.
fn edges(key: Int) -> (Int, Int) {
  (below, above) = match key.floor_mod(octave) {
    0 => (50, 117)
    200 => (83, 83)
    400 => (117, 50)
    500 => (50, 125)
    700 => (75, 100)
    900 => (100, 75)
    1100 => (125, 50)
    else => (black_key_width / 2, black_key_width / 2)
  }

  (key - below, key + above)
}
