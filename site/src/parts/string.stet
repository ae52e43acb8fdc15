// A fretless string, with a bead for each note and threads that lead to the keys.
import ../rules/keyboard { Keyboard }
import ../rules/pitch { note_name }
import ./span { Span }

pub view OudString(children: view()) {
  <div class="string">children()</div>
}

// The bead's label counts cents from `home`.
pub view Bead(span: Span, pitch: Int, home: Int, is_lit: Bool) {
  <div class="bead" class.lit={is_lit} style.left="{span.percent(pitch)}%">
    <span class="tag"><b>{note_name(pitch)}</b>" "<small>"{pitch - home}"</small></span>
  </div>
}

// Lets the reader slide the Bead that comes next. It's the browser's own slider, made invisible and
// laid along the string, so it works by mouse, touch, keys and screen reader. Its numbers count
// cents from `home`.
pub view Grip(span: Span, home: Int, offset: Int, reach: (Int, Int), label: Str, on.slide: Int) {
  <input
    class="grip"
    type="range"
    aria-label={label}
    aria-valuetext="{offset} cents, near {note_name(home + offset)}"
    min={reach.0}
    max={reach.1}
    value={offset}
    on.input={on.slide(value)}
    style.left="{span.percent(home + reach.0)}%"
    style.--reach="{span.share(reach.1 - reach.0)}%"
  />
}

// A line from each pitch to its nearest key. The more it leans, the further the key is from the
// note.
pub view Threads(span: Span, pitches: List<Int>, keyboard: Keyboard) {
  <svg class="threads" aria-hidden="true">
    for i, pitch in pitches key i {
      gap = keyboard.gap(pitch)
      <line
        class.bent={gap != 0}
        x1="{span.percent(pitch)}%"
        y1="0"
        x2="{span.percent(pitch - gap)}%"
        y2="100%"
      />
      <circle cx="{span.percent(pitch)}%" r="4"/>
      if gap != 0 {
        <text x="{span.percent(pitch - gap / 2)}%" y="55%">"{gap.abs()}¢"</text>
      }
    }
  </svg>
}
