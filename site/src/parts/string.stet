// A fretless string, with a bead for each note and threads that lead to the keys.
import ../rules/keyboard { Keyboard }
import ../rules/pitch { Name }
import ./labels { Wanted }
import ./slider { Slider }
import ./span { Span }

pub view OudString(children: view()) {
  <div class="string">children()</div>
}

// The bead's tag counts cents from `home`, and is drawn `tag_shift` cents along from the bead.
pub view Bead(span: Span, pitch: Int, name: Str, home: Int, is_lit: Bool, tag_shift: Int = 0) {
  <div class="bead" class.lit={is_lit} style.left="{span.percent(pitch)}%">
    <span class="tag" style.margin-left="{span.share(tag_shift)}cqw">
      <b>{name}</b>" "<small>"{pitch - home}"</small>
    </span>
  </div>
}

// The pitch over which each bead's tag has room.
pub fn tag_places(span: Span, names: [Name], home: Int) -> List<Int> {
  labels.places(span, names.map(name => tag_label(name, home)))
}

// A tag is as wide as its bold name or its small digits, whichever needs more.
fn tag_label(name: Name, home: Int) -> Wanted {
  ems = max(0.8 * F64(name.short().char_count()), 0.5 * F64("{name.pitch - home}".size))
  Wanted { pitch: name.pitch, rems: ems * labels.text_size }
}

// A line from each tag down to its bead.
pub view Leaders(span: Span, pitches: List<Int>, places: List<Int>) {
  <svg class="leaders" viewBox="0 0 100 100" preserveAspectRatio="none" aria-hidden="true">
    for i, pitch in pitches key i {
      bead = span.percent(pitch)
      <polyline points="{span.percent(places[i])},0 {bead},65 {bead},100"/>
    }
  </svg>
}

// Lets the reader slide the Bead that comes next. It's the browser's own slider, made invisible and
// laid along the string, so it works by mouse, touch, keys and screen reader. Its numbers count
// cents from `home`, and `below` is where the note before it is.
pub view Grip(
  span: Span,
  home: Int,
  offset: Int,
  name: Str,
  below: Int,
  reach: (Int, Int),
  label: Str,
  on.slide: Int,
) {
  <Slider
    class="grip"
    aria-label={label}
    aria-valuetext="{offset} cents, near {name}"
    min={reach.0}
    max={reach.1}
    at={offset}
    on.slide={on.slide(value)}
    style.left="{span.percent(home + reach.0)}%"
    style.--reach="{span.share(reach.1 - reach.0)}%"
    style.--halfway="{span.share((below + offset) / 2 - reach.0)}cqw"
  />
}

// A line from each pitch to its nearest key. The more it leans, the further the key is from the
// note. A miss that moves aside takes the middle of its thread along, so it's never on another's.
pub view Threads(span: Span, pitches: List<Int>, keyboard: Keyboard) {
  live places = labels.places(span, pitches.map(pitch => miss_label(pitch, keyboard)))

  <svg class="threads" aria-hidden="true">
    <svg viewBox="0 0 100 100" preserveAspectRatio="none">
      for i, pitch in pitches key i {
        gap = keyboard.gap(pitch)
        detour = @places[i] - miss_label(pitch, keyboard).pitch
        <polyline class.bent={gap != 0} points={thread(span, pitch, gap, detour)}/>
      }
    </svg>
    for i, pitch in pitches key i {
      gap = keyboard.gap(pitch)
      <circle cx="{span.percent(pitch)}%" r="4"/>
      if gap != 0 {
        <text x="{span.percent(@places[i])}%" y="55%">{miss(gap)}</text>
      }
    }
  </svg>
}

fn miss(gap: Int) -> Text { "{gap.abs()}¢" }

// A thread with no miss still has a place in the row, so that it passes between its neighbors'.
fn miss_label(pitch: Int, keyboard: Keyboard) -> Wanted {
  gap = keyboard.gap(pitch)
  ems = if gap == 0 { 0.3 } else { 0.62 * F64(miss(gap).char_count()) }
  Wanted { pitch: pitch - gap / 2, rems: ems * labels.text_size }
}

// A thread's points, as percentages across and down.
fn thread(span: Span, pitch: Int, gap: Int, detour: Int) -> Text {
  [(0, 0), (16, 0), (44, detour), (66, detour), (95, 0), (100, 0)]
    .map(((down, aside)) => "{span.percent(pitch + aside) - span.share(gap * down) / 100.0},{down}")
    .join(" ")
}
