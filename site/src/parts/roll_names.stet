// Finds room for the names in a Roll. Its sizes are estimated from roll.css, in pixels from the
// plot's bottom left corner, and chapters/labels.tests measures the result in a browser.
import ../rules/fitting { Area, Spots }
import ../rules/keyboard { Keyboard }
import ../rules/phrase { Phrase }
import ../rules/pitch { Name }
import ./labels
import ./span { Span }

// Where a name is, next to its bar. One that has moved `over` or `under` it gets a pointer.
pub type Position = usual | over | under

const roll_height_rems = 27.0
const line_height = 1.2
const bar_thickness = 8.0
const bead_size = 26.0
const clearance = 0.75

// How far a name is from the line that its bar is drawn on, and a moved one from its slot's side.
const usual_lift = 5.0
const moved_lift = 7.0
const moved_inset = 2.0

// The margins are what the plot leaves of the roll's width: the keys' names, which take 2 rems on a
// phone and 3 elsewhere, then 1.4 rems on its left and 0.5 on its right.
table Screen | margin_rems: F64 | text_rems: F64 {
  phone      | 3.9              | 0.6
  wide       | 4.9              | 0.8
}

type Plot { span: Span, rem: F64, width: F64, text_size: F64 }

fn Plot.new(span: Span, rem: F64, figure_rems: F64, is_phone: Bool) -> Plot {
  screen = if is_phone { Screen.phone } else { Screen.wide }
  Plot {
    span,
    rem,
    width: rem * (figure_rems - screen.margin_rems),
    text_size: rem * screen.text_rems,
  }
}

// `named` has each note's name. The position is none for a repeat that there's no room for.
pub fn positions(span: Span, phrase: Phrase, named: [Name], has_bead: Bool) -> List<Position?> {
  plot = Plot(span, labels.pixels_per_rem, labels.figure_rems, labels.is_phone)
  var obstacles = plot.bars(phrase)
  if has_bead { obstacles.push(plot.bead_on(phrase.notes[0].pitch)) }

  places = fitting.settle(plot.spots(phrase, named), obstacles)
  List.filled_by(named.size, i => match places[i] {
    :usual => some(Position.usual)
    :fallback => fallback_position(phrase, i)
    :left_out => none
  })
}

fn Plot.spots(self, phrase: Phrase, named: [Name]) -> List<Spots> {
  List.filled_by(named.size, i => Spots {
    pitch: named[i].pitch,
    usual: @name_area(@slot(phrase, i), named[i], :usual),
    fallback: fallback_position(phrase, i)
      .map(position => @name_area(@slot(phrase, i), named[i], position)),
  })
}

// The phrase ends by coming down through all eight notes, so there's no bar above and to the right
// of those, or just below and to the left. If their names take turns at the two sides, each has
// three beats to itself, which is enough on the narrowest phone.
fn fallback_position(phrase: Phrase, index: Int) -> Position? {
  step = index - (phrase.notes.size - 8)
  if step < 0 { none } else if step % 2 == 0 { Position.over } else { Position.under }
}

fn Plot.height_of(self, pitch: Int) -> F64 {
  roll_height_rems * @rem * @span.percent(pitch) / 100.0
}

// It runs the length of a note, and from its pitch to its nearest key.
fn Plot.slot(self, phrase: Phrase, index: Int) -> Area {
  beat = @width / F64(phrase.beats_before(phrase.notes.size))
  pitch = phrase.notes[index].pitch
  key = Keyboard.twelve.nearest_key(pitch)
  Area {
    left: beat * F64(phrase.beats_before(index)),
    right: beat * F64(phrase.beats_before(index + 1)),
    bottom: @height_of(min(pitch, key)),
    top: @height_of(max(pitch, key)),
  }
}

fn Plot.bars(self, phrase: Phrase) -> List<Area> {
  List.filled_by(phrase.notes.size, i => grown(@slot(phrase, i), -1.0, bar_thickness / 2.0))
}

fn Plot.bead_on(self, pitch: Int) -> Area {
  bottom = @height_of(pitch) - bead_size / 2.0
  Area { left: -@rem, right: bead_size - @rem, bottom, top: bottom + bead_size }
}

fn Plot.name_area(self, slot: Area, name: Name, position: Position) -> Area {
  (width, height) = (@text_size * ems(name), @text_size * line_height)
  inner = grown(slot, -moved_inset, moved_lift)
  moved_width = max(width, inner.right - inner.left)
  (left, right, bottom) = match position {
    :usual => {
      middle = (slot.left + slot.right) / 2.0
      (middle - width / 2.0, middle + width / 2.0, slot.top + usual_lift)
    }
    :over => (inner.left, inner.left + moved_width, inner.top)
    :under => (inner.right - moved_width, inner.right, inner.bottom - height)
  }

  grown(Area { left, right, bottom, top: bottom + height }, clearance, clearance)
}

fn grown(area: Area, across: F64, up_and_down: F64) -> Area {
  Area {
    left: area.left - across,
    right: area.right + across,
    bottom: area.bottom - up_and_down,
    top: area.top + up_and_down,
  }
}

// The width of a letter, a letter and a sign, or those and a "½".
fn ems(name: Name) -> F64 { [0.78, 1.28, 2.13][name.short().char_count() - 1] }
