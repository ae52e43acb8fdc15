// A phrase as a piano roll. Time runs to the right, and each stripe is a key.
import ../rules/keyboard { Keyboard }
import ../rules/phrase { Phrase }
import ../rules/pitch { Name, is_black_key, key_name, name_among, semitone }
import ../sound/player { Playhead }
import ./roll_names { Position }
import ./span { Span }

// `names` are those of the phrase's scale, and `children` are drawn over the stripes. If
// they put a bead on the first note, the names keep clear of it.
pub view Roll(
  span: Span,
  phrase: Phrase,
  names: List<Name>,
  playhead: Playhead?,
  has_bead: Bool = false,
  children: view(),
) {
  live named = phrase.notes.map(note => name_among(names, note.pitch))
  live positions = roll_names.positions(span, phrase, @named, has_bead)

  <div class="roll">
    <Stripes span={span} playhead={playhead}/>
    <div class="plot">
      <div role="img" aria-label="The phrase: {@named.map(name => name.exact()).join(", ")}">
        for index, note in phrase.notes key index {
          <TimeSlot phrase={phrase} index={index} is_lit={playhead?.index == index}>
            <NoteMarks
              span={span}
              pitch={note.pitch}
              playing={if playhead?.index == index { playhead?.pitch } else { none }}
            />
            if @positions[index] is some(position) {
              <NoteName span={span} name={@named[index]} position={position}/>
            }
          </TimeSlot>
        }
      </div>
      children()
    </div>
  </div>
}

view Stripes(span: Span, playhead: Playhead?) {
  for key in span.keys(:twelve) {
    <div
      class="stripe"
      class.black={is_black_key(key)}
      class.lit={playhead?.pitch == key}
      aria-hidden="true"
      style.bottom="{span.percent(key - semitone / 2)}%"
      style.height="{span.share(semitone)}%"
    >
      <span>{key_name(key)}</span>
    </div>
  }
}

view TimeSlot(phrase: Phrase, index: Size, is_lit: Bool = false, children: view()) {
  live beat_width = 100.0 / F64(phrase.beats_before(phrase.notes.size))

  <div
    class="slot"
    class.lit={is_lit}
    style.left="{@beat_width * F64(phrase.beats_before(index))}%"
    style.width="{@beat_width * F64(phrase.notes[index].beats)}%"
  >
    children()
  </div>
}

// The note, its nearest key and the gap between them. Whichever is `playing` is lit.
view NoteMarks(span: Span, pitch: Int, playing: Int?) {
  live nearest = Keyboard.twelve.nearest_key(pitch)

  <div
    class="gap"
    style.bottom="{span.percent(min(pitch, @nearest))}%"
    style.height="{span.share((pitch - @nearest).abs())}%"
  ></div>
  <div class="keyed" class.lit={playing == @nearest} style.bottom="{span.percent(@nearest)}%"></div>
  <div class="note" class.lit={playing == pitch} style.bottom="{span.percent(pitch)}%"></div>
}

view NoteName(span: Span, name: Name, position: Position) {
  live nearest = Keyboard.twelve.nearest_key(name.pitch)
  live edge = span.percent(
    if position is :under { min(name.pitch, @nearest) } else { max(name.pitch, @nearest) }
  )

  if position is not :usual {
    <div class="pointer {position.name}" style.bottom="{@edge}%"></div>
  }
  <span class="name {position.name}" style.bottom="{@edge}%">{name.short()}</span>
}

// The outline of a phrase, to draw in a Roll.
pub view Ghost(span: Span, phrase: Phrase) {
  for index, note in phrase.notes key index {
    <TimeSlot phrase={phrase} index={index}>
      <div class="ghost-note" style.bottom="{span.percent(note.pitch)}%"></div>
    </TimeSlot>
  }
}

pub view Legend(has_ghost: Bool = false) {
  <ul class="legend">
    <li><i class="note"></i>"The note as tuned"</li>
    <li><i class="keyed"></i>"Its nearest piano key"</li>
    <li><i class="gap"></i>"What’s lost"</li>
    if has_ghost { <li><i class="ghost-note"></i>"Where it began"</li> }
  </ul>
}
