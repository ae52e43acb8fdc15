// The reader's scale on a string, where its inner notes can be slid.
import ../rules/pitch { octave }
import ../rules/scale { InnerDegree }
import ../sound/player { Playhead }
import ../tuning
import ./span { Span }
import ./string { Bead, Grip, Leaders, OudString }

pub live scale_span = Span { low: tuning.home - 65, high: tuning.home + octave + 65 }

pub view ScaleString(playhead: Playhead?) {
  live tag_places = string.tag_places(@scale_span, tuning.names, tuning.home)

  <OudString>
    <Leaders span={@scale_span} pitches={tuning.pitches} places={@tag_places}/>
    for index, offset in tuning.notes.offsets key index {
      name = tuning.names[index].short()
      if InnerDegree.of(index) is some(degree) {
        <Grip
          span={@scale_span}
          home={tuning.home}
          offset={offset}
          name={name}
          below={tuning.notes.offsets[degree - 1]}
          reach={tuning.notes.reach(degree)}
          label="Note {degree + 1} of the scale"
          on.slide={slide(degree, value)}
        />
      }
      <Bead
        span={@scale_span}
        pitch={tuning.home + offset}
        name={name}
        home={tuning.home}
        is_lit={playhead?.index == index}
        tag_shift={@tag_places[index] - tuning.pitches[index]}
      />
    }
  </OudString>
}

fn slide(degree: InnerDegree, offset: Int) {
  tuning.slide(degree, offset)
  player.audition(tuning.pitches[degree], tuning.home)
}
