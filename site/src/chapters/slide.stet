// One note slides between two piano keys.
import ../parts/beating { Beating }
import ../parts/essay { Chapter, Figure }
import ../parts/keys { Keys }
import ../parts/span { Span }
import ../parts/string { Bead, Grip, OudString, Threads }
import ../rules/keyboard { Keyboard }
import ../rules/phrase { Phrase }
import ../rules/pitch { note_name }
import ../sound/player { PlayButton }
import ../words

const figure = 1
const e_flat = 300
const e_natural = 400
const c_to_f = Span { low: -50, high: 625 }

var third = 342
live pitches: List<Int> = [0, 200, @third, 500]
live playhead = player.playhead(figure)

pub view SlideChapter() {
  <Chapter id="slide" title="A note with no key">
    <p>
      <i>"Ahlan wa sahlan"</i>
      ", and welcome to the ensemble. We play " <i>"maqam"</i>
      ", the Arabic system of melodic modes, and the third note of our first tune isn’t on your "
      "piano. It lies in the crack between E♭ and E. That crack is one semitone wide, or a hundred "
      <i>"cents"</i> " (¢), and an oud has no frets to keep a finger out of it."
    </p>
    <Figure
      number={figure}
      caption="Drag the large bead along the string. The arrow keys then move it a cent at a time."
    >
      <div class="close-up">
        <Drawing/>
        <div class="panels">
          <Beating pitch={@third} piano_key={e_flat}/>
          <Beating pitch={@third} piano_key={e_natural}/>
        </div>
      </div>
      <p class="verdict">{verdict(@third)}</p>
      <div class="buttons">
        walk = Phrase.walk(@pitches)
        <PlayButton figure={figure} label="Play the four notes" phrase={walk}/>
        <PlayButton
          figure={figure}
          label="Play the nearest keys"
          phrase={walk.played_on(:twelve)}
          is_keyed={true}
        />
      </div>
    </Figure>
    <p>
      "Near the middle, the note stops sounding like a sour major third or a hopeful minor one, and "
      "becomes itself. We call it "
      <i>"sikah"</i>
      ", or E half-flat, written here as E½♭. The name "
      "covers a small neighborhood. Where you stand in it depends on the tune, the city and who "
      "taught you."
    </p>
    <p>
      "If you double it on either key, the two pitches rub together and the sound throbs. The coral "
      "shapes show one second of that beating. Like everything here, you can follow it with the "
      "sound off."
    </p>
  </Chapter>
}

view Drawing() {
  <div>
    <OudString>
      for i, pitch in @pitches key i {
        if i == 2 {
          <Grip
            span={c_to_f}
            home={0}
            offset={pitch}
            name={note_name(pitch)}
            below={@pitches[i - 1]}
            reach={(e_flat, e_natural)}
            label="The note between E♭ and E"
            on.slide={slide_to(value)}
          />
        }
        <Bead
          span={c_to_f}
          pitch={pitch}
          name={note_name(pitch)}
          home={0}
          is_lit={@playhead?.index == i}
        />
      }
    </OudString>
    <Threads span={c_to_f} pitches={@pitches} keyboard={:twelve}/>
    <Keys span={c_to_f} pitches={@pitches} playhead={@playhead}/>
  </div>
}

fn slide_to(pitch: Int) {
  @third = pitch
  player.audition(pitch, 0)
}

fn verdict(pitch: Int) -> Text {
  key = note_name(Keyboard.twelve.nearest_key(pitch))
  gap = Keyboard.twelve.gap(pitch)
  match gap {
    0 => "You’re right on the piano’s {key}, so this time nothing is lost."
    50 => "Exactly halfway. Our piano takes the lower key, {key}, 50 cents away."
    else => {
      side = if gap > 0 { "below" } else { "above" }
      "The nearest a piano can get is {key}, {words.cents(gap.abs())} {side} your note."
    }
  }
}
