// The made-up phrase, as it's tuned and as a piano plays it.
import ../parts/choices { ScaleChoices }
import ../parts/essay { Chapter, Figure }
import ../parts/roll { Legend, Roll }
import ../parts/span { Span }
import ../rules/keyboard { Keyboard }
import ../rules/pitch { name_among, octave }
import ../sound/player { PlayButton }
import ../tuning
import ../words

const figure = 3

live home_key = Keyboard.twelve.nearest_key(tuning.home)
live span = Span { low: @home_key - 150, high: @home_key + octave + 150 }

pub view MelodyChapter() {
  <Chapter id="melody" title="A phrase to carry it">
    <p>
      "A scale isn’t yet a maqam. A maqam also has habits: where it sets out, where it pauses, how "
      "it finds its way home. So here is a phrase that we made up for you. It winds through the "
      "lower jins, leaps to the octave, and leans on the third note on its way down."
    </p>
    <Figure
      number={figure}
      caption="Each stripe is a piano key, and the piano can sound only the thin line along its middle."
    >
      <ScaleChoices/>
      <Roll
        span={@span}
        phrase={tuning.melody}
        names={tuning.names}
        playhead={player.playhead(figure)}
      />
      <Legend/>
      <p class="verdict">{verdict()}</p>
      <div class="buttons">
        <PlayButton figure={figure} label="Play the phrase" phrase={tuning.melody}/>
        <PlayButton
          figure={figure}
          label="Play it on a piano"
          phrase={tuning.melody.played_on(:twelve)}
          is_keyed={true}
        />
      </div>
    </Figure>
    <p>
      "In Rast, most notes come through nearly untouched. The ones that don’t are those that told "
      "you it was Rast. Switch between our oud player and our singer: they differ by a shade, and "
      "the piano turns that shade into the whole difference between minor and major."
    </p>
  </Chapter>
}

fn verdict() -> Text {
  piano = Keyboard.twelve
  worst = piano.worst_served(tuning.pitches)
  gap = piano.gap(worst).abs()
  if gap == 0 {
    return "In this tuning every note is on a key, so the piano loses nothing."
  }

  name = name_among(tuning.names, worst).short()
  "The piano misses {name} the most, by {words.cents(gap)}."
}
