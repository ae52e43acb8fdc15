// The same scale on twelve equal steps and on twenty-four.
import ../parts/choices { ScaleChoices }
import ../parts/essay { Chapter, Figure }
import ../parts/keys { Keys }
import ../parts/scale_string { ScaleString }
import ../parts/string { Threads }
import ../rules/keyboard { Keyboard }
import ../rules/phrase { Phrase }
import ../rules/pitch { intervals }
import ../rules/western
import ../sound/player { PlayButton }
import ../tuning
import ../words

const figure = 4

live walk = Phrase.walk(tuning.pitches)
live playhead = player.playhead(figure)

pub view CompareChapter() {
  <Chapter id="compare" title="Would twice as many keys do?">
    <p>
      "Your piano cuts the octave into twelve equal steps. Put a new key in every crack and you "
      "have twenty-four, each a quarter tone of fifty cents. The idea was argued over here in "
      "Cairo, at the Congress of Arab Music in 1932, and our notation still leans on it."
    </p>
    <Figure
      number={figure}
      caption="One scale on two keyboards. Slide a bead, and watch each keyboard jump to keep up."
    >
      <div class="controls">
        <ScaleChoices/>
        <PlayButton figure={figure} label="Play it as tuned" phrase={@walk}/>
      </div>
      <div id="twelve">
        <ScaleString playhead={@playhead}/>
        <Attempt keyboard={:twelve}/>
      </div>
      <div id="twenty-four"><Attempt keyboard={:twenty_four}/></div>
    </Figure>
    <p>
      "Twenty-four keys never serve a note worse than twelve, and they cut the worst possible "
      "miss from fifty cents to twenty-five. They fit the paper tuning exactly, because that was "
      "drawn on the same grid. But in Rast they give our oud player and our singer the very same "
      "keys. The maqam survives, and the two musicians vanish."
    </p>
  </Chapter>
}

view Attempt(keyboard: Keyboard) {
  live played = @walk.played_on(keyboard)

  <Threads span={scale_string.scale_span} pitches={tuning.pitches} keyboard={keyboard}/>
  <Keys
    span={scale_string.scale_span}
    pitches={tuning.pitches}
    playhead={@playhead}
    keyboard={keyboard}
  />
  <div class="outcome">
    <div>
      <p class="verdict"><b>"On {keyboard.label}"</b>", {verdict(keyboard)}"</p>
      <p class="steps">
        "Its steps are {intervals(@played.pitches()).map(step => "{step}").join(", ")} cents"
      </p>
    </div>
    <PlayButton figure={figure} label="Play on {keyboard.label}" phrase={@played} is_keyed={true}/>
  </div>
}

fn verdict(keyboard: Keyboard) -> Text {
  miss = keyboard.gap(keyboard.worst_served(tuning.pitches)).abs()
  fit = if miss == 0 { "every note has a key" } else { "the worst miss is {words.cents(miss)}" }

  if keyboard is :twelve and western.scale_name(@walk.played_on(keyboard).pitches()) is some(name) {
    "{fit}, and you get {name}."
  } else {
    "{fit}."
  }
}
