// Buttons that move the phrase's start, and a line that says where it is.
import ../rules/phrase { highest_start, lowest_start }
import ../rules/pitch { signed }
import ../sound/player
import ../tuning
import ../words
import ./choices { Choices }

pub fn move_to(start: Int) {
  tuning.move_to(start)
  player.audition(tuning.start, tuning.start)
}

pub view Nudges() {
  <div class="controls">
    <Choices title="Move by cents">
      for cents in [-100, -10, -1, 1, 10, 100] {
        <button
          disabled={not (lowest_start <= tuning.start + cents <= highest_start)}
          on.click={move_to(tuning.start + cents)}
        >
          {signed(cents)}
        </button>
      }
      <button disabled={tuning.start == tuning.home} on.click={move_to(tuning.home)}>
        "Back home"
      </button>
    </Choices>
    <p class="verdict">{whereabouts()}</p>
  </div>
}

fn whereabouts() -> Text {
  distance = tuning.start - tuning.home
  cents = words.cents(distance.abs())
  moved = if distance == 0 {
    if tuning.is_home_usual { "its usual home" } else { "its home" }
  } else if distance > 0 {
    "up {cents}"
  } else {
    "down {cents}"
  }

  "{tuning.title} on {tuning.moved_names[0].exact()}, {moved}"
}
