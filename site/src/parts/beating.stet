// Two close pitches swell and fade when they sound together. This draws one second of that.
import icons { Icon }
import math { pi }
import ../rules/pitch { beat_rate, note_name }
import ../sound/sound

const samples = 400

pub view Beating(pitch: Int, piano_key: Int) {
  live rate = beat_rate(pitch, piano_key)

  <div class="panel beating">
    <header>
      <div>
        <h3 class="small-title">"With the piano’s {note_name(piano_key)}"</h3>
        <p>
          if pitch == piano_key {
            "No beating: they agree"
          } else {
            "{@rate.to_fixed(1)} beats a second"
          }
        </p>
      </div>
      if sound.is_on {
        <button
          class="small"
          aria-label="Hear it with {note_name(piano_key)}"
          on.click={sound.hold(pitch, piano_key, 2s)}
        >
          <Icon name={icons.volume_2}/>"Hear it"
        </button>
      }
    </header>
    <svg viewBox="0 -20 {samples} 40" preserveAspectRatio="none" aria-hidden="true">
      <polygon points={outline(@rate)}/>
    </svg>
  </div>
}

// The loudness of the two tones, along the top edge and back along the bottom.
fn outline(rate: F64) -> Text {
  heights = List.filled_by(samples + 1, x => 20.0 * (pi * rate * F64(x) / F64(samples)).cos().abs())
  var points = ""
  for x, height in heights { points.add("{x},-{height.to_fixed(1)} ") }
  for x, height in reverse heights { points.add("{x},{height.to_fixed(1)} ") }
  points
}

test "two beats a second fade at a quarter and at three quarters of the second" {
  points = outline(2.0)
  for point in ["100,0.0", "200,20.0", "300,0.0", "400,20.0"] {
    expect points.contains(" {point} ")
  }
}
