// A tuner's gauge for each note. The middle is its nearest key, and the band is the tolerance.
import ../rules/keyboard { Keyboard }
import ../rules/pitch { Name, signed }
import ./span { Span }

const dial = Span { low: -58, high: 58 }

// The note that the phrase has reached, and the pitch that was played for it.
pub data Playing { wanted: Int, sounded: Int }

pub view Gauges(
  names: List<Name>,
  listed: List<Int>,
  keyboard: Keyboard,
  tolerance: Int,
  playing: Playing?,
) {
  <div class="gauges">
    <div class="axis" aria-hidden="true">
      for (cents, label) in [(50, "+50¢"), (0, "key"), (-50, "−50¢")] key cents {
        <span style.bottom="{dial.percent(cents)}%">{label}</span>
      }
    </div>
    for i, name in names key i {
      pitch = name.pitch
      gap = keyboard.gap(pitch)
      <div class="gauge" class.beyond={listed.has(pitch)} class.lit={playing?.wanted == pitch}>
        <div class="dial">
          <div class="band" style.height="{dial.share(2 * tolerance)}%"></div>
          <div
            class="stem"
            style.bottom="{dial.percent(min(gap, 0))}%"
            style.height="{dial.share(gap.abs())}%"
          ></div>
          <div class="tip" style.bottom="{dial.percent(gap)}%"></div>
          if playing is some(now) and now.wanted == pitch {
            // If the reader has moved the note since it was played, its old pitch may be off the
            // dial.
            reading = now.sounded - keyboard.nearest_key(pitch)
            if reading.abs() <= 50 {
              <div class="sounded" style.bottom="{dial.percent(reading)}%"></div>
            }
          }
        </div>
        <b>{name.short()}</b>" "<small>"{signed(gap)}¢"</small>
      </div>
    }
  </div>
}
