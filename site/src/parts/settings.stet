// The keyboard and the tolerance that a retuning is worked out for.
import ../bookmark
import ../rules/keyboard { Keyboard }
import ../rules/retuning { Tolerance }
import ./choices { Choices }
import ./slider { Slider }
import ./span { Span }

const tolerances = Span { low: 0, high: 50 }

pub live tolerance = bookmark.place.tolerance
pub live instrument = bookmark.place.keyboard

pub view Settings() {
  <div class="controls">
    <Choices title="Keyboard">
      for choice in Keyboard.all {
        <button
          aria-pressed={@instrument == choice}
          on.click={bookmark.change(it => it.keyboard = choice)}
        >
          {choice.label}
        </button>
      }
    </Choices>
    <label class="tolerance">
      <span class="small-title">"Tolerance: {@tolerance.with_noun("cent", "cents")}"</span>
      <Slider
        class="slider"
        aria-label="Tolerance in cents"
        min={tolerances.low}
        max={tolerances.high}
        at={@tolerance}
        on.slide={bookmark.change(it => it.tolerance = value)}
        style.--filled="{tolerances.percent(@tolerance)}%"
      />
    </label>
  </div>
}
