// The controls for the keyboard and the tolerance.
import ../rules/keyboard { Keyboard }
import ../settings
import ../words
import ./choices { Choices }
import ./slider { Slider }
import ./span { Span }

const tolerances = Span { low: 0, high: 50 }

pub view SettingsBar() {
  <div class="controls">
    <Choices title="Keyboard">
      for choice in Keyboard.all {
        <button
          aria-pressed={settings.keyboard == choice}
          on.click={settings.choose_keyboard(choice)}
        >
          {choice.label}
        </button>
      }
    </Choices>
    <label class="tolerance">
      <span class="small-title">"Tolerance: {words.cents(settings.tolerance)}"</span>
      <Slider
        class="slider"
        aria-label="Tolerance in cents"
        min={tolerances.low}
        max={tolerances.high}
        at={settings.tolerance}
        on.slide={settings.choose_tolerance(value)}
        style.--filled="{tolerances.percent(settings.tolerance)}%"
      />
    </label>
  </div>
}
