import ../rules/jins { Example }
import ../tuning

// A titled row of buttons, of which the chosen one is pressed.
pub view Choices(title: Str, children: view()) {
  <div class="choices" role="group" aria-label={title}>
    <span class="small-title" aria-hidden="true">{title}</span>
    <div>children()</div>
  </div>
}

// The reader's own tuning stands in the same row as the examples, and none is set above the rest.
pub view TuningChoices() {
  <Choices title="{tuning.title}: example tunings">
    for example in Example.all {
      <button aria-pressed={tuning.example == example} on.click={tuning.choose_example(example)}>
        {example.label}
      </button>
    }
    <button
      disabled={not tuning.has_own}
      aria-pressed={tuning.example is none}
      on.click={tuning.choose_own()}
    >
      "Yours"
    </button>
  </Choices>
}
