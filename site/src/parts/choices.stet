import ../rules/jins { Example }
import ../rules/maqam
import ../tuning
import ../words

// A titled row of buttons, of which the chosen one is pressed.
pub view Choices(title: Str, children: view()) {
  <div class="choices" role="group" aria-label={title}>
    <span class="small-title" aria-hidden="true">{title}</span>
    <div>children()</div>
  </div>
}

// The reader's own tunings stand in the same row as the examples, and none is set above the rest.
pub view TuningChoices() {
  <Choices title="{tuning.title}: example tunings">
    for example in Example.all {
      <button
        aria-pressed={tuning.source == :example(example)}
        on.click={tuning.choose_example(example)}
      >
        {example.label}
      </button>
    }
    if tuning.own_entries.is_empty() { <button disabled>"Yours"</button> }
    for entry in tuning.own_entries key entry.number {
      <button
        aria-pressed={tuning.source == :own(entry.number)}
        on.click={tuning.choose_own(entry)}
      >
        {entry.label()}
      </button>
    }
  </Choices>
}

// The later figures begin with these, so that nobody has to scroll back to try another scale.
pub view ScaleChoices() {
  live place = maqam.pairings.find(tuning.maqam) else panic("every pairing is listed")

  <div class="controls">
    <label class="choices">
      <span class="small-title">"Scale"</span>
      <select value={@place} on.change={tuning.choose(maqam.pairings[value])}>
        for index, pairing in maqam.pairings key index {
          <option value={index}>{words.scale_label(pairing)}</option>
        }
      </select>
    </label>
    <TuningChoices/>
  </div>
}
