// The notes that a keyboard would need retuned, at the reader's tolerance.
import ../parts/choices { ScaleChoices }
import ../parts/essay { Chapter, Figure }
import ../parts/gauges { Gauges, Playing }
import ../parts/retuning_list { RetuningList }
import ../parts/settings_bar { SettingsBar }
import ../parts/warnings { Warnings }
import ../rules/cautions
import ../rules/pitch { key_name }
import ../rules/retuning
import ../settings
import ../sound/player { PlayButton }
import ../tuning

const figure = 6

live phrase = tuning.moved_melody
live changes = retuning.retuning_list(@phrase, settings.keyboard, settings.tolerance)
live listed = @changes.map(change => change.pitch)

live playing = player.playhead(figure)
  .map(now => Playing { wanted: @phrase.notes[now.index].pitch, sounded: now.pitch })

pub view RetuneChapter() {
  <Chapter id="retune" title="What to retune before Thursday">
    <p>
      "Keyboard players here have a practical answer: an electronic instrument that lets each key "
      "be tuned up or down. You needn’t touch them all. Decide how large a miss you can live with, "
      "and retune only the notes that fall beyond it."
    </p>
    <Figure
      number={figure}
      caption="Your phrase, from the start that you chose. A note in the blue band, or right on its edge, is left alone. Each key is retuned by itself, so its other octaves are left alone too."
    >
      <ScaleChoices/>
      <SettingsBar/>
      <Gauges
        names={tuning.moved_names}
        listed={@listed}
        keyboard={settings.keyboard}
        tolerance={settings.tolerance}
        playing={@playing}
      />
      <Versions/>
      <Outcome/>
    </Figure>
    <p>
      "How much is too much? That’s yours to judge. A few cents slip by in a quick run, and the "
      "same few can throb in a long note that you hold with the singer."
    </p>
  </Chapter>
}

view Versions() {
  live retuned = retuning.after_retuning(@phrase, settings.keyboard, settings.tolerance)

  <div class="buttons">
    <PlayButton figure={figure} label="Play the ensemble’s notes" phrase={@phrase}/>
    <PlayButton
      figure={figure}
      label="Play before retuning"
      phrase={@phrase.played_on(settings.keyboard)}
      is_keyed={true}
    />
    <PlayButton figure={figure} label="Play after retuning" phrase={@retuned} is_keyed={true}/>
  </div>
}

view Outcome() {
  <div class="panel">
    <p class="verdict" role="status">{verdict()}</p>
    <RetuningList changes={@changes} names={tuning.moved_names} keyboard={settings.keyboard}/>
    for crowded in retuning.crowded_keys(@phrase, settings.keyboard) {
      <p class="crowded">"Two different notes fall on {key_name(crowded)}. {remedy(crowded)}"</p>
    }
    <Warnings cautions={cautions.for_list(@phrase, settings.keyboard, settings.tolerance)}/>
  </div>
}

// Two notes that are both within the tolerance go on sharing their key.
fn remedy(crowded: Int) -> Str {
  if @listed.any(pitch => settings.keyboard.nearest_key(pitch) == crowded) {
    "To tell them apart, the list lends one a spare key."
  } else {
    "To tell them apart, you’d have to lend one a spare key."
  }
}

fn verdict() -> Text {
  count = if @listed.is_empty() {
    "no note is"
  } else {
    @listed.size.with_noun("note is", "notes are")
  }

  "{tuning.title} on {tuning.moved_names[0].exact()}: {count} beyond your tolerance."
}
