// The phrase is moved to a new starting pitch.
import ../parts/choices { ScaleChoices }
import ../parts/essay { Chapter, Figure }
import ../parts/nudges { Nudges, move_to }
import ../parts/roll { Ghost, Legend, Roll }
import ../parts/slider { Slider }
import ../parts/span { Span }
import ../rules/phrase { Phrase, highest_start, lowest_start }
import ../rules/pitch { intervals, octave, signed }
import ../sound/player { PlayButton }
import ../tuning

const figure = 5
const two_octaves = Span { low: lowest_start - 150, high: highest_start + octave + 150 }

// One of the phrase's intervals, before the move and after it.
type Interval { before: Int, after: Int }

live on_piano = tuning.moved_melody.played_on(:twelve)
live tuned_intervals = compare(tuning.melody, tuning.moved_melody)
live piano_intervals = compare(tuning.melody.played_on(:twelve), @on_piano)

pub view MoveChapter() {
  <Chapter id="move" title="Start somewhere else">
    <p>
      "Some evenings the singer wants it higher, and not always by a whole key. For us that’s no "
      "trouble: every note moves by the same number of cents, so every interval stays exactly as "
      "it was. The piano has to round each note all over again."
    </p>
    <Figure
      number={figure}
      caption="Drag the bead on the first note up or down, or nudge it with the buttons."
    >
      <ScaleChoices/>
      <div class="two-octaves">
        <Roll
          span={two_octaves}
          phrase={tuning.moved_melody}
          names={tuning.moved_names}
          playhead={player.playhead(figure)}
          has_bead={true}
        >
          <Ghost span={two_octaves} phrase={tuning.melody}/>
          <Handle/>
        </Roll>
      </div>
      <Legend has_ghost={true}/>
      <Nudges/>
      <div class="panels">
        <IntervalList id="tuned-intervals" title="As tuned" all={@tuned_intervals}>
          <PlayButton figure={figure} label="Play it from here" phrase={tuning.moved_melody}/>
        </IntervalList>
        <IntervalList id="piano-intervals" title="On a piano" all={@piano_intervals}>
          <PlayButton
            figure={figure}
            label="Play the piano’s version"
            phrase={@on_piano}
            is_keyed={true}
          />
        </IntervalList>
      </div>
    </Figure>
    <p>
      "Move by whole semitones, and the piano at least makes the same mistakes. Now try our oud "
      "player’s Rast just ten cents higher. You may hardly notice that we’ve moved, but two notes "
      "tip over onto the next key, and the piano is playing a different tune."
    </p>
  </Chapter>
}

view Handle() {
  <Slider
    class="handle"
    axis={:upright}
    aria-label="Starting pitch"
    aria-valuetext={tuning.moved_names[0].exact()}
    min={lowest_start}
    max={highest_start}
    at={tuning.start}
    on.slide={move_to(value)}
    style.bottom="{two_octaves.percent(lowest_start)}%"
    style.--reach="{two_octaves.share(highest_start - lowest_start)}%"
  />
}

fn compare(before: Phrase, after: Phrase) -> List<Interval> {
  (was, now) = (intervals(before.pitches()), intervals(after.pitches()))
  List.filled_by(was.size, i => Interval { before: was[i], after: now[i] })
}

view IntervalList(id: HtmlName, title: Str, all: List<Interval>, children: view()) {
  live changed = all.count(interval => interval.before != interval.after)

  <div class="panel" id={id}>
    <h3 class="verdict">"{title}, {@changed} of {all.size} intervals changed"</h3>
    <ol>
      for i, interval in all key i {
        <li class.changed={interval.before != interval.after}>
          <b>{signed(interval.after)}</b>" "<small>"was {signed(interval.before)}"</small>
        </li>
      }
    </ol>
    <div class="buttons">children()</div>
  </div>
}
