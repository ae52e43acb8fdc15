// A scale is built from note groups that overlap.
import widgets/dialog
import ../parts/choices { Choices, TuningChoices }
import ../parts/essay { Chapter, Figure }
import ../parts/keys { Keys }
import ../parts/labels { Wanted }
import ../parts/scale_string { ScaleString }
import ../parts/string { Threads }
import ../rules/jins { Jins }
import ../rules/maqam { Group }
import ../rules/notebook { Entry }
import ../rules/phrase { Phrase }
import ../rules/pitch { intervals }
import ../sound/player { PlayButton }
import ../tuning

const figure = 2

// A group's outline reaches this many cents past its end notes, so that two enclose the shared one.
const overhang = 42

live groups = tuning.maqam.groups()

pub view BuildChapter() {
  <Chapter id="build" title="A scale is a chain of small groups">
    <p>
      "You learned scales an octave at a time. We learn them in handfuls of three to five notes. "
      "Each handful is a "
      <i>"jins"</i>
      ", with its own name and its own spacing. To make a scale, "
      "start a second jins on the last note of the first. The note that they share, the "
      <i>"ghammaz"</i> ", is the landing where a melody rests before it climbs on."
    </p>
    <Figure
      number={figure}
      caption="Choose two groups, then slide any large bead. Numbers count cents above the home note."
    >
      <GroupChoices/>
      <Drawing/>
      <p class="verdict" role="status">{verdict()}</p>
      <div class="controls" tabindex="-1">
        <PlayButton figure={figure} label="Play the scale" phrase={Phrase.walk(tuning.pitches)}/>
        <TuningChoices/>
        if tuning.source is :own(number) {
          entry = tuning.own_entry(number)
          <button on.click={ask_to_delete(entry)}>"Delete “{entry.label()}”"</button>
        }
      </div>
      <div class="panels">
        for place, group in @groups key place { <GroupCard group={group} place={place}/> }
      </div>
    </Figure>
    <p>
      "Our oud player likes the third note of Rast low and dark. Our singer lifts it by twenty "
      "cents, and the written sign suggests something in between. They have disagreed happily for "
      "years. Each tuning here is only an example, and as soon as you slide a note, yours joins "
      "the row. The rest of this letter uses whichever you choose."
    </p>
  </Chapter>
}

action ask_to_delete(entry: Entry) {
  skip if running

  question = "Delete the tuning “{entry.label()}”?"
  if await dialog.confirm(question, accept: "Delete", is_destructive: true) { tuning.delete(entry) }
}

view GroupChoices() {
  <div class="controls">
    <Choices title="Lower jins">
      for choice in Jins.all {
        <button aria-pressed={tuning.maqam.lower == choice} on.click={tuning.choose_lower(choice)}>
          {choice.label}
        </button>
      }
    </Choices>
    <Choices title="Upper jins">
      for choice in maqam.upper_choices {
        <button aria-pressed={tuning.maqam.upper == choice} on.click={tuning.choose_upper(choice)}>
          {choice.label}
        </button>
      }
    </Choices>
  </div>
}

view Drawing() {
  live span = scale_string.scale_span
  live playhead = player.playhead(figure)
  live names = @groups.map(name_label)
  live name_places = labels.places(@span, @names)

  <div class="drawing">
    for place, group in @groups key place {
      low = tuning.pitches[group.first] - overhang
      high = tuning.pitches[group.last] + overhang
      <div
        class="outline group-{place}"
        style.left="{@span.percent(low)}%"
        style.width="{@span.share(high - low)}%"
      >
        <span style.translate="{@span.share(@name_places[place] - @names[place].pitch)}cqw">
          {group.jins.label}
        </span>
      </div>
    }
    <ScaleString playhead={@playhead}/>
    <Threads span={@span} pitches={tuning.pitches} keyboard={:twelve}/>
    <Keys span={@span} pitches={tuning.pitches} playhead={@playhead}/>
  </div>
}

fn name_label(group: Group) -> Wanted {
  Wanted {
    pitch: (tuning.pitches[group.first] + tuning.pitches[group.last]) / 2,
    rems: 0.7 * F64(group.jins.label.char_count()),
  }
}

view GroupCard(group: Group, place: Int) {
  live pitches = tuning.pitches[group.first..=group.last].list()

  <div class="panel group-{place}">
    <h3>
      "Jins {group.jins.label} on {tuning.names[group.first].short()} "
      <span lang="ar" dir="rtl">{group.jins.arabic}</span>
    </h3>
    <p>{character(group.jins)}</p>
    <p class="steps">"Steps of {intervals(@pitches).map(step => "{step}").join(", ")} cents"</p>
  </div>
}

table character(kind: Jins) -> Str {
  :rast     => "Upright and settled. Its third is neither major nor minor."
  :bayati   => "Warm and homely. Its second note hovers, then sinks back."
  :hijaz    => "One wide step between two narrow ones."
  :nahawand => "The closest to your minor scale, often with a lower third."
  :sikah    => "Just three notes, and it’s at home between the keys."
}

fn verdict() -> Text {
  shared = @groups[1..].map(group => tuning.names[group.first].short()).join(" and ")
  if tuning.maqam.name() is some(name) {
    "The groups overlap on {shared}, and make a scale of Maqam {name}."
  } else {
    "The groups overlap on {shared}. We have no name for this pairing, but do try it."
  }
}
