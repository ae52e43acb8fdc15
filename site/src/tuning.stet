// The scale that the reader has built, which every figure after the first one shares.
import ./rules/jins { Example, Jins }
import ./rules/maqam { Maqam }
import ./rules/notebook { Entry, Notebook, Tuning }
import ./rules/phrase { Phrase }
import ./rules/scale { InnerDegree, Scale }

pub var chosen = Maqam { lower: :rast, upper: :rast }
var last_example = Example.oud

// The reader's own tunings are kept, so that they can be compared with the examples.
var own = Notebook()
var last_own = Map<Maqam, Entry>()
var prefers_own = false

pub live own_entries = @own.entries(@chosen)

// Just one of these two is in use, and the other is none.
pub live own_entry: Entry? = if @prefers_own { @last_own.get(@chosen) } else { none }
pub live example: Example? = if @own_entry is none { @last_example } else { none }

live current = if @own_entry is some(entry) and @own.tunings.get(entry) is some(kept) {
  kept
} else {
  Tuning {
    home: jins.usual_home(@chosen.lower, @last_example),
    scale: @chosen.scale(@last_example),
  }
}

pub live home = @current.home
pub live notes = @current.scale
pub live pitches = @notes.pitches(@home)
pub live melody = Phrase.in_scale(@notes, @home)
pub live title = if @chosen.name() is some(name) { "Maqam {name}" } else { "Your pairing" }

pub fn choose(pairing: Maqam) { @chosen = pairing }
pub fn choose_lower(lower: Jins) { @chosen = Maqam { ..@chosen, lower } }
pub fn choose_upper(upper: Jins) { @chosen = Maqam { ..@chosen, upper } }

pub fn choose_example(choice: Example) {
  @last_example = choice
  @prefers_own = false
}

pub fn choose_own(entry: Entry) {
  @last_own[entry.maqam] = entry
  @prefers_own = true
}

// Sliding one of an example's notes begins a new tuning.
pub fn slide(degree: InnerDegree, offset: Int) {
  var changed = copy @current
  changed.scale.slide(degree, offset)
  choose_own(@own.keep(changed, @chosen, @own_entry))
}

// The phrase can begin anywhere from G3 to G4, which covers every note's name.
pub const lowest_start = -500
pub const highest_start = 700

// Until the reader moves the phrase, it begins on each scale's usual home.
var chosen_start: Int? = none

pub live start = @chosen_start else @home
pub live moved_melody = @melody.moved_to(@start)

pub fn move_to(pitch: Int) {
  target = pitch.clamp(lowest_start, highest_start)
  @chosen_start = if target == @home { none } else { target }
}
