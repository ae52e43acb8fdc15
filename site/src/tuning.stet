// The scale that the reader has built, which every figure after the first one shares.
import storage
import ./bookmark
import ./rules/jins { Example, Jins }
import ./rules/maqam { Maqam }
import ./rules/notebook { Entry, Notebook, Tuning }
import ./rules/phrase { Phrase, highest_start, lowest_start }
import ./rules/pitch { spell }
import ./rules/scale { InnerDegree }
import ./rules/set_list { Source }

pub live maqam = bookmark.place.maqam

// The reader's own tunings are kept, so that they can be compared with the examples.
live own = storage.slot("tunings", Notebook())
pub live notebook = @own.value
pub live own_entries = @notebook.entries(@maqam)

// The tuning that's showing. The reader's own may have been deleted, in this tab or another.
pub live source: Source = if bookmark.place.prefers_own
    and bookmark.place.last_own.get(@maqam) is some(number)
    and @notebook.tunings.has(own_entry(number)) {
  :own(number)
} else {
  :example(bookmark.place.last_example)
}

live current = match @source {
  :own(number) => @notebook.tunings.get(own_entry(number)) else panic("the source has its tuning")
  :example(example) => Tuning { home: @maqam.usual_home(example), scale: @maqam.scale(example) }
}

pub fn own_entry(number: Int) -> Entry { Entry { maqam: @maqam, number } }

pub live home: Int = @current.home

// A saved tuning keeps the home that it was made on, even if no example begins there any longer.
pub live is_home_usual = Example.all.any(choice => @maqam.usual_home(choice) == @home)

pub live notes = @current.scale
pub live pitches = @notes.pitches(@home)
pub live names = spell(@pitches)
pub live melody = Phrase.in_scale(@notes, @home)
pub live title = if @maqam.name() is some(name) { "Maqam {name}" } else { "Your pairing" }

pub fn choose(pairing: Maqam) { bookmark.change(it => it.maqam = pairing) }
pub fn choose_lower(lower: Jins) { choose(Maqam { ..@maqam, lower }) }
pub fn choose_upper(upper: Jins) { choose(Maqam { ..@maqam, upper }) }

pub fn choose_example(choice: Example) {
  bookmark.change(it => {
    it.last_example = choice
    it.prefers_own = false
  })
}

pub fn choose_own(entry: Entry) {
  bookmark.change(it => {
    it.last_own[entry.maqam] = entry.number
    it.prefers_own = true
  })
}

// Sliding one of an example's notes begins a new tuning.
pub fn slide(degree: InnerDegree, offset: Int) {
  var changed = copy @current
  changed.scale.slide(degree, offset)
  pairing = @maqam
  being_tuned = if @source is :own(number) { own_entry(number) } else { none }
  choose_own(@own.change(it => it.keep(changed, pairing, being_tuned)))
}

pub fn delete(entry: Entry) { @own.change(it => it.remove(entry)) }

pub live start: Int = bookmark.place.start else @current.home
pub live moved_names = spell(@notes.pitches(@start))
pub live moved_melody = @melody.moved_to(@start)

pub fn move_to(pitch: Int) {
  target = pitch.clamp(lowest_start, highest_start)
  is_home = target == @home
  bookmark.change(it => it.start = if is_home { none } else { target })
}
