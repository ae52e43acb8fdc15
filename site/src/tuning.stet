// The scale that the reader has built, which every figure after the first one shares.
import storage
import ./bookmark
import ./rules/jins { Example, Jins }
import ./rules/maqam { Maqam }
import ./rules/notebook { Entry, Notebook, Tuning }
import ./rules/phrase { Phrase, highest_start, lowest_start }
import ./rules/pitch { spell }
import ./rules/scale { InnerDegree }
import ./rules/set_list { Source }

pub live chosen = bookmark.place.maqam

// The reader's own tunings are kept, so that they can be compared with the examples.
live own = storage.slot("tunings", Notebook())
pub live notebook = @own.value
pub live own_entries = @notebook.entries(@chosen)

// Just one of these two is in use, and the other is none.
pub live own_entry = @own_entries.first_where(entry => {
  bookmark.place.prefers_own and bookmark.place.last_own.get(@chosen) == entry.number
})

pub live example: Example? = if @own_entry is none { bookmark.place.last_example } else { none }

pub live source: Source = if @own_entry is some(entry) {
  :own(entry.number)
} else {
  :example(bookmark.place.last_example)
}

live current = if @own_entry is some(entry) {
  @notebook.tunings.get(entry) else panic("every entry has its tuning")
} else {
  Tuning {
    home: @chosen.usual_home(bookmark.place.last_example),
    scale: @chosen.scale(bookmark.place.last_example),
  }
}

pub live home: Int = @current.home

// A saved tuning keeps the home that it was made on, even if no example begins there any longer.
pub live is_home_usual = Example.all.any(choice => @chosen.usual_home(choice) == @home)

pub live notes = @current.scale
pub live pitches = @notes.pitches(@home)
pub live names = spell(@pitches)
pub live melody = Phrase.in_scale(@notes, @home)
pub live title = if @chosen.name() is some(name) { "Maqam {name}" } else { "Your pairing" }

pub fn choose(pairing: Maqam) { bookmark.change(it => it.maqam = pairing) }
pub fn choose_lower(lower: Jins) { choose(Maqam { ..@chosen, lower }) }
pub fn choose_upper(upper: Jins) { choose(Maqam { ..@chosen, upper }) }

pub fn choose_example(choice: Example) {
  bookmark.change(it => {
    it.last_example = choice
    it.prefers_own = false
  })
}

pub fn choose_own(entry: Entry) {
  bookmark.change(it => {
    it.last_own[entry.maqam] = entry.number
    it.prefers_own = true
  })
}

// Sliding one of an example's notes begins a new tuning.
pub fn slide(degree: InnerDegree, offset: Int) {
  var changed = copy @current
  changed.scale.slide(degree, offset)
  (pairing, being_tuned) = (@chosen, @own_entry)
  choose_own(@own.change(it => it.keep(changed, pairing, being_tuned)))
}

pub fn delete(entry: Entry) { @own.change(it => it.remove(entry)) }

pub live start: Int = bookmark.place.start else @current.home
pub live moved_names = spell(@notes.pitches(@start))
pub live moved_melody = @melody.moved_to(@start)

pub fn move_to(pitch: Int) {
  target = pitch.clamp(lowest_start, highest_start)
  is_home = target == @home
  bookmark.change(it => it.start = if is_home { none } else { target })
}
