// The tunings that the reader has made.
import json { Json }
import ./maqam { Maqam }
import ./phrase { Start }
import ./scale { Scale }

pub data Tuning { home: Start, scale: Scale }
pub Tuning is Json

// Each scale's tunings are numbered from 1.
pub data Entry { maqam: Maqam, number: Int }
pub Entry is Json

pub fn Entry.label(self) -> Text {
  if @number == 1 { "Yours" } else { "Yours {@number}" }
}

pub type Notebook { pub readonly tunings: Map<Entry, Tuning> }
pub Notebook is Json

pub fn Notebook.new() -> Notebook { Notebook { tunings: Map() } }

// One scale's entries, in order.
pub fn Notebook.entries(self, maqam: Maqam) -> List<Entry> {
  claim every entry: Entry {
    result.has(entry) == (@tunings.has(entry) and entry.maqam == maqam)
  }

  @tunings.keys().filter(entry => entry.maqam == maqam).sorted_by(entry => entry.number)
}

// Keeps a tuning in place of the one that's `being_tuned`, or else beside the scale's others.
pub fn Notebook.keep(edit self, tuning: Tuning, maqam: Maqam, being_tuned: Entry?) -> Entry {
  claim @tunings.get(result) == tuning
  claim if being_tuned is some(entry) { result == entry } else { result.maqam == maqam }

  // No other tuning is lost or changed.
  claim every entry, kept in old @tunings {
    being_tuned == entry or (result != entry and @tunings.get(entry) == kept)
  }

  entry = being_tuned else @blank_entry(maqam)
  @tunings[entry] = tuning
  entry
}

fn Notebook.blank_entry(self, maqam: Maqam) -> Entry {
  claim result.maqam == maqam and not @tunings.has(result)

  var number = 1
  while @tunings.has(Entry { maqam, number }) { number += 1 }
  Entry { maqam, number }
}

pub fn Notebook.remove(edit self, unwanted: Entry) {
  claim not @tunings.has(unwanted)
  claim every entry, kept in old @tunings { entry == unwanted or @tunings.get(entry) == kept }

  _ = @tunings.swap_remove(unwanted)
}
