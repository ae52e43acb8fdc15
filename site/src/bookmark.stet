// The reader's place in the essay: what they've chosen in Figures 2 to 7.
import json { Json }
import storage
import ./rules/jins { Example }
import ./rules/keyboard { Keyboard }
import ./rules/maqam { Maqam }
import ./rules/phrase { Start }
import ./rules/retuning { Tolerance }

pub data Place {
  maqam: Maqam = Maqam { lower: :rast, upper: :rast },
  last_example: Example = :oud,

  // For each scale, the number of the reader's own tuning that they chose last.
  last_own: Map<Maqam, Int> = Map(),
  prefers_own: Bool = false,

  // Until the reader moves the phrase, it begins on each scale's usual home.
  start: Start? = none,
  tolerance: Tolerance = 10,
  keyboard: Keyboard = :twelve,
}

pub Place is Json

// Each tab keeps its own place, so that two can be compared. A new tab begins at the latest one.
// If the browser can't save, `latest` says so, once the reader has changed something.
live in_this_tab = storage.slot("place", Place {}, area: :session, shows_notice: false)
live latest = storage.slot("latest-place", Place {})

pub var place = @in_this_tab.found else @latest.value

// The place that a tab opens on is its own from then on, whatever becomes the latest.
task keep_opening_place { @in_this_tab.set(@place) }

pub fn change(make_change: fn(edit Place)) {
  make_change(edit @place)
  @in_this_tab.set(@place)
  @latest.set(@place)
}
