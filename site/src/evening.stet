// The reader's set, which the browser keeps for all its tabs, and its plan.
import storage
import ./rules/set_list { Piece, SetList }
import ./rules/setups
import ./settings
import ./tuning

// This area outlasts a crash of the browser.
live saved = storage.slot("set", SetList(), area: :unsent)

pub live items = @saved.value.items
pub live is_full = @saved.value.is_full()
pub live plan = setups.plan(@items.map(item => item.piece), settings.keyboard, settings.tolerance)

// Adds the scale, the tuning and the start that are showing.
pub fn add() {
  piece = Piece {
    maqam: tuning.maqam,
    source: tuning.source,
    scale: tuning.notes,
    start: tuning.start,
  }

  @saved.change(it => it.add(piece))
}

pub fn remove(id: Int) { @saved.change(it => it.remove(id)) }
pub fn move(id: Int, place: Size) { @saved.change(it => it.move(id, place)) }
