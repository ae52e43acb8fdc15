// The reader's set, which the browser keeps for all its tabs.
import storage
import ./rules/set_list { Piece, SetList }
import ./tuning

// This area outlasts a crash of the browser.
live saved = storage.slot("set", SetList(), area: :unsent)

pub live items = @saved.value.items
pub live is_full = @saved.value.is_full()

// Adds the scale, the tuning and the start that are showing.
pub fn add() {
  piece = Piece {
    maqam: tuning.chosen,
    source: tuning.source,
    scale: tuning.notes,
    start: tuning.start,
  }

  @saved.change(it => it.add(piece))
}

pub fn remove(id: Int) { @saved.change(it => it.remove(id)) }
pub fn move(id: Int, place: Size) { @saved.change(it => it.move(id, place)) }
