// The pieces that the reader has lined up for an evening.
import json { Json }
import ./jins { Example }
import ./maqam { Maqam }
import ./notebook { Entry, Notebook }
import ./phrase { Phrase, Start }
import ./scale { Scale }

pub const most_pieces = 12

// Which of a scale's tunings a piece was taken from.
pub type Source = example(Example) | own(number: Int)
pub Source is Json

// A piece has its own copy of the scale, so nothing that's slid or deleted later can change it.
pub data Piece { maqam: Maqam, source: Source, scale: Scale, start: Start }
pub Piece is Json

pub fn Piece.pitches(self) -> List<Int> { @scale.pitches(@start) }
pub fn Piece.phrase(self) -> Phrase { Phrase.in_scale(@scale, @start) }

pub fn Piece.tuning_label(self) -> Text {
  match @source {
    :example(example) => example.label
    :own(number) => Entry { maqam: @maqam, number }.label()
  }
}

// Its scale no longer has a tuning with that name and those intervals.
pub fn Piece.is_as_it_was(self, notebook: Notebook) -> Bool {
  match @source {
    :example(example) => @maqam.scale(example) != @scale
    :own(number) => notebook.tunings.get(Entry { maqam: @maqam, number })?.scale != @scale
  }
}

// The id tells repeats apart. None is used twice, so a tab that's behind the others can't move or
// remove a piece that it didn't show.
pub data Item { key id: Int, piece: Piece }
pub Item is Json

pub type SetList { pub readonly items: List<Item>, next_id: Int }
  claim @items.size <= 12
  claim every item in @items { item.id < @next_id }
  // allow(slow-guard): a set has twelve pieces at most.
  claim every i in 0..@items.size {
    every j in 0..i { @items[j].id != @items[i].id }
  }
  // A piece stays, just as it was added, until it's removed.
  claim every method except [remove] {
    every item in old @items { @items.has(item) }
  }

pub SetList is Json

pub fn SetList.new() -> SetList { SetList { items: [], next_id: 1 } }

pub fn SetList.is_full(self) -> Bool { @items.size == most_pieces }

// A full set stays as it is.
pub fn SetList.add(edit self, piece: Piece) {
  spec before = old @items
  claim if before.size < 12 {
    @items == before + [Item { id: old @next_id, piece }]
  } else {
    @items == before
  }

  if @is_full() { return }
  @items.push(Item { id: @next_id, piece })
  @next_id += 1
}

pub fn SetList.remove(edit self, id: Int) {
  claim @items == (old @items).filter(item => item.id != id)

  @items.retain(item => item.id != id)
}

// Afterward, `place` other pieces come before this one, or all of them if there are fewer.
pub fn SetList.move(edit self, id: Int, place: Size) {
  spec before = old @items
  claim @items.size == before.size
  claim @items.filter(item => item.id != id) == before.filter(item => item.id != id)
  claim every item in before {
    if item.id == id { @items[min(place, before.size - 1)] == item }
  }

  from = @items.find_where(item => item.id == id) else return
  moved = @items.remove(from)
  spec others = @items
  to = min(place, @items.size)
  @items.insert(to, moved)

  prove before == others[..from] + [before[from]] + others[from..]
  prove @items == others[..to] + [before[from]] + others[to..]
  prove others == others[..from] + others[from..] and others == others[..to] + others[to..]
}
