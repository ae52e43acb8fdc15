// Chooses which of a phrase's bars to name, so that no name prints over anything else.

pub data Area { left: F64, right: F64, bottom: F64, top: F64 }

// Where a bar's name could go. A `fallback` spot is known to be clear of the bars and of the other
// fallback spots.
pub data Spots { pitch: Int, usual: Area, fallback: Area? }

pub type Place = usual | fallback | left_out

// Names begin in their fallback spots, and take their usual ones in turn as long as there's room.
pub fn settle(bars: [Spots], obstacles: [Area]) -> List<Place> {
  claim result.size == bars.size
  claim names_each_pitch(bars, result)
  claim has_no_collision(bars, obstacles, result)

  // A name is moved or left out only for lack of room.
  claim every at in 0..bars.size {
    result[at] is :usual or not has_room(at, bars, obstacles, result)
  }

  var places = bars.map(bar => if bar.fallback is none { Place.left_out } else { Place.fallback })
  while next_to_settle(bars, obstacles, places) is some(at) {
    invariant places.size == bars.size
    invariant names_each_pitch(bars, places) and has_no_collision(bars, obstacles, places)

    places = List.filled_by(bars.size, i => {
      if i == at {
        Place.usual
      } else if gives_way(i, at, bars, places) {
        :left_out
      } else {
        places[i]
      }
    })
  }

  places
}

// A pitch that's still in its fallback spot goes first, so another's repeat can't take its room.
fn next_to_settle(bars: [Spots], obstacles: [Area], places: [Place]) -> Int? {
  waiting = List
    .filled_by(bars.size, at => at)
    .filter(at => places[at] != :usual and has_room(at, bars, obstacles, places))
  waiting.first_where(at => any i in 0..bars.size { gives_way(i, at, bars, places) })
    else waiting.first()
}

// A name leaves its fallback spot as soon as any bar of the same pitch is named in the usual one.
fn gives_way(other: Int, at: Int, bars: [Spots], places: [Place]) -> Bool {
  places[other] == :fallback and bars[other].pitch == bars[at].pitch
}

fn has_room(at: Int, bars: [Spots], obstacles: [Area], places: [Place]) -> Bool {
  wanted = bars[at].usual
  obstacles.all(obstacle => are_apart(wanted, obstacle)) and every other in 0..bars.size {
    other == at
      or gives_way(other, at, bars, places)
      or is_clear_of(wanted, bars[other], places[other])
  }
}

fn is_clear_of(area: Area, bar: Spots, place: Place) -> Bool {
  match (place, bar.fallback) {
    (:usual, _) => are_apart(area, bar.usual)
    (:fallback, some(fallback)) => are_apart(area, fallback)
    else => true
  }
}

pub fn are_apart(one: Area, other: Area) -> Bool {
  one.right <= other.left
    or other.right <= one.left
    or one.top <= other.bottom
    or other.top <= one.bottom
}

// Every pitch that has a fallback spot is named somewhere.
spec fn names_each_pitch(bars: [Spots], places: [Place]) -> Bool {
  every bar in bars {
    bar.fallback is none
      or any at in 0..bars.size { bars[at].pitch == bar.pitch and places[at] != :left_out }
  }
}

// A name is in a fallback spot that it was given, or is clear of the obstacles and all other names.
spec fn has_no_collision(bars: [Spots], obstacles: [Area], places: [Place]) -> Bool {
  every at in 0..bars.size {
    match places[at] {
      :left_out => true
      :fallback => bars[at].fallback is not none
      :usual => (every obstacle in obstacles { are_apart(bars[at].usual, obstacle) })
        and every other in 0..bars.size {
          other == at or is_clear_of(bars[at].usual, bars[other], places[other])
        }
    }
  }
}
