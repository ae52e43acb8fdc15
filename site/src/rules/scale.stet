// Eight notes from a home note to its octave. The six in between can slide.
import json { Json }
import ./pitch { octave }

// Notes stay this many cents apart, so that they can't cross or hide each other.
pub const narrowest_step = 50

// A note's place in the scale, where 0 is home and 7 is its octave.
pub type Degree = Int where 0 <= it <= 7
pub type InnerDegree = Int where 1 <= it <= 6

// `offsets` has each note's distance above home, in cents.
pub type Scale { pub readonly offsets: List<Int> }
  claim @offsets.size == 8 and @offsets[0] == 0 and @offsets[7] == octave
  claim every i in 0..7 { @offsets[i] + narrowest_step <= @offsets[i + 1] }

pub Scale is Json

pub fn Scale.from_offsets(take offsets: List<Int>) -> Scale? {
  spec given = old offsets
  spec spans_octave = given.size == 8 and given[0] == 0 and given[7] == 1200
  spec is_scale = spans_octave and every i in 0..7 { given[i + 1] - given[i] >= 50 }
  claim if result is some(scale) { is_scale and scale.offsets == given } else { not is_scale }

  if offsets.size != 8 or offsets[0] != 0 or offsets[7] != octave { return none }
  for i in 0..7 {
    if offsets[i] + narrowest_step > offsets[i + 1] { return none }
  }

  Scale { offsets }
}

// The lowest and the highest offset that a note can slide to.
pub fn Scale.reach(self, degree: InnerDegree) -> (Int, Int) {
  claim result.0 <= @offsets[degree] <= result.1
  claim result.0 - @offsets[degree - 1] == 50 and @offsets[degree + 1] - result.1 == 50

  (@offsets[degree - 1] + narrowest_step, @offsets[degree + 1] - narrowest_step)
}

// A note stops short if it would come too close to a neighbor.
pub fn Scale.slide(edit self, degree: InnerDegree, offset: Int) {
  claim every other in 0..8 { other == degree or @offsets[other] == (old @offsets)[other] }
  claim if @offsets[degree - 1] + 50 <= offset <= @offsets[degree + 1] - 50 {
    @offsets[degree] == offset
  }

  claim if offset < @offsets[degree] { @offsets[degree] == @offsets[degree - 1] + 50 }
  claim if offset > @offsets[degree] { @offsets[degree] == @offsets[degree + 1] - 50 }

  (lowest, highest) = @reach(degree)
  @offsets[degree] = offset.clamp(lowest, highest)
}

pub fn Scale.pitches(self, home: Int) -> List<Int> {
  claim result.size == 8 and result[0] == home and result[7] == home + 1200
  claim every degree in 0..8 { result[degree] - home == @offsets[degree] }

  @offsets.map(offset => home + offset)
}
