// Keys and pitches are listed once each, from low to high.

pub spec fn is_rising(pitches: [Int]) -> Bool {
  every i in 0..pitches.size {
    every j in 0..i { pitches[j] < pitches[i] }
  }
}

pub fn low_to_high(pitches: [Int]) -> List<Int> {
  claim every pitch: Int { result.has(pitch) == pitches.has(pitch) }
  claim is_rising(result)

  var found = List<Int>()
  for pitch in pitches {
    invariant every i in 0..found.size {
      every j in 0..i { found[j] != found[i] }
    }

    if not found.has(pitch) { found.push(pitch) }
  }

  found.sorted()
}

expect low_to_high([300, -200, 300, 0]) == [-200, 0, 300]
expect low_to_high([]).is_empty()
