import ./pitch { intervals, semitone }

// What a pianist would call the scale that these piano keys make, if it's a familiar one.
pub fn scale_name(keys: [Int]) -> Text? {
  match intervals(keys).map(step => step / semitone) {
    [2, 2, 1, 2, 2, 2, 1] => "the major scale"
    [2, 1, 2, 2, 2, 1, 2] => "the Dorian mode"
    [1, 2, 2, 2, 1, 2, 2] => "the Phrygian mode"
    [2, 2, 2, 1, 2, 2, 1] => "the Lydian mode"
    [2, 2, 1, 2, 2, 1, 2] => "the Mixolydian mode"
    [2, 1, 2, 2, 1, 2, 2] => "the natural minor scale"
    [1, 2, 2, 1, 2, 2, 2] => "the Locrian mode"
    [2, 1, 2, 2, 1, 3, 1] => "the harmonic minor scale"
    [2, 1, 2, 2, 2, 2, 1] => "the melodic minor scale"
    else => none
  }
}

test "the white keys make a different mode from each start" {
  white = [0, 200, 400, 500, 700, 900, 1100, 1200, 1400, 1600, 1700, 1900, 2100, 2300]
  for start, word in [
    "major", "Dorian", "Phrygian", "Lydian", "Mixolydian", "natural minor", "Locrian",
  ] {
    expect scale_name(white[start..start + 8]) is some(name) and name.contains(word)
  }
}

expect scale_name([0, 200, 300, 500, 700, 800, 1100, 1200]) == "the harmonic minor scale"
expect scale_name([0, 200, 300, 500, 700, 900, 1100, 1200]) == "the melodic minor scale"
expect scale_name([0, 100, 400, 500, 700, 800, 1100, 1200]) is none
