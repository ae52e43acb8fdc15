fn major() -> Scale {
  Scale.from_offsets([0, 200, 400, 500, 700, 900, 1100, 1200]) else panic("that's a scale")
}

test "a note slides alone, and stops short of its neighbors" {
  var scale = major()
  scale.slide(2, 347)
  expect scale.pitches(-100) == [-100, 100, 247, 400, 600, 800, 1000, 1100]
  scale.slide(2, 9000)
  scale.slide(6, -9000)
  expect scale.offsets == [0, 200, 450, 500, 700, 900, 950, 1200]
}

test "notes that are too few, too close or short of the octave aren't a scale" {
  expect Scale.from_offsets([]) is none
  expect Scale.from_offsets([0, 200, 249, 500, 700, 900, 1100, 1200]) is none
  expect Scale.from_offsets([0, 200, 400, 500, 700, 900, 1100, 1199]) is none
}
