import ./maqam { Maqam }

fn in_rast() -> Phrase {
  Phrase.in_scale(Maqam { lower: :rast, upper: :rast }.scale(:oud), 0)
}

test "the phrase begins and ends at home, and uses every note of the scale" {
  expect in_rast().pitches()
    == [0, 204, 342, 204, 498, 342, 702, 1200, 1044, 906, 702, 498, 342, 204, 0]
}

test "a phrase is moved by its first note, even if that isn't its lowest" {
  expect Phrase.walk([342, 0, 702]).moved_to(-7).pitches() == [-7, -349, 353]
  expect Phrase.walk([]).moved_to(100).notes.is_empty()
}

test "a piano rounds the same phrase differently from different starts" {
  opening = Phrase.walk([0, 204, 342])
  expect opening.played_on(:twelve).pitches() == [0, 200, 300]
  expect opening.moved_to(20).played_on(:twelve).pitches() == [0, 200, 400]
}

test "a keyboard keeps the rhythm, and takes the lower key in a tie" {
  phrase = Phrase { notes: [Note { pitch: -150, beats: 3 }, Note { pitch: 375, beats: 1 }] }
  expect phrase.played_on(:twelve).notes
    == [Note { pitch: -200, beats: 3 }, Note { pitch: 400, beats: 1 }]
  expect phrase.played_on(:twenty_four).pitches() == [-150, 350]
}
