import ./musician { Written, write_out }

test "a pitch is named for its nearest quarter tone" {
  expect [0, 300, 342, 1050, -150].map(note_name) == ["C", "E♭", "E½♭", "B½♭", "B½♭"]
  expect [0, -100, 1190, 1200].map(key_name) == ["C4", "B3", "C5", "C5"]
  expect [342, 702, -500].map(pitch => plain_name(pitch).exact()) == ["E½♭4 −8¢", "G4 +2¢", "G3"]
}

fn as_written(name: Name) -> Written {
  Written { short: name.short(), numbered: name.numbered(), exact: name.exact() }
}

test "from each quarter tone, every note is spelled as a musician would, wherever it's slid" {
  start = each(-10..=14) * 50
  for distance in 0..=1200 by 25 {
    pitches = [start] + List.filled(7, start + distance)
    expect spell(pitches).map(as_written) == write_out(pitches)
  }
}

test "B♯ and C♭ are numbered for their letters" {
  expect spell([900, 1200, 1200]).map(name => name.numbered()) == ["A4", "B♯4", "C5"]
  expect spell([-100, -50]).map(name => name.numbered()) == ["B3", "C½♭4"]
}

test "the black keys are those with a sharp or a flat in their name" {
  key = each(-12..24) * semitone
  expect is_black_key(key) == (note_name(key).char_count() == 2)
}

test "frequencies are reckoned from A at 440 hertz" {
  expect [900, -300, 0, 350].map(pitch => hertz(pitch).to_fixed(2))
    == ["440.00", "220.00", "261.63", "320.24"]
  expect beat_rate(300, 350).to_fixed(2) == "9.12"
}

expect intervals([0, 204, 342, 204]) == [204, 138, -138]
expect intervals([]).is_empty()
