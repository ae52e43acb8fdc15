// The plan is compared with a slow search, which tries pitches and cuts one by one.
import random
import ./jins { Example }
import ./maqam
import ./retuning { retuning_list }

// Half of the sets keep to one home and a few scales, so that their pieces can often share.
fn draw_set(edit dice: random.Rng) -> List<Piece> {
  is_wild = dice.below(2) == 0
  home = dice.below(1101) - 500
  var pieces = List<Piece>()
  for _ in 0..dice.below(13) {
    pairing = maqam.pairings[dice.below(if is_wild { 20 } else { 3 })]
    example = Example.all[dice.below(3)]
    var scale = pairing.scale(example)
    for _ in 0..if is_wild { dice.below(9) } else { 0 } {
      scale.slide(1 + dice.below(6), dice.below(1200))
    }

    start = if is_wild { dice.below(1201) - 500 } else { home + dice.below(12) }
    pieces.push(Piece { maqam: pairing, source: :example(example), scale, start })
  }

  pieces
}

// Each note's key in Figure 6, and its pitch.
fn fingering(piece: Piece, keyboard: Keyboard, tolerance: Tolerance) -> List<(Int, Int)> {
  list = retuning_list(piece.phrase(), keyboard, tolerance)
  piece.scale.offsets.map(offset => {
    pitch = piece.start + offset
    (list.first_where(row => row.pitch == pitch)?.key else keyboard.nearest_key(pitch), pitch)
  })
}

fn has_a_tuning(notes: [(Int, Int)], tolerance: Int) -> Bool {
  notes.all(((key, pitch)) => {
    sharers = notes.filter(other => other.0 == key)
    any tried in pitch - tolerance..=pitch + tolerance {
      sharers.all(other => (other.1 - tried).abs() <= tolerance)
    }
  })
}

fn fewest_setups(pieces: [List<(Int, Int)>], tolerance: Int) -> Int {
  var fewest: List<Int> = [0]
  for end in 1..=pieces.size {
    var best = end
    for first in 0..end {
      if has_a_tuning(pieces[first..end].flat_map(notes => notes), tolerance) {
        best = min(best, fewest[first] + 1)
      }
    }

    fewest.push(best)
  }

  fewest[pieces.size]
}

// How many keys would be put back, if each were as soon as it lost its row.
fn rows_lost(setups: [Setup]) -> Int {
  var lost = 0
  for i in 1..setups.size {
    lost += setups[i - 1].rows.count(row => setups[i].rows.all(next => next.key != row.key))
  }

  lost
}

test "a plan can be followed from an untouched keyboard, and no search finds a shorter one" (
  seed: u64,
  keyboard: Keyboard,
  tolerance: Tolerance,
) {
  var dice = random.new(seed)
  pieces = draw_set(edit dice)
  notes = pieces.map(piece => fingering(piece, keyboard, tolerance))
  made = plan(pieces, keyboard, tolerance)
  setups = made.setups
  expect setups.size == fewest_setups(notes, tolerance)

  var turned = Map<Int, Int>(), played = 0
  for setup in setups {
    expect setup.run.first == played and setup.clashes.is_empty() == (played == 0)
    played = setup.run.end
    pressed = notes[setup.run.first..played].flat_map(eight => eight)
    in_the_way = turned.keys().filter(key => {
      pressed.any(note => note.0 == key) and setup.rows.all(row => row.key != key)
    })

    expect setup.put_back == in_the_way.sorted()
    for key in setup.put_back { expect turned.swap_remove(key) is not none }
    for row in setup.rows { turned[row.key] = row.pitch }
    expect turned.count((key, _) => pressed.any(note => note.0 == key)) == setup.rows.size
    for (key, pitch) in pressed {
      expect ((turned.get(key) else key) - pitch).abs() <= tolerance
    }
  }

  expect played == pieces.size
  expect made.put_back_at_end() == turned.keys().filter(key => turned[key] != key).sorted()
  expect setups.sum(setup => setup.put_back.size) <= rows_lost(setups)
}
