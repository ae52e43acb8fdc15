import random
import ../rules/fitting { are_apart }
import ../rules/pitch { name_among, spell }
import ../rules/scale { Scale }

// The notes are spread over `room` cents more than the least that they need.
fn drawn_scale(edit dice: random.Rng, room: Int) -> Scale {
  lowest = dice.below(851 - room)
  extras = List.filled_by(6, _ => lowest + dice.below(room + 1)).sorted()
  inner = List.filled_by(6, i => 50 * (i + 1) + extras[i])
  Scale.from_offsets([0] + inner + [1200]) else panic("its notes are 50 cents apart")
}

// The proofs in rules/fitting take this for granted. The rolls cover 1500 and 2700 cents, and are
// tightest in windows of 340 and 641 pixels, less a scroll bar.
test "every note's fallback spot is inside the roll, and clear of the bars and the other such spots" {
  set_time_limit(120s)
  (figure_rems, is_phone) = each((18.45, true), (33.06, false))
  is_moved = each(false, true)
  room = each(0, 100, 400, 850)
  var dice = random.new(u64(room))
  for _ in 0..500 {
    scale = drawn_scale(edit dice, room)
    start = dice.below(1201) - 500
    key = Keyboard.twelve.nearest_key(start)
    span = if is_moved {
      Span { low: -650, high: 2050 }
    } else {
      Span { low: key - 150, high: key + 1350 }
    }

    plot = Plot(span, 16.0, figure_rems, is_phone)
    phrase = Phrase.in_scale(scale, start)
    names = spell(scale.pitches(start))
    spots = plot.spots(phrase, phrase.notes.map(note => name_among(names, note.pitch)))
    expect names.all(name => spots.any(bar => bar.pitch == name.pitch and bar.fallback is not none))

    var taken = plot.bars(phrase)
    taken.push(plot.bead_on(start))
    for area in spots.filter_map(bar => bar.fallback) {
      expect taken.all(other => are_apart(area, other))
      expect 0.0 < area.left and area.right < plot.width and 0.0 < area.bottom and area.top < 432.0
      taken.push(area)
    }
  }
}
