import test_tabs { BrowserTab, css, open_tab, wait }
import ../sound/speaker { Speaker }
import ../test_helpers/figures { build_scale, press, shown }
import ../test_helpers/listening { FakeSpeaker, plucked }
import ../test_helpers/measuring { is_same_pixel, middle_y }

with test_tabs, Speaker = FakeSpeaker {}

const as_tuned: List<Int> = [
  0, 204, 342, 204, 498, 342, 702, 1200, 1044, 906, 702, 498, 342, 204, 0,
]

const on_piano: List<Int> = [
  0, 200, 300, 200, 500, 300, 700, 1200, 1000, 900, 700, 500, 300, 200, 0,
]

test "the phrase is played as it's tuned, and then on the nearest keys" {
  tab = open_tab("/")
  tab.click("Play the phrase")
  wait(1s)
  expect shown(tab, ".slot.lit") == "E½♭" and shown(tab, ".stripe.lit") == ""
  wait(6s)
  tab.click("Play it on a piano")
  wait(1s)
  expect shown(tab, ".stripe.lit") == "E♭4"
  wait(6s)
  expect plucked() == as_tuned + on_piano
}

test "each note rings for its own length, on the string and on the piano" {
  tab = open_tab("/")
  tab.click(each("Play the phrase", "Play it on a piano"))
  wait(2100ms)
  expect Speaker.pluck.calls.map(call => call.args.length.ms())
    == [500, 250, 500, 250, 250, 250, 750]
}

test "the verdict names the piano's worst miss" {
  tab = open_tab("/")
  expect tab.is_visible("The piano misses B½♭ the most, by 44 cents.")
  press(tab, "#melody", "Our singer")
  expect tab.is_visible("The piano misses E½♭ the most, by 38 cents.")
  press(tab, "#melody", "On paper")
  build_scale(tab, "Nahawand", "Hijaz")
  expect tab.is_visible("In this tuning every note is on a key, so the piano loses nothing.")
}

fn heights(tab: BrowserTab, target: Str) -> List<F64> { tab.bounding_boxes(target).map(middle_y) }

test "each note and each key is drawn at its own height among the stripes" {
  tab = open_tab("/")
  low_c = heights(tab, css("#melody .stripe", text: "C4"))[0]
  high_c = heights(tab, css("#melody .stripe", text: "C5"))[0]
  for (mark, pitches) in [("note", as_tuned), ("keyed", on_piano)] {
    drawn = heights(tab, css("#melody .slot .{mark}"))
    for i, pitch in pitches {
      expect is_same_pixel(drawn[i], low_c + (high_c - low_c) * F64(pitch) / 1200.0)
    }
  }
}

test "a scale that's picked here is the one in every figure" {
  tab = open_tab("/")
  tab.type(css("#melody select"), "Sikah + Hijaz (Maqam Huzam)")
  expect tab.texts(css("#melody .name"))[..5] == ["E½♭", "F", "G", "F", "A♭"]
  expect shown(tab, "#build .outline") == "Sikah | Hijaz | Rast"
  expect tab.value(css("#retune select")) == tab.value(css("#melody select"))
}

test "what's lost is drawn from the note to its key" {
  tab = open_tab("/")
  for example in ["Our oud player", "Our singer"] {
    press(tab, "#melody", example)
    note = heights(tab, css("#melody .slot .note"))[2]
    keyed = heights(tab, css("#melody .slot .keyed"))[2]
    gap = tab.bounding_box(css("#melody .slot:nth-child(3) .gap"))
    expect is_same_pixel(gap.y, min(note, keyed))
      and is_same_pixel(gap.height, (note - keyed).abs())
  }
}

test "the notes follow each other, and each is as wide as it's long" {
  tab = open_tab("/")
  slots = tab.bounding_boxes(css("#melody .slot"))
  for i, beats in [2, 1, 2, 1, 1, 1, 3, 2, 1, 1, 2, 1, 3, 1, 4] {
    expect is_same_pixel(slots[i].width, slots[1].width * F64(beats))
    if i > 0 {
      expect is_same_pixel(slots[i].x, slots[i - 1].x + slots[i - 1].width)
    }
  }
}
