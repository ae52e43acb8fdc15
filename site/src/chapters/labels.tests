// The labels of Figures 2 to 5 can be read, wherever the notes are slid.
import test_tabs { BoundingBox, BrowserTab, css, open_tab }
import ../rules/jins { Example }
import ../rules/maqam { Maqam }
import ../rules/phrase { Start }
import ../sound/speaker { Speaker }
import ../test_helpers/figures {
  build_scale, note_slider, pack_notes_high, press, shown, slide_notes, tune,
}
import ../test_helpers/listening { FakeSpeaker }
import ../test_helpers/measuring { bottom, centers, is_same_pixel, middle_x, right }

with test_tabs, Speaker = FakeSpeaker {}

// In pixels. It's about the space between two words at these sizes.
const visible_space = 4.0

// The labels in a row that are cut off, or aren't clearly to the right of the one before.
fn unreadable(tab: BrowserTab, row: Str) -> List<Text> {
  labels = tab.texts(css(row))
  if labels.is_empty() { return [] }

  boxes = tab.bounding_boxes(css(row))
  figure = tab.bounding_box(css("#build figure"))  // Every figure has the same sides.
  var found: List<Text> = []
  for i, box in boxes {
    edge = if i == 0 { figure.x } else { right(boxes[i - 1]) }
    if box.x < edge + visible_space or right(box) > right(figure) {
      found.push("{row}: {labels[i]}")
    }
  }

  found
}

fn expect_readable(tab: BrowserTab) {
  rows = [
    "#build .outline span",
    "#build .tag",
    "#build .threads text",
    "#twelve .tag",
    "#twelve .threads text",
    "#twenty-four .threads text",
  ]
  expect rows.flat_map(row => unreadable(tab, row)) == []
  expect not tab.overflows_horizontally(css("html"))
  expect_rolls_readable(tab)
}

// Whether two boxes overlap, or come within half a pixel of it.
fn touch(one: BoundingBox, other: BoundingBox) -> Bool {
  across = max(one.x - right(other), other.x - right(one))
  down = max(one.y - bottom(other), other.y - bottom(one))
  max(across, down) < 0.5
}

fn is_inside(box: BoundingBox, outer: BoundingBox) -> Bool {
  outer.x <= box.x
    and right(box) <= right(outer)
    and outer.y <= box.y
    and bottom(box) <= bottom(outer)
}

// `scale` has the eight notes' names, and the bead is there if `has_bead`.
fn expect_roll_readable(tab: BrowserTab, figure: Str, scale: [Text], has_bead: Bool) {
  slots = tab.texts(css("{figure} [role=img] .slot"))
  named = List.filled_by(tune.size, i => i).filter(i => slots[i] != "")
  expect named.all(i => slots[i] == scale[tune[i]])
  expect Set.of(named.map(i => tune[i])).size == 8

  roll = tab.bounding_box(css("{figure} .roll"))
  notes = tab.bounding_boxes(css("{figure} .slot .note"))
  keys = tab.bounding_boxes(css("{figure} .slot .keyed"))
  var taken =
    copy notes + copy keys + tab.bounding_boxes(css("{figure} :is(.slot .gap, .stripe span)"))
  if has_bead {
    BoundingBox { x, width, .. } = tab.bounding_box("Starting pitch")
    y = notes[0].y + (notes[0].height - width) / 2.0
    taken.push(BoundingBox { x, y, width, height: width })
  }

  pointed = tab.texts(css("{figure} [role=img] .slot:has(.pointer)"))
  for at, box in tab.bounding_boxes(css("{figure} .name")) {
    (name, note, key) = (slots[named[at]], notes[named[at]], keys[named[at]])
    expect is_inside(box, roll)
    expect taken.filter(other => touch(box, other)) == []
    taken.push(box)

    // It's just over or under its own bar, and if it's off center, a line points to that bar.
    expect max(min(note.y, key.y) - bottom(box), box.y - max(bottom(note), bottom(key))) < 10.0
    expect box.x < middle_x(note) < right(box)
    expect is_same_pixel(middle_x(box), middle_x(note)) or pointed.has(name)
  }
}

fn expect_rolls_readable(tab: BrowserTab) {
  expect_roll_readable(tab, "#melody", tab.texts(css("#build .tag b")), has_bead: false)
  expect_roll_readable(tab, "#move", tab.texts(css(".gauge b")), has_bead: true)
}

fn open_at(width: Int) -> BrowserTab {
  tab = open_tab("/")
  tab.resize(width, 800)
  tab
}

test "on a phone, notes that are slid up to their neighbors can be read" {
  tab = open_at(390)
  slide_notes(tab, [(3, 254), (7, 1150)])
  for figure in ["#build", "#compare"] {
    expect shown(tab, "{figure} .tag")
      == "C 0 | D 204 | D½♯ 254 | F 498 | G 702 | A 906 | B½♯ 1150 | C 1200"
  }

  expect_readable(tab)
}

test "on a phone, close notes don't hide each other's misses" {
  tab = open_at(390)
  slide_notes(tab, [(2, 50), (3, 125), (4, 175)], figure: "#compare")
  expect shown(tab, "#twelve .threads text") == "50¢ | 25¢ | 25¢ | 2¢ | 6¢ | 44¢"
  expect shown(tab, "#twenty-four .threads text") == "25¢ | 25¢ | 2¢ | 6¢ | 6¢"
  expect_readable(tab)
}

test "on a small phone, every note can be read with all of them slid to the top" {
  tab = open_at(340)
  pack_notes_high(tab)
  for figure in ["#build", "#compare"] {
    expect shown(tab, "{figure} .tag small") == "0 | 900 | 950 | 1000 | 1050 | 1100 | 1150 | 1200"
  }

  expect_readable(tab)
}

test "a narrow group's long name doesn't make the page scroll sideways" {
  tab = open_at(340)
  build_scale(tab, "Nahawand", "Nahawand")
  first = each(757, spare_cents)
  slide_to(tab, [:loose(first), :loose(69), :tight(0), :tight(0), :tight(0), :tight(0)])
  expect_readable(tab)
}

// Seven steps of 50 cents leave this much of the octave to share out.
const spare_cents = 850

type Few = Int where 0 <= it <= 40
type Many = Int where 0 <= it <= spare_cents
type Step = tight(Few) | loose(Many)
type Steps = List<Step> where it.size == 6

// The figures stop growing before 1280 pixels.
type PhoneWidth = Int where 340 <= it <= 430
type AnyWidth = Int where 340 <= it <= 1280
type Screen = phone(PhoneWidth) | other(AnyWidth)

// Each step says how much more than 50 cents a note is above the one before, if there's room.
fn slide_to(tab: BrowserTab, steps: Steps) {
  pack_notes_high(tab)
  var used = 0
  for i, step in steps {
    extra: Int = match step {
      :tight(cents) => cents
      :loose(cents) => cents
    }

    used = min(used + extra, spare_cents)
    tab.type(note_slider("#build", i + 2), "{50 * (i + 1) + used}")
  }
}

test "any tuning can be read in any window" (
  pairing: Maqam,
  example: Example,
  steps: Steps,
  start: Start,
  screen: Screen,
) {
  set_time_limit(120s)
  tab = open_at(match screen {
    :phone(width) => width
    :other(width) => width
  })

  build_scale(tab, pairing.lower.label, pairing.upper.label)
  press(tab, "#build", example.label)
  slide_to(tab, steps)
  tab.type("Starting pitch", "{start}")
  expect_readable(tab)
}

// Sikah has three groups, and a miss on every note. The labels grow at 641 pixels.
test "the most crowded tunings can be read" {
  set_time_limit(120s)
  (wide_step, extra) = each((0, 0), (0, 425), (0, 850), (2, 850), (5, 850))
  tab = open_tab("/")
  build_scale(tab, "Sikah", "Nahawand")
  slide_to(tab, List.filled_by(6, i => Step.loose(if i == wide_step { extra } else { 0 })))
  for width in [340, 640, 641, 1280] {
    tab.resize(width, 800)
    expect_readable(tab)
  }
}

// How far across the window each corner of a note's line is, from top to bottom.
fn corners(tab: BrowserTab, drawing: Str, index: Int) -> List<F64> {
  box = tab.bounding_box(css(drawing))
  line = css("{drawing} polyline:nth-of-type({index + 1})")
  points = tab.attribute(line, "points") else panic("no line")
  percents = points.words().list().filter_map(point => point.cut(',').0.to_float())
  percents.map(percent => box.x + box.width * percent / 100.0)
}

test "a bead stays at its pitch, and lines join it to the labels that have moved" {
  set_time_limit(120s)
  tab = open_at(340)
  build_scale(tab, "Sikah", "Rast")
  slide_to(tab, List.filled(6, Step.tight(0)))
  string = tab.bounding_box(css("#twelve .string"))
  beads = centers(tab, "#twelve .bead")
  tags = centers(tab, "#twelve .tag")
  misses = centers(tab, "#twelve .threads text")
  expect tags[6] > beads[6] + 50.0 and misses[6] > beads[6] + 50.0

  for i, cents in [0, 50, 100, 150, 200, 250, 300, 1200] {
    // The string runs on for 65 cents past each end of the octave.
    expect is_same_pixel(beads[i], string.x + string.width * F64(cents + 65) / 1330.0)
    [at_tag, _, at_bead] = corners(tab, "#twelve .leaders", i) else panic("three corners")
    expect is_same_pixel(at_tag, tags[i]) and is_same_pixel(at_bead, beads[i])
    [top, _, above, below, _, _] = corners(tab, "#twelve .threads", i) else panic("six corners")
    expect is_same_pixel(top, beads[i]) and is_same_pixel((above + below) / 2.0, misses[i])
  }
}

test "a tag that has room is right over its bead" {
  tab = open_at(each(390, 1280))
  tags = centers(tab, ".tag")
  for i, bead in centers(tab, ".bead") { expect is_same_pixel(tags[i], bead) }
}

test "on a phone, the rolls name eight notes that are packed together, and no name collides" {
  tab = open_at(each(340, 390))
  pack_notes_high(tab)
  for figure in ["#melody", "#move"] {
    names = tab.texts(css("{figure} .name"))
    expect ["C", "A", "A½♯", "B♭", "B½♭", "B", "B½♯"].all(name => names.has(name))
  }

  expect_rolls_readable(tab)
}

// From a half-flat start, notes that are 100 cents apart all have names of the widest kind.
test "the rolls' widest names can be read at the top and the bottom of Figure 5" {
  set_time_limit(120s)
  tab = open_tab("/")
  build_scale(tab, "Sikah", "Rast")
  slide_to(tab, List.filled(6, Step.loose(each(0, 50))))
  for width in [340, 480, 641, 900] {
    tab.resize(width, 800)
    for start in ["-500", "-450", "651", "700"] {
      tab.type("Starting pitch", start)
      expect_rolls_readable(tab)
    }
  }
}

test "in a wide window, each bar has its name right over it" {
  tab = open_at(1280)
  build_scale(tab, each("Rast", "Sikah"), "Rast")
  for figure in ["#melody", "#move"] {
    names = tab.bounding_boxes(css("{figure} .name"))
    expect names.size == 15
    for i, bar in tab.bounding_boxes(css("{figure} .slot .note")) {
      expect is_same_pixel(middle_x(names[i]), middle_x(bar)) and bottom(names[i]) < bar.y
    }
  }
}
