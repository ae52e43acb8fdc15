// A scale's notes are spelled as a pianist expects, wherever they're named.
import random
import test_tabs { BrowserTab, css, open_tab }
import ../rules/jins { Example }
import ../rules/maqam
import ../rules/musician { Written, write_out }
import ../sound/speaker { Speaker }
import ../test_helpers/figures {
  build_scale, note_slider, number, press, shown, slide_notes, tolerance_slider, tune,
}
import ../test_helpers/listening { FakeSpeaker }

with test_tabs, Speaker = FakeSpeaker {}

// What a screen reader is told of a figure's roll.
fn spoken_phrase(tab: BrowserTab, figure: Str) -> Text {
  tab.name_of(css("{figure} .roll [role=img]"))
}

test "Hijaz on E has a G♯, which is played on the key A♭" {
  tab = open_tab("/")
  build_scale(tab, "Hijaz", "Rast")
  tab.type("Starting pitch", "400")
  expect shown(tab, ".gauge b") == "E | F | G♯ | A | B | C½♯ | D | E"
  expect shown(tab, "#retune tbody tr:nth-child(2) > *") == "A♭4 | down 18 cents | G♯ at 411.0 Hz"
}

test "an octave's number follows the letter" {
  tab = open_tab("/")
  build_scale(tab, "Hijaz", "Nahawand")
  press(tab, "#build", "On paper")
  tab.type("Starting pitch", "-200")
  expect shown(tab, ".gauge b") == "B♭ | C♭ | D | E♭ | F | G♭ | A♭ | B♭"
  expect spoken_phrase(tab, "#move").starts_with("The phrase: B♭3, C♭4, D4, ")
}

test "a note that's too far from its due letter has its plain name" {
  tab = open_tab("/")
  slide_notes(tab, [(3, 380), (4, 430), (5, 500)])
  expect shown(tab, "#build .tag b") == "C | D | E | F½♭ | F | A | B½♭ | C"
}

fn expect_roll_named(tab: BrowserTab, figure: Str, written: [Written]) {
  expect spoken_phrase(tab, figure)
    == "The phrase: {tune.map(degree => written[degree].exact).join(", ")}"
  expect tab.texts(css("{figure} .name")) == tune.map(degree => written[degree].short)
}

// Figures 2 to 4 show the scale on its home.
fn expect_named_at_home(tab: BrowserTab, pitches: [Int], groups: [Int]) {
  written = write_out(pitches)
  names = written.map(note => note.short)
  for figure in ["#build", "#compare"] {
    expect tab.texts(css("{figure} .tag b")) == names
    for degree in 1..=6 {
      expect tab.attribute(note_slider(figure, degree + 1), "aria-valuetext")
        == "{pitches[degree] - pitches[0]} cents, near {names[degree]}"
    }
  }

  group_homes = groups.map(degree => names[degree])
  expect tab.texts(css("#build h3")).map(title => "{title.words().list()[3]}") == group_homes
  overlap = shown(tab, "#build .verdict").cut(',').0.cut('.').0
  expect overlap == "The groups overlap on {group_homes[1..].join(" and ")}"

  expect_roll_named(tab, "#melody", written)
  misses = pitches.map(pitch => 50 - (pitch.floor_mod(100) - 50).abs())
  worst = misses.find_where(miss => miss == misses.max()) else panic("there are notes")
  expect misses[worst] == 0
    or shown(tab, "#melody .verdict").starts_with("The piano misses {names[worst]} the most")
}

// Figures 5 and 6 show it from the reader's start. The tolerance is 0.
fn expect_named_once_moved(tab: BrowserTab, pitches: [Int]) {
  written = write_out(pitches)
  expect_roll_named(tab, "#move", written)
  expect shown(tab, "#move .controls .verdict").contains(" on {written[0].exact}, ")
  expect tab.attribute("Starting pitch", "aria-valuetext") == written[0].exact

  expect tab.texts(css(".gauge b")) == written.map(note => note.short)
  expect shown(tab, "#retune .verdict").contains(" on {written[0].exact}: ")
  listed = [0, 1, 2, 3, 4, 5, 6, 7].filter(degree => pitches[degree] % 100 != 0)
  expect tab.texts(css("#retune td", showing: "Hz")).map(target => "{target.cut(' ').0}")
    == listed.map(degree => written[degree].short)
}

fn pitches_from_start(tab: BrowserTab) -> List<Int> {
  start = number(tab.value("Starting pitch"))
  tab.texts(css("#build .tag small")).map(offset => start + number(offset))
}

// Moves a slider this far, or to its end.
fn slide_by(tab: BrowserTab, slider: Str, distance: Int) {
  lowest = number(tab.attribute(slider, "min") else panic("no min"))
  highest = number(tab.attribute(slider, "max") else panic("no max"))
  tab.type(slider, "{(number(tab.value(slider)) + distance).clamp(lowest, highest)}")
}

test "every figure spells any tuning as a musician would, from any start" {
  set_time_limit(120s)
  place = each(0..maqam.pairings.size)
  pairing = maqam.pairings[place]
  var dice = random.new(u64(place))
  tab = open_tab("/")
  build_scale(tab, pairing.lower.label, pairing.upper.label)
  press(tab, "#build", Example.all[dice.below(3)].label)
  tab.type(tolerance_slider(), "0")
  for note in 2..=7 {
    slide_by(tab, note_slider("#build", note), dice.below(201) - 100)
  }

  expect_named_at_home(tab, pitches_from_start(tab), pairing.groups().map(group => group.first))
  expect_named_once_moved(tab, pitches_from_start(tab))
  for _ in 0..3 {
    tab.type("Starting pitch", "{dice.below(1201) - 500}")
    expect_named_once_moved(tab, pitches_from_start(tab))
  }
}
