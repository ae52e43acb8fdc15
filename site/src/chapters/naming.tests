// A scale's notes are spelled as a pianist expects, wherever they're named.
import test_tabs { BrowserTab, css, open_tab }
import ../sound/listening { FakeSpeaker }
import ../sound/speaker { Speaker }
import ./reading { build_scale, note_slider, press, shown }

with test_tabs, Speaker = FakeSpeaker {}

// What a screen reader is told of a figure's roll.
fn spoken_phrase(tab: BrowserTab, figure: Str) -> Text {
  tab.name_of(css("{figure} .roll [role=img]"))
}

test "Hijaz on E has a G♯, which is played on the key A♭" {
  tab = open_tab("/")
  build_scale(tab, "Hijaz", "Rast")
  tab.type("Starting pitch", "400")
  expect shown(tab, ".gauge b") == "E | F | G♯ | A | B | C½♯ | D | E"
  expect shown(tab, "#retune tbody tr:nth-child(2) > *") == "A♭4 | down 18 cents | G♯ at 411.0 Hz"
}

test "an octave's number follows the letter" {
  tab = open_tab("/")
  build_scale(tab, "Hijaz", "Nahawand")
  press(tab, "#build", "On paper")
  tab.type("Starting pitch", "-200")
  expect shown(tab, ".gauge b") == "B♭ | C♭ | D | E♭ | F | G♭ | A♭ | B♭"
  expect spoken_phrase(tab, "#move").starts_with("The phrase: B♭3, C♭4, D4, ")
}

test "a note that's too far from its due letter has its plain name" {
  tab = open_tab("/")
  for (note, cents) in [(3, "380"), (4, "430"), (5, "500")] {
    tab.type(note_slider("#build", note), cents)
  }

  expect shown(tab, "#build .tag b") == "C | D | E | F½♭ | F | A | B½♭ | C"
}
