import test_tabs { BrowserTab, css, open_tab, wait }
import ../sound/speaker { Speaker }
import ../test_helpers/figures {
  build_scale, note_slider, press, shown, slide_notes, tolerance_slider, turns,
}
import ../test_helpers/listening { FakeSpeaker, plucked }
import ../test_helpers/measuring { is_same_pixel, middle_y }

with test_tabs, Speaker = FakeSpeaker {}

fn rows(tab: BrowserTab) -> List<Text> { tab.texts(css("#retune tbody tr")) }
fn listed_keys(tab: BrowserTab) -> Text { shown(tab, "#retune tbody tr > :first-child") }

test "the list says which key to turn, which way and how far" {
  tab = open_tab("/")
  expect rows(tab) == ["E♭4 up 42 cents E½♭ at 318.8 Hz", "B♭4 up 44 cents B½♭ at 478.2 Hz"]
  press(tab, "#retune", "Our singer")
  expect rows(tab) == ["E4 down 38 cents E½♭ at 322.5 Hz", "B4 down 36 cents B½♭ at 483.7 Hz"]
  press(tab, "#retune", "24 steps")
  expect rows(tab) == ["E½♭4 up 12 cents E½♭ at 322.5 Hz", "B½♭4 up 14 cents B½♭ at 483.7 Hz"]
}

test "a note leaves the list just as the tolerance reaches it" {
  tab = open_tab("/")
  for (cents, keys) in [
    ("0", "D4 | E♭4 | F4 | G4 | A4 | B♭4"),
    ("2", "D4 | E♭4 | A4 | B♭4"),
    ("41", "E♭4 | B♭4"),
    ("42", "B♭4"),
  ] {
    tab.type(tolerance_slider(), cents)
    expect listed_keys(tab) == keys
  }

  expect tab.is_visible("Maqam Rast on C4: 1 note is beyond your tolerance.")
  tab.type(tolerance_slider(), "44")
  expect tab.is_visible("Nothing to retune.")
  expect tab.is_visible("Maqam Rast on C4: no note is beyond your tolerance.")
}

test "an arrow key moves the tolerance by one cent" {
  tab = open_tab("/")
  tab.type(tolerance_slider(), "41")
  tab.press_in(tolerance_slider(), "right")
  expect shown(tab, "#retune .tolerance") == "Tolerance: 42 cents"
  expect rows(tab) == ["B♭4 up 44 cents B½♭ at 478.2 Hz"]
}

test "the list and the gauges follow the scale, a slid note and the start" {
  tab = open_tab("/")
  build_scale(tab, "Bayati", "Nahawand")
  tab.type(note_slider("#build", 2), "145")
  tab.type("Starting pitch", "-308")
  expect shown(tab, ".gauge small") == "−8¢ | +37¢ | −14¢ | −10¢ | −6¢ | −28¢ | −12¢ | −8¢"
  expect shown(tab, ".gauge.beyond b") == "B½♭ | C | F½♭ | G"
  expect listed_keys(tab) == "B♭3 | C4 | F4 | G4"
}

test "two notes that want one key are both listed, with a warning" {
  tab = open_tab("/")
  expect tab.count(css(".crowded")) == 0
  slide_notes(tab, [(3, 370), (4, 430)])
  expect listed_keys(tab) == "E4 | F4 (spare) | B♭4"
  expect tab.has_text(css(".crowded"), "Two different notes fall on E4.")
}

test "a key that's near enough for one note isn't retuned for another" {
  tab = open_tab("/")
  slide_notes(tab, [(3, 370), (4, 420)])
  tab.type(tolerance_slider(), "25")
  expect rows(tab) == ["E♭4 (spare) up 70 cents E½♭ at 324.0 Hz", "B♭4 up 44 cents B½♭ at 478.2 Hz"]
  expect shown(tab, ".crowded")
    == "Two different notes fall on E4. To tell them apart, the list lends one a spare key."
  tab.click("Play after retuning")
  wait(1600ms)
  expect plucked() == [0, 200, 370, 200, 400]
}

test "two notes that are both near enough to a key go on sharing it" {
  tab = open_tab("/")
  slide_notes(tab, [(3, 370), (4, 420)])
  tab.type(tolerance_slider(), "30")
  expect listed_keys(tab) == "B♭4"
  expect shown(tab, ".crowded")
    == "Two different notes fall on E4. To tell them apart, you’d have to lend one a spare key."
  tab.click("Play after retuning")
  wait(1600ms)
  expect plucked() == [0, 200, 400, 200, 400]
}

test "a list with a spare key fits a small phone" {
  tab = open_tab("/")
  tab.resize(340, 700)
  slide_notes(tab, [(3, 380), (4, 430), (5, 500)])
  tab.type(tolerance_slider(), "20")
  expect rows(tab)[0] == "E♭4 (spare) up 130 cents F½♭ at 335.4 Hz"
  (table, line) = (tab.bounding_box(css("#retune table")), tab.bounding_box(css(".crowded")))
  expect is_same_pixel(table.width, line.width)
}

test "retuning mends the listed notes, and no others" {
  tab = open_tab("/")
  tab.type("Starting pitch", "100")
  for label in ["Play the ensemble’s notes", "Play before retuning", "Play after retuning"] {
    tab.click(label)
    wait(1s)
    expect shown(tab, ".gauge.lit small") == "+42¢"
  }

  expect plucked() == [100, 304, 442, 100, 300, 400, 100, 300, 442]
}

test "a note that's exactly at the tolerance is drawn on the band's edge" {
  tab = open_tab("/")
  tab.type(tolerance_slider(), "42")
  tip = tab.bounding_boxes(css(".tip"))[2]
  expect is_same_pixel(middle_y(tip), tab.bounding_boxes(css(".band"))[2].y)
}

test "the eye can follow a retuning too: what's played moves from the key to the note" {
  tab = open_tab("/")
  for (label, mark) in [("Play before retuning", ".dial"), ("Play after retuning", ".tip")] {
    tab.click(label)
    wait(1s)
    (bar, target) = (tab.bounding_box(css(".sounded")), tab.bounding_box(css(".gauge.lit {mark}")))
    expect is_same_pixel(middle_y(bar), middle_y(target))
  }
}

test "a note that's below its key hangs down from the middle of its gauge" {
  tab = open_tab("/")
  press(tab, "#retune", "Our singer")
  [dial, stem, tip] = [".dial", ".stem", ".tip"].map(
    part => tab.bounding_boxes(css(".beyond {part}"))[0]
  ) else panic("three parts")
  expect is_same_pixel(stem.y, middle_y(dial))
  expect is_same_pixel(stem.y + stem.height, middle_y(tip))
}

fn expect_marks_on_the_dials(tab: BrowserTab) {
  dial = tab.bounding_box(css(".gauge.lit .dial"))
  if tab.count(css(".sounded")) > 0 {
    expect dial.y < tab.bounding_box(css(".sounded")).y < dial.y + dial.height
  }
}

test "a change of scale in the middle of a note leaves no mark outside the gauges" {
  tab = open_tab("/")
  tab.click("Play before retuning")
  expect tab.count(css(".sounded")) == 1
  tab.type(css("#retune select"), "Bayati + Rast (Maqam Bayati)")
  expect_marks_on_the_dials(tab)
}

test "whatever changes during a note, the mark stays on its gauge, and the next note has one" {
  tab = open_tab("/")
  tab.click(each("Play the ensemble’s notes", "Play before retuning", "Play after retuning"))
  wait(800ms)
  for (control, value) in [
    (note_slider("#build", 3), "448"),
    (note_slider("#build", 3), "254"),
    (css("#move [type=range]"), "700"),
    (css("#move [type=range]"), "-500"),
    (css("#retune select"), "Sikah + Hijaz (Maqam Huzam)"),
  ] {
    tab.type(control, value)
    expect_marks_on_the_dials(tab)
  }

  wait(500ms)
  expect tab.count(css(".sounded")) == 1
  expect_marks_on_the_dials(tab)
}

test "the list doesn't put the higher of two notes on the lower key" {
  tab = open_tab("/")
  build_scale(tab, "Hijaz", "Rast")
  press(tab, "#build", "On paper")
  tab.type(note_slider("#build", 2), "350")
  tab.type("Starting pitch", "220")
  expect rows(tab)[1..3]
    == ["F4 (spare) up 70 cents F½♯ at 363.6 Hz", "F♯4 up 20 cents F♯ at 374.3 Hz"]
}

// What's said under the list.
fn warnings(tab: BrowserTab) -> List<Text> { tab.texts(css("#retune .panel > p:not(.verdict)")) }

test "a key that's turned far, and past its neighbor, is warned of" {
  tab = open_tab("/")
  slide_notes(tab, [(3, 380), (4, 430), (5, 500)])
  tab.type(tolerance_slider(), "20")
  shared = "Two different notes fall on E4. To tell them apart, the list lends one a spare key."
  expect turns(tab) == ["E♭4 (spare) up 130", "B♭4 up 44"]
  expect warnings(tab)
    == [shared, "Your instrument may not turn E♭4 this far.", "E♭4 will sound higher than E4."]

  tab.type(tolerance_slider(), "19")
  expect turns(tab) == ["E♭4 (spare) up 80", "E4 up 30", "B♭4 up 44"]
  expect warnings(tab) == [shared]
}

fn new_warnings(tab: BrowserTab) -> List<Text> {
  warnings(tab).filter(warning => not warning.starts_with("Two different notes"))
}

test "a key isn't out of order with one that's retuned out of its way" {
  tab = open_tab("/")
  press(tab, "#build", "On paper")
  slide_notes(tab, [(2, 190), (5, 850), (4, 770), (3, 710)])
  tab.type(tolerance_slider(), "0")
  expect turns(tab).has("F♯4 (spare) up 110")
  expect new_warnings(tab) == ["Your instrument may not turn F♯4 this far."]
}

test "the warnings go from the lowest key to the highest, and name each key that's passed" {
  tab = open_tab("/")
  slide_notes(tab, [(7, 1150), (6, 1100), (5, 1050), (4, 1000), (3, 950), (2, 900)])
  expect turns(tab) == ["A♭4 (spare) up 150", "C♯5 (spare) down 250", "D5 (spare) down 250"]
  expect new_warnings(tab) == [
    "Your instrument may not turn A♭4 this far.",
    "A♭4 will sound higher than A4.",
    "Your instrument may not turn C♯5 this far.",
    "C♯5 will sound lower than B4 and C5.",
    "Your instrument may not turn D5 this far.",
    "D5 will sound lower than C5.",
  ]
}

test "the figure says that other octaves are left alone" {
  expect open_tab("/").has_text(css("#retune figure"), "its other octaves are left alone")
}
