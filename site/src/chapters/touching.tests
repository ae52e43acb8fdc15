// The pointer moves the note that the reader meant, and no other.
import test_tabs { BrowserTab, css, open_blank_tab, open_tab }
import ../sound/speaker { Speaker }
import ../test_helpers/figures {
  build_scale, note_slider, pack_notes_low, press, shown, tolerance_slider, turns,
}
import ../test_helpers/listening { FakeSpeaker }
import ../test_helpers/measuring { bead_point, is_same_pixel, middle_y }

with test_tabs, Speaker = FakeSpeaker {}

fn open_touch_screen(width: Int) -> BrowserTab {
  tab = open_blank_tab()
  tab.add_touch_screen()
  tab.visit("/")
  tab.resize(width, 800)
  tab
}

test "on a phone, a bead can be dragged away from the one above it" {
  tab = open_touch_screen(390)
  tab.type(note_slider("#build", 4), "392")
  (x, y) = bead_point(tab, "#build", 3)
  tab.finger_down(css("#build .string"), x + 2.0, y)
  tab.finger_move(css("#build .string"), 0.0, y)
  tab.finger_up()
  expect shown(tab, "#build .bead small") == "0 | 204 | 254 | 392 | 702 | 906 | 1044 | 1200"
}

// The grips grow at 641 pixels. Neighbors' middles are never less than 11 pixels apart.
test "a press near a bead's middle takes that bead, however close the notes are" {
  set_time_limit(120s)
  (figure, width) = each(("#build", 340), ("#compare", 390), ("#build", 641), ("#compare", 1280))
  step = each(50, 70)
  tab = open_touch_screen(width)
  pack_notes_low(tab, step, figure: figure)
  for note in 2..=7 {
    for aside in [-4.0, 4.0] {
      (x, y) = bead_point(tab, figure, note)
      tab.point_at(css("{figure} .string"), x + aside, y)
      tab.pointer_down()
      tab.pointer_up()
      expect tab.is_focused(note_slider(figure, note))
    }
  }
}

// Scrolls the page with a finger that happens to land on this point.
fn scroll_from(tab: BrowserTab, target: Str, x: F64, y: F64) {
  tab.finger_down(target, x, y)
  top = tab.bounding_box(target).y
  tab.finger_move(target, x + 3.0, y - 120.0)
  tab.finger_up()
  expect tab.bounding_box(target).y < top - 50.0
}

test "scrolling past a bead doesn't retune it" {
  tab = open_touch_screen(390)
  (x, y) = bead_point(tab, "#build", 3)
  scroll_from(tab, css("#build .string"), x + 7.0, y)
  expect shown(tab, "#build .bead small") == "0 | 204 | 342 | 498 | 702 | 906 | 1044 | 1200"
}

// A point on a figure's slider, where a press would change its value.
fn slider_point(tab: BrowserTab, figure: Str) -> (Text, F64, F64) {
  if figure == "#retune" { return (tolerance_slider(), 12.0, 18.0) }
  if figure == "#plan" { return (css("#plan .slider"), 12.0, 18.0) }
  if figure == "#move" {
    (roll, track) = (tab.bounding_box(css("#move .roll")), tab.bounding_box("Starting pitch"))
    return (css("#move .roll"), track.x - roll.x + 13.0, track.y - roll.y + 13.0)
  }

  (x, y) = bead_point(tab, figure, 3)
  (css("{figure} .string"), x - 8.0, y)
}

test "scrolling past any figure's slider changes nothing" {
  tab = open_touch_screen(each(340, 800))
  as_opened = shown(tab, "figure")
  (target, x, y) =
    slider_point(tab, each("#slide", "#build", "#compare", "#move", "#retune", "#plan"))
  scroll_from(tab, target, x, y)
  expect shown(tab, "figure") == as_opened
  for slider in [
    "The note between E♭ and E",
    note_slider("#build", 3),
    note_slider("#compare", 3),
  ] {
    expect tab.value(slider) == "342"
  }

  expect tab.value("Starting pitch") == "0" and tab.value(tolerance_slider()) == "10"
}

test "a finger can tap the tolerance's track, and drag along it" {
  tab = open_touch_screen(390)
  slider = tolerance_slider()
  tab.finger_down(slider, 2.0, 18.0)
  tab.finger_up()
  expect shown(tab, "#retune .tolerance") == "Tolerance: 0 cents"
  tab.finger_down(slider, 100.0, 18.0)
  tab.finger_move(slider, tab.bounding_box(slider).width, 18.0)
  expect shown(tab, "#retune .tolerance") == "Tolerance: 50 cents"
  tab.finger_up()
  expect shown(tab, "#retune .tolerance") == "Tolerance: 50 cents"
}

test "a finger can drag the phrase by its bead" {
  tab = open_touch_screen(390)
  tab.type("Starting pitch", "-500")
  (roll, x, top) = slider_point(tab, "#move")
  tab.finger_down(roll, x, top + tab.bounding_box("Starting pitch").height - 26.0)
  tab.finger_move(roll, x, top - 20.0)
  expect shown(tab, "#move .controls .verdict") == "Maqam Rast on G4, up 700 cents"
}

// Where Figure 5's bead is in its roll.
fn start_point(tab: BrowserTab) -> (F64, F64) {
  (roll, track) = (tab.bounding_box(css("#move .roll")), tab.bounding_box("Starting pitch"))
  note = tab.bounding_boxes(css("#move .slot .note"))[0]
  (track.x - roll.x + 13.0, middle_y(note) - roll.y)
}

type Gesture = pinch | pinch_from_other_finger | scroll

// Finger 1 lands on a point of `part`, and finger 2 lands 90 pixels right and 60 up.
fn use_two_fingers(tab: BrowserTab, gesture: Gesture, figure: Str, part: Str, at: (F64, F64)) {
  whole = css("{figure} figure")
  tab.hover(part)
  (outer, inner) = (tab.bounding_box(whole), tab.bounding_box(part))
  (x, y) = (inner.x - outer.x + at.0, inner.y - outer.y + at.1)
  if gesture is :pinch_from_other_finger { tab.finger_down(whole, x + 90.0, y - 60.0, finger: 2) }
  tab.finger_down(whole, x, y)
  if gesture is not :pinch_from_other_finger {
    tab.finger_down(whole, x + 90.0, y - 60.0, finger: 2)
  }

  (spread, rise) = if gesture is :scroll { (0.0, 150.0) } else { (48.0, 0.0) }
  tab.finger_move(whole, x - spread, y - rise)
  tab.finger_move(whole, x + 90.0 + spread, y - 60.0 - rise, finger: 2)
  for finger in [1, 2] { tab.finger_up(finger: finger) }
}

fn third_note(tab: BrowserTab) -> Text {
  "{shown(tab, "#compare [aria-pressed=true]")}: {tab.texts(css("#build .bead small"))[2]}"
}

test "two fingers leave the reader's tuning alone, and one still drags its bead" {
  set_time_limit(120s)
  tab = open_touch_screen(390)
  tab.type(note_slider("#build", 3), "347")
  string = css("#build .string")
  (x, y) = bead_point(tab, "#build", 3)
  for gesture in Gesture.all {
    aside = if gesture is :scroll { 5.0 } else { 0.0 }
    use_two_fingers(tab, gesture, "#build", string, (x + aside, y))
    expect third_note(tab) == "Yours: 347"
  }

  tab.reload()
  expect third_note(tab) == "Yours: 347"
  tab.finger_down(string, x, y)
  tab.finger_move(string, x + 60.0, y)
  tab.finger_up()
  expect third_note(tab) == "Yours: 448"
}

test "two fingers leave an example, the tolerance and the start alone" {
  set_time_limit(120s)
  tab = open_touch_screen(390)
  use_two_fingers(tab, :pinch, "#build", css("#build .string"), bead_point(tab, "#build", 3))
  expect third_note(tab) == "Our oud player: 342" and tab.stored(:local, "tunings") is none

  handle = 8.0 + (tab.bounding_box(tolerance_slider()).width - 16.0) / 5.0
  use_two_fingers(tab, :pinch, "#retune", tolerance_slider(), (handle, 18.0))
  expect shown(tab, "#retune .tolerance") == "Tolerance: 10 cents"

  use_two_fingers(tab, :scroll, "#move", css("#move .roll"), start_point(tab))
  expect shown(tab, "#move .controls .verdict") == "Maqam Rast on C4, its usual home"
}

test "a key moves a slider while one finger rests elsewhere, but not from two until all have lifted" {
  tab = open_tab("/")
  (heading, slider) = (css("#retune figcaption"), tolerance_slider())
  tab.hover(heading)
  tab.finger_down(heading, 20.0, 8.0)
  tab.press_in(slider, "right")
  expect tab.value(slider) == "11"
  tab.finger_down(heading, 200.0, 8.0, finger: 2)
  tab.finger_up()
  tab.press_in(slider, "right")
  expect tab.value(slider) == "11"
  tab.finger_up(finger: 2)
  tab.press_in(slider, "right")
  expect tab.value(slider) == "12"
}

test "the sliders work again after fingers lift from a piece that has gone meanwhile" {
  tab = open_tab("/")
  tab.click("Add to the set")
  title = css("#plan .piece-title")
  for finger in [1, 2] {
    tab.finger_down(title, 100.0 * F64(finger), 8.0, finger: finger)
  }

  tab.store(:unsent, "set", none)
  expect not tab.is_visible(title)
  for finger in [1, 2] { tab.finger_up(finger: finger) }
  tab.press_in(tolerance_slider(), "right")
  expect tab.value(tolerance_slider()) == "11"
}

test "on a laptop, a finger on Figure 5's track scrolls, and a click there moves the phrase" {
  tab = open_tab("/")
  tab.resize(1100, 800)
  roll = css("#move .roll")
  tab.hover(roll)
  (x, y) = start_point(tab)
  top = tab.bounding_box(roll).y
  tab.finger_down(roll, x, y - 70.0)
  expect tab.value("Starting pitch") == "0"
  tab.finger_move(roll, x, y - 220.0)
  tab.finger_up()
  expect tab.bounding_box(roll).y < top - 100.0
  expect shown(tab, "#move .controls .verdict") == "Maqam Rast on C4, its usual home"
  expect turns(tab) == ["E♭4 up 42", "B♭4 up 44"]

  tab.point_at(roll, x, y - 70.0)
  tab.pointer_down()
  tab.pointer_up()
  expect is_same_pixel(start_point(tab).1, y - 70.0)

  tab.finger_down(roll, x, y - 70.0)
  tab.finger_move(roll, x, y + 30.0)
  tab.finger_up()
  expect is_same_pixel(start_point(tab).1, y + 30.0)
}

// Scrolls the page until the figure's string is this far down the window.
fn scroll_string_to(tab: BrowserTab, figure: Str, height: F64) {
  string = css("{figure} .string")
  tab.hover(string)
  tab.scroll_by(string, 0.0, tab.bounding_box(string).y - height)
  expect is_same_pixel(tab.bounding_box(string).y, height)
}

test "the string stays under the finger when a drag adds a line to the row of tunings" {
  tab = open_touch_screen(390)
  tab.type(note_slider("#build", 3), "330")
  press(tab, "#compare", "Our singer")
  scroll_string_to(tab, "#compare", 400.0)
  string = css("#compare .string")
  (x, y) = bead_point(tab, "#compare", 3)

  tab.finger_down(string, x, y)
  for aside in [20.0, 30.0, -20.0] {
    tab.finger_move(string, x + aside, y)
    expect shown(tab, "#compare [aria-pressed=true]") == "Yours 2"
    expect is_same_pixel(tab.bounding_box(string).y, 400.0)
  }

  tab.finger_up()
  expect is_same_pixel(tab.bounding_box(string).y, 400.0)
}

// Each drag adds a button to three rows and a Delete button. On paper this scale is all on keys, so
// Figure 3's verdict changes too, and changes back when the note returns.
test "a string stays where it is in the window, whatever a drag changes around it" {
  set_time_limit(120s)
  figure = each("#build", "#compare")
  (width, height) = each((340, 690.0), (390, 2.0), (390, 300.0), (700, 690.0), (1280, 400.0))
  tab = open_touch_screen(width)
  build_scale(tab, "Nahawand", "Hijaz")
  string = css("{figure} .string")
  for label in ["Yours", "Yours 2", "Yours 3", "Yours 4"] {
    press(tab, figure, "On paper")
    scroll_string_to(tab, figure, height)
    (x, y) = bead_point(tab, figure, 4)
    tab.point_at(string, x, y)
    tab.pointer_down()
    for aside in [12.0, 0.0, -12.0, 0.0, 12.0] {
      tab.point_at(string, x + aside, y)
      expect is_same_pixel(tab.bounding_box(string).y, height)
    }

    tab.pointer_up()
    expect is_same_pixel(tab.bounding_box(string).y, height)
    expect shown(tab, "#compare [aria-pressed=true]") == label
  }
}

test "Figure 7's tolerance stays under the pointer while the lists above and below it change" {
  set_time_limit(120s)
  tab = open_touch_screen(each(340, 1280))
  for start in ["0", "13", "31"] {
    tab.type("Starting pitch", start)
    tab.click("Add to the set")
  }

  slider = css("#plan .slider")
  tab.hover(slider)
  box = tab.bounding_box(slider)
  tab.pointer_down()
  for (x, cents) in [(1.0, 0), (box.width - 1.0, 50), (1.0, 0)] {
    tab.point_at(slider, x, 18.0)
    expect tab.value(slider) == "{cents}" and is_same_pixel(tab.bounding_box(slider).y, box.y)
  }

  tab.pointer_up()
}

test "a bead stays where it was when a touch is interrupted" {
  tab = open_tab("/")
  string = css("#slide .string")
  (x, y) = bead_point(tab, "#slide", 3)
  tab.finger_down(string, x, y)
  tab.finger_move(string, x + 150.0, y)
  tab.cancel_touch()
  tab.point_at(string, x, y)
  expect tab.value("The note between E♭ and E") == "400"
}
