// The pointer moves the note that the reader meant, and no other.
import test_tabs { BrowserTab, css, open_blank_tab }
import ../sound/listening { FakeSpeaker }
import ../sound/speaker { Speaker }
import ./reading { centers, note_slider, shown }

with test_tabs, Speaker = FakeSpeaker {}

fn open_touch_screen(width: Int) -> BrowserTab {
  tab = open_blank_tab()
  tab.add_touch_screen()
  tab.visit("/")
  tab.resize(width, 800)
  tab
}

// The middle of a bead, measured from its string's corner.
fn bead_point(tab: BrowserTab, figure: Str, note: Int) -> (F64, F64) {
  box = tab.bounding_box(css("{figure} .string"))
  (centers(tab, "{figure} .bead")[note - 1] - box.x, box.height - 2.0)
}

test "on a phone, a bead can be dragged away from the one above it" {
  tab = open_touch_screen(390)
  tab.type(note_slider("#build", 4), "392")
  (x, y) = bead_point(tab, "#build", 3)
  tab.finger_down(css("#build .string"), x + 2.0, y)
  tab.finger_move(css("#build .string"), 0.0, y)
  tab.finger_up()
  expect shown(tab, "#build .bead small") == "0 | 204 | 254 | 392 | 702 | 906 | 1044 | 1200"
}

// The grips grow at 641 pixels. Neighbors' middles are never less than 11 pixels apart.
test "a press near a bead's middle takes that bead, however close the notes are" {
  set_time_limit(120s)
  (figure, width) = each(("#build", 340), ("#compare", 390), ("#build", 641), ("#compare", 1280))
  step = each(50, 70)
  tab = open_touch_screen(width)
  for note in 2..=7 { tab.type(note_slider(figure, note), "{step * (note - 1)}") }
  for note in 2..=7 {
    for aside in [-4.0, 4.0] {
      (x, y) = bead_point(tab, figure, note)
      tab.point_at(css("{figure} .string"), x + aside, y)
      tab.pointer_down()
      tab.pointer_up()
      expect tab.is_focused(note_slider(figure, note))
    }
  }
}

// Scrolls the page with a finger that happens to land on this point.
fn scroll_from(tab: BrowserTab, target: Str, x: F64, y: F64) {
  tab.finger_down(target, x, y)
  top = tab.bounding_box(target).y
  tab.finger_move(target, x + 3.0, y - 120.0)
  tab.finger_up()
  expect tab.bounding_box(target).y < top - 50.0
}

test "scrolling past a bead doesn't retune it" {
  tab = open_touch_screen(390)
  (x, y) = bead_point(tab, "#build", 3)
  scroll_from(tab, css("#build .string"), x + 7.0, y)
  expect shown(tab, "#build .bead small") == "0 | 204 | 342 | 498 | 702 | 906 | 1044 | 1200"
}
