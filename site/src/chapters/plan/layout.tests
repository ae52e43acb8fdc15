// All of Figure 7 can be read, however wide the window is.
import test_tabs { BoundingBox, BrowserTab, css, open_tab }
import ../../sound/speaker { Speaker }
import ../../test_helpers/lining_up { add_the_hardest_set, summary }
import ../../test_helpers/listening { FakeSpeaker }

with test_tabs, Speaker = FakeSpeaker {}

fn expect_apart(tab: BrowserTab, selector: Str) {
  all = tab.bounding_boxes(css("#plan {selector}"))
  figure = tab.bounding_box(css("#plan figure"))
  expect all.size >= 12
  for i, box in all {
    expect figure.x < box.x and box.x + box.width < figure.x + figure.width
    inner = BoundingBox {
      x: box.x + 0.1,
      y: box.y + 0.1,
      width: box.width - 0.2,
      height: box.height - 0.2,
    }

    expect all[..i].all(other => not other.overlaps(inner))
  }
}

// At 641 pixels a piece's notes go into one row, and at 784 the setups go into two columns.
test "twelve pieces can be read in any window, and nothing scrolls sideways" {
  set_time_limit(180s)
  tab = open_tab("/")
  add_the_hardest_set(tab, each(12, 24))
  expect summary(tab).starts_with("12 pieces, 12 setups")
  for width in [340, 390, 641, 784, 1280] {
    tab.resize(width, 800)
    expect not tab.overflows_horizontally(css("html"))
    for part in [
      ".key-chart > :is(span, b)",
      ".piece, .fingering li",
      ".setup, .setup div, td, .bookend",
    ] {
      expect not tab.overflows_horizontally(css("#plan :is({part})"))
    }

    expect_apart(tab, ".key-chart > :is(span, .mark)")
    expect_apart(tab, ".pieces :is(p, button, .fingering li > *)")
    expect_apart(tab, ".setup :is(h3, p, th, td), .bookend")
  }
}
