// Helpers with which the chapters' tests read a figure back.
import test_tabs { BrowserTab, css }

// The texts of all that match, as one line.
pub fn shown(tab: BrowserTab, selector: Str) -> Text { tab.texts(css(selector)).join(" | ") }

// How far across the window the middle of each match is.
pub fn centers(tab: BrowserTab, selector: Str) -> List<F64> {
  tab.bounding_boxes(css(selector)).map(box => box.x + box.width / 2.0)
}

pub fn is_same_pixel(one: F64, other: F64) -> Bool { (one - other).abs() < 1.0 }
