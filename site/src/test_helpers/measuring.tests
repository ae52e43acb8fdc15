// Helpers with which tests find where things are drawn.
import test_tabs { BoundingBox, BrowserTab, css }

pub fn right(box: BoundingBox) -> F64 { box.x + box.width }
pub fn bottom(box: BoundingBox) -> F64 { box.y + box.height }
pub fn middle_x(box: BoundingBox) -> F64 { box.x + box.width / 2.0 }
pub fn middle_y(box: BoundingBox) -> F64 { box.y + box.height / 2.0 }

pub fn is_same_pixel(one: F64, other: F64) -> Bool { (one - other).abs() < 1.0 }

// How far across the window the middle of each match is.
pub fn centers(tab: BrowserTab, selector: Str) -> List<F64> {
  tab.bounding_boxes(css(selector)).map(middle_x)
}

// The middle of a bead, measured from its string's corner.
pub fn bead_point(tab: BrowserTab, figure: Str, note: Int) -> (F64, F64) {
  box = tab.bounding_box(css("{figure} .string"))
  (centers(tab, "{figure} .bead")[note - 1] - box.x, box.height - 2.0)
}
