// Finds room along a string for a row of labels. Their sizes are estimated from the style sheets,
// and chapters/labels.tests measures the result in a browser.
import viewport
import ../rules/spacing { Label }
import ./span { Span }

// The space between neighbors, in ems.
const space = 0.45

// The reader may have enlarged the browser's text from its usual 16 pixels.
pub var pixels_per_rem = root_font_size()

// A hidden window can have no width at all, which would leave nothing to divide up.
live window_rems = max(F64(viewport.width) / @pixels_per_rem, 10.0)
pub live is_phone = @window_rems <= 40.0

// The size of a label's text, in rems.
pub live text_size = if @is_phone { 0.75 } else { 0.95 }

// What's left of the window after a scroll bar, and the chapter's and the figure's padding.
pub live figure_rems = if @is_phone { @window_rems - 2.8 } else { min(@window_rems - 7.0, 56.0) }

// The pitch that a label belongs at, and its width.
pub data Wanted { pitch: Int, rems: F64 }

// The pitch at which to draw each label.
pub fn places(span: Span, row: [Wanted]) -> List<Int> {
  labels = row.map(wanted => Label { center: wanted.pitch, reach: reach(span, wanted.rems) })
  spacing.spread(labels, span.low, span.high).map(label => label.center)
}

// How many cents a label needs on each side of its center.
fn reach(span: Span, rems: F64) -> Int {
  share = (rems + space * @text_size) / @figure_rems
  (share * F64(span.high - span.low) / 2.0).ceil().to_int() else panic("the string has a width")
}

// This asks by media queries, since a computed style would send every page test to Chromium. It
// finds the smallest size at which the window, less a pixel for rounding, holds that many rems.
fn root_font_size() -> F64 {
  for pixels in 16..72 {
    rems = F64(max(Window.size().0 - 1, 0)) / F64(pixels)
    if Window.matches_media("(min-width: {rems}rem)") { return F64(pixels) }
  }

  72.0  // It's the largest that browsers offer.
}
