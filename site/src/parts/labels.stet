// Finds room along a string for a row of labels. Their sizes are estimated from the style sheets,
// and chapters/labels.tests measures the result in a browser.
import viewport
import ../rules/spacing { Label }
import ./span { Span }

// The space between neighbors, in ems.
const space = 0.45

// The reader may have changed the browser's text size.
var pixels_per_rem = root_font_size()

live window_rems = F64(viewport.width) / @pixels_per_rem
live is_phone = @window_rems <= 40.0

// The size of a label's text, in rems.
pub live text_size = if @is_phone { 0.75 } else { 0.95 }

// What's left of the window after a scroll bar, and the chapter's and the figure's padding.
live string_rems = if @is_phone { @window_rems - 2.8 } else { min(@window_rems - 7.0, 56.0) }

// The pitch that a label belongs at, and its width in ems of `text_size`.
pub data Wanted { pitch: Int, ems: F64 }

// The pitch at which to draw each label.
pub fn places(span: Span, row: [Wanted]) -> List<Int> {
  cents_per_em = F64(span.high - span.low) * @text_size / @string_rems
  labels = row.map(wanted => Label {
    center: wanted.pitch,
    reach: ((wanted.ems + space) * cents_per_em / 2.0).ceil()
      .to_int_clamped(0, span.high - span.low),
  })

  spacing.spread(labels, span.low, span.high).map(label => label.center)
}

// This asks by media queries, since a computed style would send every page test to Chromium.
fn root_font_size() -> F64 {
  for pixels in 6..72 {
    rems = F64(Window.size().0 - 1) / F64(pixels)
    if Window.matches_media("(min-width: {rems}rem)") { return F64(pixels) }
  }

  72.0  // It's the largest that browsers offer.
}
