// Helpers with which tests use a figure's controls, and read it back.
import test_tabs { BrowserTab, css }

// Which of the scale's notes each of the phrase's is.
pub const tune: List<Int> = [0, 1, 2, 1, 3, 2, 4, 7, 6, 5, 4, 3, 2, 1, 0]

// The texts of all that match, as one line.
pub fn shown(tab: BrowserTab, selector: Str) -> Text { tab.texts(css(selector)).join(" | ") }

// How far across the window the middle of each match is.
pub fn centers(tab: BrowserTab, selector: Str) -> List<F64> {
  tab.bounding_boxes(css(selector)).map(box => box.x + box.width / 2.0)
}

pub fn number(text: Str) -> Int { text.to_int() else panic("that's no number") }

pub fn is_same_pixel(one: F64, other: F64) -> Bool { (one - other).abs() < 1.0 }

// Several figures have a button with the same label, so this presses the one inside `parent`.
pub fn press(tab: BrowserTab, parent: Str, label: Str) {
  tab.click(css("{parent} button", text: label))
}

pub fn build_scale(tab: BrowserTab, lower: Str, upper: Str) {
  press(tab, "[aria-label='Lower jins']", lower)
  press(tab, "[aria-label='Upper jins']", upper)
}

// Figure 7 has one too.
pub fn tolerance_slider() -> Text { css("#retune [aria-label='Tolerance in cents']") }

pub fn note_slider(parent: Str, note: Int) -> Text {
  css("{parent} [aria-label='Note {note} of the scale']")
}

// The retuning list's keys and cents, such as "E♭4 (spare) up 80".
pub fn turns(tab: BrowserTab) -> List<Text> {
  tab.texts(css("#retune tbody tr", showing: "Hz")).map(row => "{row.cut_text(" cent").0}")
}
