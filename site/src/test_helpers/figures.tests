// Helpers with which tests use a figure's controls, and read it back.
import test_tabs { BrowserTab, css }

// Which of the scale's notes each of the phrase's is.
pub const tune: List<Int> = [0, 1, 2, 1, 3, 2, 4, 7, 6, 5, 4, 3, 2, 1, 0]

// The texts of all that match, as one line.
pub fn shown(tab: BrowserTab, selector: Str) -> Text { tab.texts(css(selector)).join(" | ") }

pub fn number(text: Str) -> Int { text.to_int() else panic("that's no number") }

// Several figures have a button with the same label, so this presses the one inside `parent`.
pub fn press(tab: BrowserTab, parent: Str, label: Str) {
  tab.click(css("{parent} button", text: label))
}

pub fn build_scale(tab: BrowserTab, lower: Str, upper: Str) {
  press(tab, "[aria-label='Lower jins']", lower)
  press(tab, "[aria-label='Upper jins']", upper)
}

// Figure 7 has one too.
pub fn tolerance_slider() -> Text { css("#retune [aria-label='Tolerance in cents']") }

pub fn note_slider(parent: Str, note: Int) -> Text {
  css("{parent} [aria-label='Note {note} of the scale']")
}

// Slides each note in turn to its number of cents above home.
pub fn slide_notes(tab: BrowserTab, notes: [(Int, Int)], figure: Str = "#build") {
  for (note, cents) in notes { tab.type(note_slider(figure, note), "{cents}") }
}

// Slides the six inner notes down, until each is `step` cents above the one before.
pub fn pack_notes_low(tab: BrowserTab, step: Int, figure: Str = "#build") {
  slide_notes(tab, List.filled_by(6, i => (i + 2, step * (i + 1))), figure: figure)
}

// Slides them up as far as they go, which is 900, 950 and so on to 1150.
pub fn pack_notes_high(tab: BrowserTab) {
  for note in reverse 2..=7 { tab.press_in(note_slider("#build", note), "end") }
}

// The retuning list's keys and cents, such as "E♭4 (spare) up 80".
pub fn turns(tab: BrowserTab) -> List<Text> {
  tab.texts(css("#retune tbody tr", showing: "Hz")).map(row => "{row.cut_text(" cent").0}")
}
