// Helpers with which tests line up a set in Figure 7, and read it back.
import test_tabs { BrowserTab, css }
import ./figures { note_slider, number, pack_notes_low, press, shown }

// Some scales, as Figure 7's menu lists them.
pub const rast = "Rast + Rast (Maqam Rast)"
pub const bayati = "Bayati + Rast (Maqam Bayati)"
pub const hijaz = "Hijaz + Rast (Maqam Hijaz)"
pub const nahawand = "Nahawand + Hijaz (Maqam Nahawand)"

// These have Nahawand as their upper jins, so they play B♭4 from their usual homes.
pub const other_hijaz = "Hijaz + Nahawand (Maqam Hijaz)"
pub const two_nahawands = "Nahawand + Nahawand"

pub fn add(tab: BrowserTab, scales: [Str]) {
  for scale in scales {
    tab.type(css("#plan select"), scale)
    tab.click("Add to the set")
  }
}

// The first piece retunes E♭4 and B♭4, and the second plays both of them untouched.
pub fn add_rast_and_hijaz_on_paper(tab: BrowserTab) {
  add(tab, [rast])
  press(tab, "#plan", "On paper")
  add(tab, [other_hijaz])
}

// Twelve pieces that need twelve setups, with long titles and names, far turns and many keys.
pub fn add_the_hardest_set(tab: BrowserTab, steps: Int) {
  set_tolerance(tab, 0)
  press(tab, "#plan", "{steps} steps")
  tab.type(css("#plan select"), "Nahawand + Bayati (Maqam Ushaq Masri)")
  pack_notes_low(tab, 51)
  for at in 0..12 {
    tab.type("Starting pitch", "{103 * at - 467}")
    tab.click("Add to the set")
  }

  tab.type(note_slider("#build", 7), "1000")
}

pub fn summary(tab: BrowserTab) -> Text { shown(tab, "#plan .summary p") }
pub fn titles(tab: BrowserTab) -> List<Text> { tab.texts(css("#plan .piece-title")) }

// Each piece's lower jins.
pub fn order(tab: BrowserTab) -> Text {
  titles(tab).map(title => title.words().list()[1]).join(" ")
}

// What a piece is dragged by.
pub fn handle(piece: Int) -> Text { css("#plan .pieces > li:nth-child({piece}) > button") }

pub fn worst_misses(tab: BrowserTab) -> List<Int> {
  tab.texts(css("#plan .worst")).map(line => number(line.words().list()[5]))
}

pub fn set_tolerance(tab: BrowserTab, cents: Int) { tab.type(css("#plan .slider"), "{cents}") }

// All that a setup says, in order, with a line for each row.
pub fn lines_of(tab: BrowserTab, setup: Int, parent: Str = "#plan") -> List<Text> {
  tab.texts(css("{parent} .setup:nth-child({setup}) :is(h3, p, tbody tr)"))
}

// Each setup as one line, with its rows cut short, as in "E♭4 up 42".
pub fn setups(tab: BrowserTab, parent: Str = "#plan") -> List<Text> {
  List.filled_by(tab.count(css("{parent} .setup")), at => {
    lines_of(tab, at + 1, parent)
      .map(line => if line.ends_with("Hz") { line.cut_text(" cent").0 } else { line })
      .join(" | ")
  })
}

// The sentences that belong to no setup, with "…" where the setups stand.
pub fn around_setups(tab: BrowserTab, parent: Str = "#plan") -> List<Text> {
  tab.texts(css("{parent} :is(.setups, .bookend)"))
    .map(text => if text.starts_with("Setup 1") { "…" } else { text })
}
