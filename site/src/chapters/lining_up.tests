// Helpers with which tests line up a set in Figure 7, and read it back.
import test_tabs { BrowserTab, css }
import ./reading { shown }

// The ticket's cases call these by their first words.
pub const rast = "Rast + Rast (Maqam Rast)"
pub const bayati = "Bayati + Rast (Maqam Bayati)"
pub const hijaz = "Hijaz + Rast (Maqam Hijaz)"
pub const nahawand = "Nahawand + Hijaz (Maqam Nahawand)"

pub fn add(tab: BrowserTab, scales: [Str]) {
  for scale in scales {
    tab.type(css("#plan select"), scale)
    tab.click("Add to the set")
  }
}

pub fn summary(tab: BrowserTab) -> Text { shown(tab, "#plan .summary p") }
pub fn titles(tab: BrowserTab) -> List<Text> { tab.texts(css("#plan .piece-title")) }
