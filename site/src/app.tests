// The rules that cover the whole page. Each figure's own tests are beside its chapter.
import test_tabs { BrowserTab, css, open_tab, wait }
import ./test_helpers/figures { build_scale, note_slider, press, shown, tolerance_slider }
import ./test_helpers/listening { FakeSpeaker, held, plucked }

with test_tabs, Speaker = FakeSpeaker {}

// Uses every figure, and returns what they showed along the way.
fn tour(tab: BrowserTab) -> List<Text> {
  tab.type("The note between E♭ and E", "377")
  tab.click(css("#slide .key", text: "D"))
  build_scale(tab, "Bayati", "Hijaz")
  tab.type(note_slider("#compare", 2), "161")
  tab.type("Starting pitch", "-222")
  tab.type(tolerance_slider(), "25")
  tab.click("Add to the set")

  labels = tab.texts(css(".play"))
  expect labels.size == 14
  var seen: List<Text> = [shown(tab, ".verdict, .bead, .beating p, .name, .gauge, li, td")]
  for label in labels {
    tab.click(css(".play", text: label))
    wait(600ms)
    expect tab.count(css(".bead.lit, .slot.lit, .gauge.lit, .fingering .lit")) == 1
    seen.push(shown(tab, ".lit"))
  }

  seen
}

test "with the sound off, nothing is heard and every figure shows just the same" {
  set_time_limit(120s)
  quiet = open_tab("/")
  quiet.click("Sound")
  seen = tour(quiet)
  expect plucked().is_empty() and held().is_empty()

  expect tour(open_tab("/", browser: "another")) == seen
  expect not plucked().is_empty() and not held().is_empty()
}

test "README.md's example runs as it's shown" {
  tab = open_tab("/")
  expect tab.is_visible("Maqam Rast on C4: 2 notes are beyond your tolerance.")
  expect tab.texts(css("#retune tr")) == [
    "Key Retune it To play",
    "E♭4 up 42 cents E½♭ at 318.8 Hz",
    "B♭4 up 44 cents B½♭ at 478.2 Hz",
  ]

  tab.click("Add to the set")
  tab.type(css("#plan select"), "Nahawand + Hijaz (Maqam Nahawand)")
  press(tab, "#plan", "On paper")
  tab.click("Add to the set")
  expect tab.is_visible("2 pieces, 2 setups")
  expect tab.texts(css("#plan :is(.bookend, .setup :is(h3, p, tr))")) == [
    "Begin with an untouched keyboard.",
    "Setup 1, for piece 1",
    "Key From untouched Sounds at",
    "E♭4 up 42 cents 318.8 Hz",
    "B♭4 up 44 cents 478.2 Hz",
    "Setup 2, for piece 2",
    "E♭4 would have to cover 42 cents.",
    "Put back E♭4.",
    "This setup plays only untouched keys.",
    "After the last piece, put back B♭4.",
  ]
}

test "the page fits a small phone" {
  tab = open_tab("/")
  tab.resize(340, 700)
  build_scale(tab, "Sikah", "Hijaz")
  expect not tab.overflows_horizontally(css("html"))
  expect not tab.overflows_horizontally(css(".panel"))
}

test "random use doesn't break the page" {
  set_time_limit(120s)
  open_tab("/").run_random_steps(80)
}
