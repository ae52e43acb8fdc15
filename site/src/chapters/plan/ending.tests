// How Figure 7's plan begins and ends.
import test_tabs { BrowserTab, css, open_tab }
import ../../sound/speaker { Speaker }
import ../../test_helpers/figures { press, shown }
import ../../test_helpers/lining_up {
  add, add_rast_and_hijaz_on_paper, around_setups, lines_of, nahawand, rast, set_tolerance, setups,
}
import ../../test_helpers/listening { FakeSpeaker }

with test_tabs, Speaker = FakeSpeaker {}

const opening = "Begin with an untouched keyboard."

// The figure and the sheet each have these sentences, before the first setup and after the last.
fn expect_ending(tab: BrowserTab, closing: Str) {
  expect around_setups(tab) == [opening, "…", closing]
  tab.click("Print the set")
  tab.set_printing(true)
  expect around_setups(tab, parent: ".sheet") == [opening, "…", closing]
  tab.set_printing(false)
}

test "the plan ends with the keys that are still retuned, even if the last setup has no rows" {
  tab = open_tab("/")
  add(tab, [rast])
  expect_ending(tab, "After the last piece, put back E♭4 and B♭4.")
  press(tab, "#plan", "On paper")
  add(tab, [nahawand])
  expect lines_of(tab, 2)[2..] == ["Put back E♭4.", "This setup plays only untouched keys."]
  expect_ending(tab, "After the last piece, put back B♭4.")
}

test "the plan's end follows the set's order, and an empty set has neither sentence" {
  tab = open_tab("/")
  add_rast_and_hijaz_on_paper(tab)
  expect lines_of(tab, 2).has("Put back E♭4 and B♭4.")
  expect_ending(tab, "After the last piece, the keyboard is untouched.")
  tab.click("Move piece 2 earlier")
  expect_ending(tab, "After the last piece, put back E♭4 and B♭4.")
  for _ in 0..2 { tab.click("Remove piece 1") }
  for words in [opening, "After the last piece"] { expect not tab.has_text(css("#plan"), words) }
}

test "a sheet whose last piece another tab removes has neither sentence" {
  tab = open_tab("/")
  add(tab, [rast])
  tab.click("Print the set")
  open_tab("/").click("Remove piece 1")
  tab.set_printing(true)
  expect tab.is_visible("The setups") and around_setups(tab, parent: ".sheet") == []
}

test "the keys that several setups left retuned are named once each, from low to high" {
  tab = open_tab("/")
  add(tab, ["Sikah + Bayati (Maqam Iraq)", nahawand])
  expect setups(tab) == [
    "Setup 1, for piece 1 | B♭3 up 44 | E♭4 up 36 | B♭4 up 44",
    "Setup 2, for piece 2 | E♭4 would have to cover 54 cents. | E♭4 down 18 | A♭4 up 24 | B4 down 16",
  ]

  expect_ending(tab, "After the last piece, put back B♭3, E♭4, A♭4, B♭4 and B4.")
}

test "on 24 steps, the quarter-tone keys are put back too, and the sheet names that keyboard" {
  tab = open_tab("/")
  for label in ["24 steps", "Our singer"] { press(tab, "#plan", label) }
  set_tolerance(tab, 1)
  tab.click("Add to the set")
  expect setups(tab)
    == ["Setup 1, for piece 1 | D4 up 4 | E½♭4 up 12 | F4 down 2 | G4 up 2 | A4 up 6 | B½♭4 up 14"]

  expect_ending(tab, "After the last piece, put back D4, E½♭4, F4, G4, A4 and B½♭4.")
  tab.click("Print the set")
  tab.set_printing(true)
  expect shown(tab, "body").starts_with("Keyboard: 24 steps. Tolerance: 1 cent. ")
}
