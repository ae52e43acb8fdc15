// Which keys Figure 7's setups put back.
import test_tabs { open_tab }
import ../../sound/speaker { Speaker }
import ../../test_helpers/figures { press, shown }
import ../../test_helpers/lining_up {
  add, add_rast_and_hijaz_on_paper, bayati, lines_of, nahawand, other_hijaz, rast, set_tolerance,
  setups, summary, two_nahawands,
}
import ../../test_helpers/listening { FakeSpeaker }

with test_tabs, Speaker = FakeSpeaker {}

const untouched = "This setup plays only untouched keys."

test "keys that nobody plays aren't put back" {
  tab = open_tab("/")
  add(tab, [rast, nahawand, bayati])
  expect summary(tab) == "3 pieces, 3 setups"
  expect setups(tab) == [
    "Setup 1, for piece 1 | E♭4 up 42 | B♭4 up 44",
    "Setup 2, for piece 2 | E♭4 would have to cover 60 cents. | E♭4 down 18 | A♭4 up 24 | B4 down 16",
    "Setup 3, for piece 3 | E♭4 would have to cover 50 cents. | E♭4 up 32 | B♭4 up 40",
  ]
}

test "both keys are put back for a piece that plays both" {
  tab = open_tab("/")
  add_rast_and_hijaz_on_paper(tab)
  expect lines_of(tab, 2) == [
    "Setup 2, for piece 2",
    "E♭4 would have to cover 42 cents.",
    "B♭4 would have to cover 44 cents.",
    "Put back E♭4 and B♭4.",
    untouched,
  ]
}

test "only the key that's played is put back, on the sheet too" {
  tab = open_tab("/")
  add(tab, [rast])
  press(tab, "#plan", "On paper")
  add(tab, [nahawand])
  said: List<Text> = [
    "Setup 2, for piece 2",
    "E♭4 would have to cover 42 cents.",
    "Put back E♭4.",
    untouched,
  ]
  expect lines_of(tab, 2) == said
  tab.click("Print the set")
  tab.set_printing(true)
  expect lines_of(tab, 2, parent: ".sheet") == said
}

test "a key is put back if any of the setup's pieces plays it" {
  tab = open_tab("/")
  add(tab, [rast])
  press(tab, "#plan", "On paper")
  add(tab, [nahawand, two_nahawands])
  expect summary(tab) == "3 pieces, 2 setups"
  expect lines_of(tab, 2)[1..]
    == ["E♭4 would have to cover 42 cents.", "Put back E♭4 and B♭4.", untouched]
  tab.click("Remove piece 3")
  expect lines_of(tab, 2)[1..] == ["E♭4 would have to cover 42 cents.", "Put back E♭4.", untouched]
}

test "each octave of a key is a different key" {
  tab = open_tab("/")
  add(tab, ["Sikah + Bayati (Maqam Iraq)"])
  press(tab, "#plan", "On paper")
  add(tab, [two_nahawands])
  expect setups(tab)[0] == "Setup 1, for piece 1 | B♭3 up 44 | E♭4 up 36 | B♭4 up 44"
  expect lines_of(tab, 2)[1..] == [
    "E♭4 would have to cover 36 cents.",
    "B♭4 would have to cover 44 cents.",
    "Put back E♭4 and B♭4.",
    untouched,
  ]
}

test "on 24 steps, a key is put back until the pieces can share it" {
  tab = open_tab("/")
  press(tab, "#plan", "24 steps")
  set_tolerance(tab, 8)
  add(tab, [nahawand])
  press(tab, "#plan", "On paper")
  add(tab, [other_hijaz])
  expect setups(tab) == [
    "Setup 1, for piece 1 | E♭4 down 18 | A♭4 up 24 | B4 down 16",
    "Setup 2, for piece 2 | E♭4 would have to cover 18 cents. | Put back E♭4. | {untouched}",
  ]

  set_tolerance(tab, 9)
  expect setups(tab) == ["Setup 1, for pieces 1 and 2 | E♭4 down 9 | A♭4 up 24 | B4 down 16"]
}

test "a first setup with no rows says only that its keys are untouched" {
  tab = open_tab("/")
  press(tab, "#plan", "On paper")
  add(tab, [nahawand])
  expect shown(tab, "#plan .setup") == "Setup 1, for piece 1 {untouched}"
}

// Rast leaves B♭4 44 cents sharp, and Nahawand retunes E♭4, A♭4 and B4 but never plays B♭4.
test "a key that was left retuned is put back, in its order, by the next setup that plays it" {
  tab = open_tab("/")
  add(tab, [rast, nahawand])
  press(tab, "#plan", "On paper")
  add(tab, [nahawand, two_nahawands])
  expect summary(tab) == "4 pieces, 3 setups"
  expect lines_of(tab, 3)[1..]
    == ["A♭4 would have to cover 24 cents.", "Put back E♭4, A♭4, B♭4 and B4.", untouched]
}

test "a key that has been put back isn't put back again" {
  tab = open_tab("/")
  set_tolerance(tab, 8)
  add(tab, [rast])
  press(tab, "#plan", "On paper")
  add(tab, [two_nahawands])
  press(tab, "#plan", "Our oud player")
  add(tab, [nahawand])
  press(tab, "#plan", "On paper")
  add(tab, [two_nahawands])
  expect summary(tab) == "4 pieces, 4 setups"
  expect shown(tab, "#plan .setup p > b") == "Put back E♭4 and B♭4. | Put back E♭4."
}
