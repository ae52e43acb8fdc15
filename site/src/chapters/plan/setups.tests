// The setups that Figure 7 gives for a set.
import test_tabs { css, open_tab, wait }
import ../../sound/speaker { Speaker }
import ../../test_helpers/figures { press, shown, slide_notes, turns }
import ../../test_helpers/lining_up {
  add, bayati, hijaz, lines_of, nahawand, rast, set_tolerance, setups, summary, worst_misses,
}
import ../../test_helpers/listening { FakeSpeaker }

with test_tabs, Speaker = FakeSpeaker {}

test "two pieces share a key that's tuned between them" {
  tab = open_tab("/")
  add(tab, [rast])
  expect summary(tab) == "1 piece, 1 setup"
  expect lines_of(tab, 1)[1..] == ["E♭4 up 42 cents 318.8 Hz", "B♭4 up 44 cents 478.2 Hz"]
  expect shown(tab, "#plan .fingering b") == "C | D | E½♭ | F | G | A | B½♭ | C"
  expect shown(tab, "#plan kbd") == "C4 | D4 | E♭4 | F4 | G4 | A4 | B♭4 | C5"
  expect shown(tab, "#plan .fingering small") == "0¢ | +4¢ | 0¢ | −2¢ | +2¢ | +6¢ | 0¢ | 0¢"
  expect shown(tab, ".worst") == "Worst miss in setup 1: 6 cents"

  add(tab, [bayati])
  expect summary(tab) == "2 pieces, 1 setup" and worst_misses(tab) == [6, 6]
  expect lines_of(tab, 1)[1..] == ["E♭4 up 37 cents 317.8 Hz", "B♭4 up 42 cents 477.6 Hz"]
  expect turns(tab) == ["E♭4 up 32", "B♭4 up 40"]
  tab.click("Play piece 1")
  wait(1s)
  expect Speaker.pluck.calls[2].args.hertz.to_fixed(1) == "317.8"
}

test "a key can cover twice the tolerance, and no more" {
  tab = open_tab("/")
  add(tab, [rast, bayati, hijaz])
  expect setups(tab) == ["Setup 1, for pieces 1 to 3 | E♭4 up 32 | F♯4 down 18 | B♭4 up 42"]
  expect worst_misses(tab) == [10, 6, 10]
  set_tolerance(tab, 9)
  expect setups(tab) == [
    "Setup 1, for pieces 1 and 2 | E♭4 up 37 | B♭4 up 42",
    "Setup 2, for piece 3 | E♭4 would have to cover 20 cents. | E♭4 up 22 | F♯4 down 18 | B♭4 up 40",
  ]
}

test "another order, or another keyboard, needs fewer setups" {
  tab = open_tab("/")
  add(tab, [rast, nahawand, bayati])
  for_nahawand = "E♭4 would have to cover 60 cents. | E♭4 down 18 | A♭4 up 24 | B4 down 16"
  expect summary(tab) == "3 pieces, 3 setups"
  expect setups(tab)[1..] == [
    "Setup 2, for piece 2 | {for_nahawand}",
    "Setup 3, for piece 3 | E♭4 would have to cover 50 cents. | E♭4 up 32 | B♭4 up 40",
  ]

  tab.click("Move piece 3 earlier")
  expect summary(tab) == "3 pieces, 2 setups"
  expect setups(tab) == [
    "Setup 1, for pieces 1 and 2 | E♭4 up 37 | B♭4 up 42",
    "Setup 2, for piece 3 | {for_nahawand}",
  ]

  press(tab, "#plan", "24 steps")
  expect setups(tab)
    == ["Setup 1, for pieces 1 to 3 | E♭4 down 18 | E½♭4 down 13 | A♭4 up 24 | B4 down 16"]
}

test "halfway between two whole cents is the lower, below middle C too" {
  tab = open_tab("/")
  add(tab, ["Sikah + Bayati (Maqam Iraq)"])
  press(tab, "#plan", "+1")
  tab.click("Add to the set")
  expect setups(tab) == ["Setup 1, for pieces 1 and 2 | B♭3 up 44 | E♭4 up 36 | B♭4 up 44"]
  set_tolerance(tab, 0)
  expect summary(tab) == "2 pieces, 2 setups"
  expect lines_of(tab, 2)[1] == "B♭3 would have to cover 1 cent."
}

test "a note keeps its spare key, and two rows are warned of each other" {
  tab = open_tab("/")
  set_tolerance(tab, 20)
  slide_notes(tab, [(3, 380), (4, 430), (5, 500)])
  tab.click("Add to the set")
  expect shown(tab, "#plan kbd") == "C4 | D4 | E4 | E♭4 | F4 | A4 | B♭4 | C5"
  press(tab, "#plan", "Our singer")
  tab.click("Add to the set")
  expect setups(tab) == [
    [
      "Setup 1, for pieces 1 and 2 | E♭4 up 130 | E4 down 29 | B♭4 up 44 | B4 down 36",
      "Your instrument may not turn E♭4 this far.",
      "E♭4 will sound higher than E4.",
      "E4 will sound lower than E♭4.",
    ].join(" | "),
  ]
}

test "one piece's setup has Figure 6's warnings, but doesn't mark its keys as spare" {
  tab = open_tab("/")
  slide_notes(tab, [(7, 1150), (6, 1100), (5, 1050), (4, 1000), (3, 950), (2, 900)])
  tab.click("Add to the set")
  expect shown(tab, "#plan kbd") == "C4 | A4 | A♭4 | B♭4 | C♯5 | B4 | D5 | C5"

  warnings = tab.texts(css("#retune .caution"))
  expect warnings.size == 6 and warnings[3] == "C♯5 will sound lower than B4 and C5."
  expect setups(tab)
    == ["Setup 1, for piece 1 | A♭4 up 150 | C♯5 down 250 | D5 down 250 | {warnings.join(" | ")}"]
}

test "a setup with dozens of rows shows them all" {
  tab = open_tab("/")
  set_tolerance(tab, 0)
  for label in ["24 steps", "On paper"] { press(tab, "#plan", label) }
  for start in [-490, -440, -390, -340, 560, 610, 660] {
    tab.type("Starting pitch", "{start}")
    tab.click("Add to the set")
  }

  keys = Set.of([-490, -440, -390, -340, 560, 610, 660].flat_map(start => {
    [0, 200, 350, 500, 700, 900, 1050, 1200].map(offset => start + offset)
  }))

  expect summary(tab) == "7 pieces, 1 setup" and keys.size > 40
  expect tab.count(css("#plan tbody tr"), showing: "up 10 cents") == keys.size
}
