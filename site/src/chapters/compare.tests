import test_tabs { css, open_tab, wait }
import ../sound/speaker { Speaker }
import ../test_helpers/figures { build_scale, note_slider, press, shown }
import ../test_helpers/listening { FakeSpeaker, plucked }
import ../test_helpers/measuring { centers, is_same_pixel, middle_x }

with test_tabs, Speaker = FakeSpeaker {}

test "each keyboard shows its own keys, misses and steps" {
  tab = open_tab("/")
  expect shown(tab, "#twelve .key.used") == "C | D | E♭ | F | G | A | B♭ | C"
  expect shown(tab, "#twelve .threads text") == "4¢ | 42¢ | 2¢ | 2¢ | 6¢ | 44¢"
  expect shown(tab, "#twelve .steps") == "Its steps are 200, 100, 200, 200, 200, 100, 200 cents"
  expect tab.is_visible("On 12 steps, the worst miss is 44 cents, and you get the Dorian mode.")

  expect shown(tab, "#twenty-four .key.used") == "C | D | E½♭ | F | G | A | B½♭ | C"
  expect shown(tab, "#twenty-four .threads text") == "4¢ | 8¢ | 2¢ | 2¢ | 6¢ | 6¢"
  expect tab.is_visible("On 24 steps, the worst miss is 8 cents.")
}

test "as the essay says, the singer gets major on twelve steps, and the oud's keys on twenty-four" {
  tab = open_tab("/")
  press(tab, "#compare", "Our singer")
  expect tab.is_visible("On 12 steps, the worst miss is 38 cents, and you get the major scale.")
  expect shown(tab, "#twenty-four .key.used") == "C | D | E½♭ | F | G | A | B½♭ | C"
  press(tab, "#compare", "On paper")
  expect tab.is_visible("On 24 steps, every note has a key.")
}

test "the piano's keys are called a mode only if they make a familiar one" {
  tab = open_tab("/")
  build_scale(tab, "Bayati", "Nahawand")
  expect tab.is_visible("On 12 steps, the worst miss is 32 cents, and you get the Phrygian mode.")
  expect tab.is_visible("On 24 steps, the worst miss is 20 cents.")
  build_scale(tab, "Hijaz", "Nahawand")
  expect shown(tab, "#twelve .verdict") == "On 12 steps, the worst miss is 22 cents."
}

test "a note that's slid here moves in the earlier figure too, and each keyboard rounds it" {
  tab = open_tab("/")
  tab.type(note_slider("#compare", 3), "370")
  expect tab.value(note_slider("#build", 3)) == "370"
  for label in ["Play it as tuned", "Play on 12 steps", "Play on 24 steps"] {
    tab.click(label)
    wait(1100ms)
  }

  expect plucked() == [0, 204, 370, 0, 200, 400, 0, 200, 350]
}

test "a thread runs from its bead to the middle of its key" {
  tab = open_tab("/")
  bead = centers(tab, "#compare .bead")[2]
  for (parent, name) in [("#twelve", "E♭"), ("#twenty-four", "E½♭")] {
    key = tab.bounding_box(css("{parent} .key", text: name))
    middle = (bead + middle_x(key)) / 2.0
    expect centers(tab, "{parent} .threads .bent").any(x => is_same_pixel(x, middle))
  }
}
