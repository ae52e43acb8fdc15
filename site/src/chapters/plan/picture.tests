// Figure 7's picture of the pieces and their keys.
import test_tabs { BoundingBox, BrowserTab, css, open_tab }
import ../../sound/speaker { Speaker }
import ../../test_helpers/figures { press, shown }
import ../../test_helpers/lining_up { add, around_setups, bayati, nahawand, rast, setups, summary }
import ../../test_helpers/listening { FakeSpeaker }
import ../../test_helpers/measuring { centers, is_same_pixel, middle_y }

with test_tabs, Speaker = FakeSpeaker {}

fn boxes(tab: BrowserTab, selector: Str) -> List<BoundingBox> {
  tab.bounding_boxes(css("#plan {selector}"))
}

// The key that's level with each mark, and the piece that it's under or just before, as in "2 E♭4".
fn marked(tab: BrowserTab, mark: Str) -> Text {
  (names, rows) = (tab.texts(css(".key-name")), boxes(tab, ".key-name"))
  columns = boxes(tab, ".piece-number")
  boxes(tab, ".key-chart .{mark}")
    .map(box => {
      row = rows.find_where(it => is_same_pixel(middle_y(it), middle_y(box))) else panic("no key")
      column =
        columns.find_where(it => it.x < box.x + box.width < it.x + it.width) else panic("no piece")
      "{column + 1} {names[row]}"
    })
    .join(", ")
}

test "the picture shows who shares a setup, and which keys are retuned and fought over" {
  tab = open_tab("/")
  add(tab, [rast, bayati, nahawand])
  expect shown(tab, ".key-name") == "D5 | C5 | B4 | B♭4 | A4 | A♭4 | G4 | F4 | E♭4 | D4 | C4"
  expect marked(tab, "raised") == "1 E♭4, 1 B♭4, 2 E♭4, 2 B♭4, 3 A♭4"
  expect marked(tab, "lowered") == "3 E♭4, 3 B4"
  expect marked(tab, "fought") == "3 E♭4"
  expect marked(tab, "untouched").ends_with("2 D5, 3 C4, 3 D4, 3 F4, 3 G4, 3 C5")

  pieces = centers(tab, ".piece-number")
  expect boxes(tab, ".key-chart .run").map(run => pieces.count(x => run.x < x < run.x + run.width))
    == [2, 1]

  expect tab.name_of(css(".key-chart"))
    == [
      "The pieces and their keys.",
      "Setup 1, for pieces 1 and 2, retunes E♭4 and B♭4.",
      "Setup 2, for piece 3, retunes E♭4, A♭4 and B4, after a fight over E♭4.",
    ].join(" ")
}

test "pieces an octave apart share a setup, and the picture has their common key once" {
  tab = open_tab("/")
  for start in ["-500", "700"] {
    tab.type("Starting pitch", start)
    tab.click("Add to the set")
  }

  expect summary(tab) == "2 pieces, 1 setup"
  expect setups(tab)
    == ["Setup 1, for pieces 1 and 2 | B♭3 up 42 | F4 up 44 | B♭4 up 42 | F5 up 44"]
  expect tab.texts(css(".key-name")).join(" ") == "G5 F5 E5 D5 C5 B♭4 A4 G4 F4 E4 D4 C4 B♭3 A3 G3"
  expect around_setups(tab).last() == "After the last piece, put back B♭3, F4, B♭4 and F5."
}

test "a screen reader is told of a setup that retunes no key" {
  tab = open_tab("/")
  add(tab, [rast])
  press(tab, "#plan", "On paper")
  add(tab, [nahawand])
  expect tab.name_of(css(".key-chart"))
    == [
      "The pieces and their keys.",
      "Setup 1, for piece 1, retunes E♭4 and B♭4.",
      "Setup 2, for piece 2, retunes no key, after a fight over E♭4.",
    ].join(" ")
}

test "no two kinds of mark have the same shape" {
  tab = open_tab("/")
  add(tab, [rast])
  expect shown(tab, ".marks li")
    == "Played untouched | Retuned up | Retuned down | Fought over | One setup"
  shapes = [1, 2, 3, 4].filter_map(n => tab.attribute(css(".marks li:nth-child({n}) path"), "d"))
  expect Set.of(shapes).size == 4
}
