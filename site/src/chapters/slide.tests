import test_tabs { css, open_tab }
import ../sound/speaker { Speaker }
import ../test_helpers/figures { shown }
import ../test_helpers/listening { FakeSpeaker, held }
import ../test_helpers/measuring { bead_point, centers, is_same_pixel }

with test_tabs, Speaker = FakeSpeaker {}

const slider = "The note between E♭ and E"

test "the sliding note falls to whichever key is nearer" {
  tab = open_tab("/")
  expect shown(tab, "#slide .bead") == "C 0 | D 200 | E½♭ 342 | F 500"
  expect shown(tab, "#slide .key.used") == "C | D | E♭ | F"
  expect shown(tab, "#slide .verdict")
    == "The nearest a piano can get is E♭, 42 cents below your note."

  tab.type(slider, "399")
  expect shown(tab, "#slide .key.used") == "C | D | E | F"
  expect shown(tab, "#slide .threads text") == "1¢"
  expect shown(tab, "#slide .verdict")
    == "The nearest a piano can get is E, 1 cent above your note."

  tab.type(slider, "350")
  expect tab.is_visible("Exactly halfway. Our piano takes the lower key, E♭, 50 cents away.")
  tab.type(slider, "400")
  expect tab.is_visible("You’re right on the piano’s E, so this time nothing is lost.")
  expect tab.count(css("#slide .threads .bent")) == 0
}

test "a bead that's dragged too far stops over the key, and the arrows bring it back" {
  tab = open_tab("/")
  string = css("#slide .string")
  (x, y) = bead_point(tab, "#slide", 3)
  tab.point_at(string, x, y)
  tab.pointer_down()
  tab.point_at(string, 5.0, 5.0)
  tab.pointer_up()
  expect tab.value(slider) == "300"
  expect is_same_pixel(centers(tab, "#slide .bead")[2], centers(tab, "#slide .key.black.used")[0])

  tab.press("right")
  expect shown(tab, "#slide .bead") == "C 0 | D 200 | E♭ 301 | F 500"
}

test "the beating slows against one key as it quickens against the other" {
  tab = open_tab("/")
  expect shown(tab, ".beating p") == "7.6 beats a second | 10.9 beats a second"
  tab.click("Hear it with E")
  expect held() == [(342, 400)]

  tab.type(slider, "300")
  expect shown(tab, ".beating p") == "No beating: they agree | 18.5 beats a second"
  steady = tab.attribute(css(".beating:first-child polygon"), "points") else panic("no shape")
  expect steady.trim().split(' ').list().all(point => point.ends_with("20.0"))
}

test "the drawn second fades once for each beat" {
  tab = open_tab("/")
  for (panel, fades) in [("first-child", 8), ("last-child", 11)] {
    points = tab.attribute(css(".beating:{panel} polygon"), "points") else panic("no shape")
    heights = points.words().list().filter_map(point => point.cut(',').1?.to_float())
    edge = heights[heights.size / 2..]
    var troughs = 0
    for i in 1..edge.size - 1 {
      if edge[i] < edge[i - 1] and edge[i] <= edge[i + 1] { troughs += 1 }
    }

    expect troughs == fades
  }
}
