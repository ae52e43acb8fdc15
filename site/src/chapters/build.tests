import test_tabs { css, open_tab, wait }
import ../sound/speaker { Speaker }
import ../test_helpers/figures { build_scale, note_slider, press, shown }
import ../test_helpers/listening { FakeSpeaker, held, plucked }
import ../test_helpers/measuring { bead_point, centers, is_same_pixel }

with test_tabs, Speaker = FakeSpeaker {}

test "two groups make a scale, which is drawn, named and played" {
  tab = open_tab("/")
  build_scale(tab, "Bayati", "Hijaz")
  expect shown(tab, "#build .bead")
    == "D 0 | E½♭ 132 | F 294 | G 498 | A♭ 620 | B 880 | C 996 | D 1200"
  expect shown(tab, "#build .key.used") == "D | E♭ | F | G | A♭ | B | C | D"
  expect shown(tab, "#build .steps")
    == "Steps of 132, 162, 204 cents | Steps of 122, 260, 116 cents"
  expect tab.is_visible("The groups overlap on G, and make a scale of Maqam Bayati Shuri.")
  tab.click("Play the scale")
  wait(5s)
  expect plucked() == [200, 332, 494, 698, 820, 1080, 1196, 1400]
}

test "Sikah takes three groups, and an unusual pairing is given no name" {
  tab = open_tab("/")
  build_scale(tab, "Sikah", "Nahawand")
  expect shown(tab, "#build .outline") == "Sikah | Nahawand | Rast"
  expect tab.is_visible(
    "The groups overlap on G and C. We have no name for this pairing, but do try it."
  )
}

test "any example can be adjusted, and the reader's tuning is kept beside it" {
  (example, third) = each(("Our oud player", "342"), ("Our singer", "362"), ("On paper", "350"))
  tab = open_tab("/")
  slider = note_slider("#build", 3)
  press(tab, "#build", example)
  expect tab.is_disabled(css("#build button", text: "Yours"))
  tab.type(slider, "333")
  expect shown(tab, "#build [aria-pressed=true]") == "Rast | Rast | Yours"

  press(tab, "#build", example)
  expect tab.value(slider) == third
  press(tab, "#build", "Yours")
  expect tab.value(slider) == "333"
}

test "the reader's tuning stays with its own maqam" {
  tab = open_tab("/")
  build_scale(tab, "Bayati", "Rast")
  tab.type(note_slider("#build", 2), "141")
  expect held() == [(341, -1000)]
  build_scale(tab, "Rast", "Rast")
  expect tab.value(note_slider("#build", 2)) == "204"
  expect shown(tab, "#build [aria-pressed=true]") == "Rast | Rast | Our oud player"
  build_scale(tab, "Bayati", "Rast")
  expect tab.value(note_slider("#build", 2)) == "141"
}

test "a drag takes the bead that's under the pointer, and stops short of its neighbor" {
  tab = open_tab("/")
  build_scale(tab, "Sikah", "Hijaz")
  expect [2, 3, 4, 5, 6, 7].map(n => tab.value(note_slider("#build", n)))
    == ["156", "360", "482", "742", "858", "1062"]

  string = css("#build .string")
  box = tab.bounding_box(string)
  (x, y) = bead_point(tab, "#build", 3)
  tab.point_at(string, x, y)
  tab.pointer_down()
  tab.point_at(string, x - 30.0, 5.0)
  expect is_same_pixel(centers(tab, "#build .bead")[2], box.x + x - 30.0)
  tab.point_at(string, box.width, 5.0)
  tab.pointer_up()
  expect shown(tab, "#build .bead small") == "0 | 156 | 432 | 482 | 742 | 858 | 1062 | 1200"
}

test "the outlines overlap on the shared note alone" {
  tab = open_tab("/")
  outlines = tab.bounding_boxes(css("#build .outline"))
  counts =
    centers(tab, "#build .bead").map(x => outlines.count(box => box.x < x < box.x + box.width))
  expect counts == [1, 1, 1, 1, 2, 1, 1, 1]
}
