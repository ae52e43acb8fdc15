import test_tabs { css, open_tab, wait }
import ../sound/speaker { Speaker }
import ../test_helpers/figures { build_scale, note_slider, press, shown }
import ../test_helpers/listening { FakeSpeaker, plucked }
import ../test_helpers/measuring { is_same_pixel, middle_y }

with test_tabs, Speaker = FakeSpeaker {}

test "the intervals are the same from every start, in a tuning of the reader's own" {
  tab = open_tab("/")
  tab.type(note_slider("#build", 3), "347")
  for start in ["-500", "-137", "1", "350", "700"] {
    tab.type("Starting pitch", start)
    expect tab.texts(css("#tuned-intervals b")).join(" ")
      == "+204 +143 −143 +294 −151 +355 +498 −156 −138 −204 −204 −151 −143 −204"
    expect tab.is_visible("As tuned, 0 of 14 intervals changed")
  }
}

test "as the essay says, a semitone changes none of the piano's intervals, and ten cents do" {
  tab = open_tab("/")
  press(tab, "#move", "−100")
  expect shown(tab, "#move .controls .verdict") == "Maqam Rast on B3, down 100 cents"
  expect tab.is_visible("On a piano, 0 of 14 intervals changed")

  press(tab, "#move", "Back home")
  press(tab, "#move", "+10")
  expect shown(tab, "#move .controls .verdict") == "Maqam Rast on C4 +10¢, up 10 cents"
  expect tab.is_visible("On a piano, 8 of 14 intervals changed")
  expect tab.texts(css(".changed"))[..2] == ["+200 was +100", "−200 was −100"]
}

test "it's the moved phrase that's drawn and played" {
  tab = open_tab("/")
  tab.type("Starting pitch", "-137")
  expect tab.texts(css("#move .name"))[..3] == ["B½♭", "C½♯", "D"]
  for label in ["Play it from here", "Play the piano’s version"] {
    tab.click(label)
    wait(1s)
  }

  expect plucked() == [-137, 67, 205, -100, 100, 200]
}

test "a nudge that would leave the roll can't be pressed" {
  tab = open_tab("/")
  tab.type("Starting pitch", "690")
  expect shown(tab, "#move [aria-label='Move by cents'] button:disabled") == "+100"
  tab.type("Starting pitch", "-500")
  expect shown(tab, "#move [aria-label='Move by cents'] button:disabled") == "−100 | −10 | −1"
}

test "a chosen start outlasts a change of scale, and one that's at home follows the scale" {
  tab = open_tab("/")
  press(tab, "#move", "+100")
  build_scale(tab, "Bayati", "Rast")
  expect shown(tab, "#move .controls .verdict") == "Maqam Bayati on C♯4, down 100 cents"
  press(tab, "#move", "Back home")
  build_scale(tab, "Sikah", "Hijaz")
  expect shown(tab, "#move .controls .verdict") == "Maqam Huzam on E½♭4 −8¢, its usual home"
}

test "a chosen start that matches a scale's home stays chosen, until it's moved onto that home" {
  tab = open_tab("/")
  tab.type("Starting pitch", "200")
  build_scale(tab, "Bayati", "Rast")
  build_scale(tab, "Sikah", "Rast")
  expect shown(tab, "#move .controls .verdict") == "Maqam Sikah on D4, down 142 cents"
  build_scale(tab, "Bayati", "Rast")
  for nudge in ["+1", "−1"] { press(tab, "#move", nudge) }
  build_scale(tab, "Sikah", "Rast")
  expect shown(tab, "#move .controls .verdict") == "Maqam Sikah on E½♭4 −8¢, its usual home"
}

test "the first note follows the pointer, and its outline stays behind" {
  tab = open_tab("/")
  tab.hover("Starting pitch")
  tab.point_at("Starting pitch", 15.0, 100.0)
  tab.pointer_down()
  tab.point_at("Starting pitch", 60.0, 40.0)
  tab.pointer_up()

  note = tab.bounding_boxes(css("#move .slot .note"))[0]
  expect is_same_pixel(middle_y(note), tab.bounding_box("Starting pitch").y + 40.0)
  ghost = tab.bounding_boxes(css("#move .slot .ghost-note"))[0]
  home = tab.bounding_box(css("#move .stripe", text: "C4"))
  expect is_same_pixel(middle_y(ghost), middle_y(home))
}
