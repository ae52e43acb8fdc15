// What becomes of a piece that's playing while the set changes.
import test_tabs { css, open_tab, wait }
import ../../sound/speaker { Speaker }
import ../../test_helpers/figures { shown }
import ../../test_helpers/lining_up { add, bayati, handle, hijaz, nahawand, order, rast }
import ../../test_helpers/listening { FakeSpeaker, plucked }

with test_tabs, Speaker = FakeSpeaker {}

test "of two repeats, only the one that's played is lit, and it plays on when it's moved" {
  tab = open_tab("/")
  add(tab, [rast, nahawand, rast, bayati])
  tab.click("Play piece 3")
  wait(800ms)
  expect shown(tab, ".lit") == "E½♭ E♭4 +5¢" and tab.count(css(".pieces > :nth-child(3) .lit")) == 1
  tab.click("Move piece 3 earlier")
  expect tab.attribute("Play piece 2", "aria-pressed") == "true"
  expect tab.count(css(".pieces > :nth-child(2) .lit")) == 1
  wait(8s)
  expect plucked() == [0, 200, 337, 200, 500, 342, 700, 1200, 1044, 900, 700, 500, 342, 200, 0]
  expect tab.count(css(".lit")) == 0
}

test "a piece plays on, just once, while it's carried by its handle" {
  tab = open_tab("/")
  add(tab, [rast, hijaz])
  tab.click("Play piece 1")
  tab.focus(handle(1))
  for key in ["space", "down", "space"] {
    wait(600ms)
    tab.press(key)
  }

  wait(8s)
  expect order(tab) == "Hijaz Rast" and plucked().size == 15
}

test "a piece that's removed while it plays stops, whichever tab removes it" {
  tabs = [open_tab("/"), open_tab("/")]
  add(tabs[0], [rast, rast])
  tabs[0].click("Play piece 1")
  wait(600ms)
  expect tabs[0].is_visible("Stop")
  tabs[each(0, 1)].click("Remove piece 1")
  wait(8s)
  expect plucked() == [0, 200] and not tabs[0].is_visible("Stop")
}
