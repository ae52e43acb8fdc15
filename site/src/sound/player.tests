import test_tabs { css, open_tab, wait }
import ../test_helpers/figures { press, shown }
import ../test_helpers/listening { FakeSpeaker, held, plucked }
import ./speaker { Speaker }

with test_tabs, Speaker = FakeSpeaker {}

test "each note is lit as it's played, and the button comes up at the end" {
  tab = open_tab("/")
  tab.click("Play the four notes")
  wait(1100ms)
  expect shown(tab, ".bead.lit") == "E½♭ 342" and shown(tab, ".key.lit") == ""
  expect tab.attribute("Play the four notes", "aria-pressed") == "true"
  wait(1s)
  expect plucked() == [0, 200, 342, 500]
  expect tab.attribute("Play the four notes", "aria-pressed") == "false"
  expect tab.count(css(".lit")) == 0
}

test "one phrase takes over from another" {
  tab = open_tab("/")
  tab.click("Play the four notes")
  wait(600ms)
  tab.click("Play the nearest keys")
  wait(1100ms)
  expect shown(tab, ".key.lit") == "E♭"
  wait(5s)
  expect plucked() == [0, 200, 0, 200, 300, 500]
}

test "a second press stops a phrase, and so does Stop" {
  tab = open_tab("/")
  tab.click("Play the four notes")
  wait(600ms)
  tab.click(each("Play the four notes", "Stop"))
  wait(5s)
  expect plucked() == [0, 200] and tab.count(css(".lit")) == 0
}

test "a slid note sounds over a drone, or else in the phrase that's playing" {
  tab = open_tab("/")
  tab.type("The note between E♭ and E", "360")
  tab.click("Play the four notes")
  tab.type("The note between E♭ and E", "371")
  wait(5s)
  expect held() == [(360, -1200)] and plucked() == [0, 200, 371, 500]
}

test "a key can be played by hand" {
  tab = open_tab("/")
  tab.click(css("#slide .key", text: "E♭"))
  expect plucked() == [300]
}

test "turning the sound off silences a phrase, which goes on being shown" {
  tab = open_tab("/")
  tab.click("Play the four notes")
  tab.click("Sound")
  wait(1100ms)
  expect Speaker.silence.calls.size == 1 and shown(tab, ".bead.lit") == "E½♭ 342"
  tab.click("Sound")
  wait(5s)
  expect plucked() == [0, 500]
}

test "the checkbox shows whether tones are made" {
  tab = open_tab("/")
  for is_checked in [true, false, true] {
    expect tab.is_checked("Sound") == is_checked
    earlier = plucked().size + held().size
    tab.click(css("#slide .key", text: "E♭"))
    press(tab, "#move", "+1")
    expect plucked().size + held().size - earlier == if is_checked { 2 } else { 0 }
    tab.click("Sound")
  }
}

test "a browser with no sound says so, and still shows a phrase"
    with Speaker = FakeSpeaker { is_present: false } {
  tab = open_tab("/")
  expect tab.is_visible("This browser has no sound")
  tab.click("Play the four notes")
  wait(600ms)
  expect shown(tab, ".bead.lit") == "D 200" and plucked().is_empty()
}

test "the keys can be played without a mouse" {
  tab = open_tab("/")
  tab.focus("The note between E♭ and E")
  for key in ["tab", "left", "enter", "right", "right", "space"] { tab.press(key) }
  expect plucked() == [0, 200]
  tab.press("tab")
  expect tab.is_focused("Hear it with E♭")
}
