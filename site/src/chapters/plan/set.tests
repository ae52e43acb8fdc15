// Figure 7's set: adding to it, changing it and keeping it.
import random
import test_tabs { css, open_tab }
import ../../sound/speaker { Speaker }
import ../../test_helpers/figures { note_slider, press, shown }
import ../../test_helpers/lining_up {
  add, bayati, handle, hijaz, order, rast, setups, summary, titles,
}
import ../../test_helpers/listening { FakeSpeaker }
import ../../test_helpers/old_saves { open_saved }

with test_tabs, Speaker = FakeSpeaker {}

test "a piece has the scale, the tuning and the start that were showing" {
  tab = open_tab("/")
  add(tab, [rast, "Sikah + Bayati (Maqam Iraq)"])
  press(tab, "#plan", "+1")
  tab.click("Add to the set")
  press(tab, "#plan", "Our singer")
  tab.type("Starting pitch", "700")
  add(tab, ["Hijaz + Hijaz"])
  expect titles(tab) == [
    "1. Rast + Rast (Maqam Rast) on C4, Our oud player",
    "2. Sikah + Bayati (Maqam Iraq) on B½♭3 −6¢, Our oud player",
    "3. Sikah + Bayati (Maqam Iraq) on B½♭3 −5¢, Our oud player",
    "4. Hijaz + Hijaz on G4, Our singer",
  ]
}

test "Figure 7's controls are the other figures' too" {
  tab = open_tab("/")
  tab.type(css("#plan select"), bayati)
  for label in ["On paper", "+10", "24 steps"] { press(tab, "#plan", label) }
  tab.type(css("#plan .slider"), "9")
  expect shown(tab, "#retune [aria-pressed=true]") == "On paper | 24 steps"
  expect shown(tab, "#retune .verdict")
    == "Maqam Bayati on D4 +10¢: 8 notes are beyond your tolerance."
}

test "a set holds twelve pieces, and an empty one says how to begin" {
  tab = open_tab("/")
  how_to_begin = summary(tab)
  expect how_to_begin.contains("To begin, choose a scale, a tuning and a start, and press “Add")
  for _ in 0..12 { tab.click("Add to the set") }
  expect summary(tab)
    == "12 pieces, 1 setup | A set holds twelve pieces at most. Remove one to add another."
  expect tab.is_disabled("Add to the set")

  tab.click("Remove piece 5")
  expect summary(tab) == "11 pieces, 1 setup"
  add(tab, [bayati])
  expect titles(tab)[11] == "12. {bayati} on D4, Our oud player"

  for _ in 0..12 { tab.click("Remove piece 1") }
  expect summary(tab) == how_to_begin and titles(tab).is_empty() and setups(tab).is_empty()
}

test "a piece is marked while its tuning is changed or gone" {
  tab = open_tab("/")
  (plain, marked) = ("1. {rast} on C4, Yours", "1. {rast} on C4, Yours (as it was)")
  tab.type(note_slider("#build", 3), "331")
  tab.click("Add to the set")
  rows: List<Text> = ["Setup 1, for piece 1 | E♭4 up 31 | B♭4 up 44"]
  expect titles(tab) == [plain] and setups(tab) == rows
  tab.type(note_slider("#build", 3), "360")
  expect titles(tab) == [marked] and setups(tab) == rows
  tab.type(note_slider("#build", 3), "331")
  expect titles(tab) == [plain]
  tab.click("Delete “Yours”")
  tab.click("Delete")
  expect titles(tab) == [marked]
  tab.reload()
  for either in [tab, open_tab("/")] {
    expect titles(either) == [marked] and setups(either) == rows
  }
}

test "the mark goes by the tuning's name and intervals, and by its own scale" {
  tab = open_tab("/")
  tab.type(note_slider("#build", 3), "331")
  press(tab, "#plan", "Our oud player")
  tab.type(note_slider("#build", 3), "332")
  tab.click("Add to the set")
  tab.type(note_slider("#build", 3), "333")
  press(tab, "#plan", "Yours")
  tab.type(note_slider("#build", 3), "332")
  expect titles(tab) == ["1. {rast} on C4, Yours 2 (as it was)"]

  press(tab, "#plan", "Yours 2")
  tab.click("Delete “Yours 2”")
  tab.click("Delete")
  tab.type(note_slider("#build", 3), "332")
  tab.type("Starting pitch", "123")
  tab.type(css("#plan select"), hijaz)
  expect titles(tab) == ["1. {rast} on C4, Yours 2"]
}

test "what the page saved before it had a set still opens" {
  rest = `"start":-308,"tolerance":30,"keyboard":"twenty_four"`
  tab = open_saved("bayati", "rast", 200, "0,145,294,498,702,840,996,1200", rest: rest)
  expect shown(tab, "#build .bead small") == "0 | 145 | 294 | 498 | 702 | 840 | 996 | 1200"
  expect shown(tab, "#plan [aria-pressed=true], #plan .tolerance")
    == "Yours | 24 steps | Tolerance: 30 cents"
  tab.click("Add to the set")
  expect titles(tab) == ["1. {bayati} on A3 −8¢, Yours"]
}

test "the set works in a browser that can't save, which says so" {
  tab = open_tab("/")
  tab.set_storage_full(true)
  add(tab, [rast, bayati])
  expect titles(tab).size == 2 and tab.has_text(css("[role=alert]"), "couldn't be saved")
}

test "a piece's buttons move it earlier and later, and keep the focus to the end of the set" {
  tab = open_tab("/")
  add(tab, [rast, bayati, hijaz])
  tab.click("Move piece 1 later")
  expect order(tab) == "Bayati Rast Hijaz"
  tab.focus("Move piece 3 earlier")
  for after in ["Bayati Hijaz Rast", "Hijaz Bayati Rast", "Hijaz Bayati Rast"] {
    tab.press("enter")
    expect order(tab) == after
  }

  expect tab.is_focused("Move piece 1 earlier")
  expect tab.is_disabled("Move piece 1 earlier") and tab.is_disabled("Move piece 3 later")
  tab.press_in("Remove piece 2", "enter")
  expect order(tab) == "Hijaz Rast" and tab.count(css("#plan :focus")) == 1
}

test "a piece can be dragged by its handle, or lifted and moved with the keys" {
  tab = open_tab("/")
  add(tab, [rast, bayati, hijaz])
  tab.drag(handle(2), handle(1))
  expect order(tab) == "Bayati Rast Hijaz"
  tab.focus(handle(1))
  for key in ["space", "down", "down", "space"] { tab.press(key) }
  expect order(tab) == "Rast Hijaz Bayati"
}

test "a tab that has missed a change removes the piece that it showed, and loses no other" {
  tab = open_tab("/")
  add(tab, [rast, bayati])
  other = open_tab("/", browser: "another")
  add(other, [rast, bayati, hijaz])
  other.click("Move piece 2 earlier")
  tab.store(:unsent, "set", other.stored(:unsent, "set"), is_heard: false)
  expect order(tab) == "Rast Bayati"
  tab.click("Remove piece 1")
  expect order(tab) == "Bayati Hijaz"
}

test "a tab that has missed a change can't add a thirteenth piece" {
  tab = open_tab("/")
  other = open_tab("/", browser: "another")
  add(other, List.filled(12, hijaz))
  tab.store(:unsent, "set", other.stored(:unsent, "set"), is_heard: false)
  tab.click("Add to the set")
  expect titles(tab) == titles(other) and summary(tab) == summary(other)
}

test "two tabs that take turns keep one set, which is there on the next visit" {
  set_time_limit(120s)
  var dice = random.new(u64(each(0..3)))
  tabs = [open_tab("/"), open_tab("/")]
  var expected = List<Text>()
  for _ in 0..24 {
    tab = tabs[dice.below(2)]
    at = dice.below(max(expected.size, 1))
    match if expected.size < 2 { 0 } else { dice.below(4) } {
      0 | 1 if expected.size < 12 => {
        scale = [rast, bayati, hijaz][dice.below(3)]
        add(tab, [scale])
        expected.push(scale.cut(' ').0)
      }
      2 if at > 0 => {
        tab.click("Move piece {at + 1} earlier")
        expected.swap(at - 1, at)
      }
      else => {
        tab.click("Remove piece {at + 1}")
        _ = expected.remove(at)
      }
    }

    expect tabs.all(either => order(either) == expected.join(" "))
  }

  for tab in tabs { tab.close() }
  expect order(open_tab("/")) == expected.join(" ")
}

test "a damaged set isn't shown, but its text is kept, and so are the reader's tunings" {
  tab = open_tab("/")
  tab.type(note_slider("#build", 3), "333")
  add(tab, [rast, bayati])
  saved = tab.stored(:unsent, "set") else panic("nothing was saved")
  (good, bad) = each(("333", "999"), (`"id":2`, `"id":1`), (`"start":0`, `"start":9000`))
  damaged = saved.replace(good, bad)
  tab.store(:unsent, "set", damaged)
  tab.reload()
  expect titles(tab).is_empty()
  add(tab, [rast])
  expect titles(tab) == ["1. {rast} on C4, Yours"] and tab.stored(:unsent, "set.unread") == damaged
}
