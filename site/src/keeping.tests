// Nothing that the reader makes is lost.
import random
import test_tabs { BrowserTab, css, open_blank_tab, open_tab }
import ./rules/jins { Example }
import ./sound/speaker { Speaker }
import ./test_helpers/figures {
  build_scale, note_slider, number, press, shown, slide_notes, tolerance_slider, turns,
}
import ./test_helpers/lining_up { setups }
import ./test_helpers/listening { FakeSpeaker }

with test_tabs, Speaker = FakeSpeaker {}

fn cents(tab: BrowserTab) -> Text { shown(tab, "#build .bead small") }

test "sliding an example doesn't replace the tuning that the reader made" {
  tab = open_tab("/")
  slide_notes(tab, [(3, 333), (7, 1033)])
  press(tab, "#build", "Our singer")
  tab.type(note_slider("#build", 2), "205")
  expect cents(tab) == "0 | 205 | 362 | 498 | 702 | 906 | 1064 | 1200"
  press(tab, "#build", "Yours")
  expect cents(tab) == "0 | 204 | 333 | 498 | 702 | 906 | 1033 | 1200"
}

test "a reload keeps the reader's tuning and their retuning list" {
  tab = open_tab("/")
  build_scale(tab, "Bayati", "Nahawand")
  tab.type(note_slider("#build", 2), "145")
  tab.type("Starting pitch", "-308")
  tab.type(tolerance_slider(), "30")
  tab.reload()
  expect cents(tab) == "0 | 145 | 294 | 498 | 702 | 780 | 996 | 1200"
  expect shown(tab, "#retune tbody tr") == "B♭3 up 37 cents B½♭ at 238.1 Hz"
}

test "a reload keeps the tolerance, but Figure 1's note and the sound switch start afresh" {
  tab = open_tab("/")
  tab.type("The note between E♭ and E", "377")
  tab.click("Sound")
  tab.type(tolerance_slider(), "25")
  expect tab.value("The note between E♭ and E") == "377" and not tab.is_checked("Sound")
  tab.reload()
  expect tab.value("The note between E♭ and E") == "342" and tab.is_checked("Sound")
  expect tab.value(tolerance_slider()) == "25"
}

// Presses each of the reader's own buttons in the row, and reads its tuning.
fn own_tunings(tab: BrowserTab) -> List<Text> {
  labels = tab.texts(css("#build .choices button:enabled"))
  labels.filter(label => label.starts_with("Yours")).map(label => {
    press(tab, "#build", label)
    cents(tab)
  })
}

test "a tuning is deleted only after a yes, and the others stay" {
  tab = open_tab("/")
  for third in ["333", "344"] {
    press(tab, "#build", "On paper")
    tab.type(note_slider("#build", 3), third)
  }

  press(tab, "#build", "Yours")
  tab.click("Delete “Yours”")
  tab.click("Cancel")
  expect cents(tab) == "0 | 200 | 333 | 500 | 700 | 900 | 1050 | 1200"
  tab.click("Delete “Yours”")
  tab.click("Delete")
  expect shown(tab, "#build [aria-pressed=true]") == "Rast | Rast | On paper"
  tab.reload()
  expect own_tunings(tab) == ["0 | 200 | 344 | 500 | 700 | 900 | 1050 | 1200"]
}

fn row_of_tunings(tab: BrowserTab) -> Text { shown(tab, "#melody .choices button") }
fn chosen_tuning(tab: BrowserTab) -> Text { shown(tab, "#melody .choices [aria-pressed=true]") }

test "a new tuning takes the name of one that was deleted, and its place in the row" {
  tab = open_tab("/")
  slider = note_slider("#build", 3)
  for third in ["333", "344"] {
    press(tab, "#build", "On paper")
    tab.type(slider, third)
  }

  press(tab, "#build", "Yours")
  tab.click("Delete “Yours”")
  tab.click("Delete")
  expect row_of_tunings(tab) == "Our oud player | Our singer | On paper | Yours 2"
  expect chosen_tuning(tab) == "On paper"

  tab.type(slider, "355")
  expect row_of_tunings(tab) == "Our oud player | Our singer | On paper | Yours | Yours 2"
  expect chosen_tuning(tab) == "Yours" and tab.value(slider) == "355"
  press(tab, "#build", "Yours 2")
  expect tab.value(slider) == "344"
}

test "a tab whose tuning another tab deletes goes back to its last example" {
  slider = note_slider("#build", 3)
  one = open_tab("/")
  press(one, "#build", "Our singer")
  one.type(slider, "333")
  other = open_tab("/")
  expect chosen_tuning(other) == "Yours" and other.value(slider) == "333"

  one.click("Delete “Yours”")
  one.click("Delete")
  expect chosen_tuning(other) == "Our singer" and other.value(slider) == "362"
  expect turns(other) == ["E4 down 38", "B4 down 36"]
}

// A tuning that the reader has made, and the lower jins of its scale.
data Made { lower: Text, cents: Text }

// Slides a note by a few cents, and brings `made` up to date. Only a tuning of the reader's that's
// showing may change.
fn slide_and_record(tab: BrowserTab, note: Int, distance: Int, edit made: List<Made>) {
  [lower, _, chosen] = tab.texts(css("#build [aria-pressed=true]")) else panic("three choices")
  if chosen.starts_with("Yours") {
    _ = made.remove(made.find(Made { lower, cents: cents(tab) }) else panic("nobody made that"))
  }

  slider = note_slider("#build", note)
  wanted = number(tab.value(slider)) + distance
  tab.type(slider, "{wanted}")
  expect tab.texts(css("#build .bead small"))[note - 1] == "{wanted}"
  made.push(Made { lower, cents: cents(tab) })
}

const lowers: List<Text> = ["Rast", "Sikah"]

// Uses one of the figures' controls.
fn take_step(tab: BrowserTab, edit dice: random.Rng, edit made: List<Made>) {
  match dice.below(9) {
    0 => build_scale(tab, lowers[dice.below(2)], "Rast")
    1 => press(tab, "#build", Example.all[dice.below(3)].label)
    2 => {
      labels = tab.texts(css("#melody .choices button:enabled"))
      press(tab, "#melody", labels[dice.below(labels.size)])
    }
    3 => tab.type("Starting pitch", "{dice.below(1201) - 500}")
    4 => tab.type(tolerance_slider(), "{dice.below(51)}")
    5 => tab.click(css("#retune [aria-label='Keyboard'] [aria-pressed=false]"))
    else => slide_and_record(tab, 2 + dice.below(6), 1 + dice.below(3), edit made)
  }
}

fn expect_all_kept(tab: BrowserTab, made: [Made]) {
  for lower in lowers {
    build_scale(tab, lower, "Rast")
    expect own_tunings(tab).sorted()
      == made.filter(one => one.lower == lower).map(one => one.cents).sorted()
  }
}

fn figures(tab: BrowserTab) -> Text { shown(tab, "figure, [aria-pressed=true]") }

test "whatever the reader does, it's all there after a reload, and on their next visit" {
  set_time_limit(120s)
  var dice = random.new(u64(each(0..8)))
  tab = open_tab("/")
  var made = List<Made>()
  for _ in 0..30 { take_step(tab, edit dice, edit made) }

  as_left = figures(tab)
  tab.reload()
  expect figures(tab) == as_left
  tab.close()
  next_visit = open_tab("/")
  expect figures(next_visit) == as_left
  expect_all_kept(next_visit, made)
}

test "two tabs keep each other's tunings, and each keeps its own choices" {
  set_time_limit(120s)
  var dice = random.new(u64(each(0..4)))
  tabs = [open_tab("/"), open_tab("/")]
  var made = List<Made>()
  for turn in 0..30 { take_step(tabs[turn % 2], edit dice, edit made) }

  for tab in tabs {
    as_left = figures(tab)
    tab.reload()
    expect figures(tab) == as_left
    expect_all_kept(tab, made)
  }
}

test "a tab that has only added a piece doesn't take another tab's choices when it's reloaded" {
  (one, other) = (open_tab("/"), open_tab("/"))
  other.click("Add to the set")
  for label in ["24 steps", "Our singer"] { press(one, "#retune", label) }
  other.reload()
  expect shown(other, "#retune [aria-pressed=true]") == "Our oud player | 12 steps"
  expect turns(other) == ["E♭4 up 42", "B♭4 up 44"]
  expect setups(other) == ["Setup 1, for piece 1 | E♭4 up 42 | B♭4 up 44"]

  third = open_tab("/")
  expect shown(third, "#retune [aria-pressed=true]") == "Our singer | 24 steps"
  expect turns(third) == ["E½♭4 up 12", "B½♭4 up 14"]
}

// The scale, the tuning, the keyboard, the start and the tolerance.
fn choices(tab: BrowserTab) -> Text {
  shown(tab, "#build [aria-pressed=true], #plan .controls :is([aria-pressed=true], p, .tolerance)")
}

test "however tabs are opened, used and reloaded, each keeps its choices and a new one has the latest" {
  set_time_limit(120s)
  var dice = random.new(u64(each(0..6)))
  var tabs: List<BrowserTab> = [open_tab("/")]
  var kept: List<Text> = [choices(tabs[0])]
  var latest = copy kept[0], made = List<Made>()
  for _ in 0..24 {
    at = dice.below(tabs.size)
    match dice.below(6) {
      0 | 1 => {
        if tabs.size == 3 {
          tabs.remove(at).close()
          _ = kept.remove(at)
        }

        tabs.push(open_tab("/"))
        kept.push(latest)
      }
      2 | 3 => tabs[at].reload()
      4 => tabs[at].click("Add to the set")
      else => {
        // A step may choose what's chosen already, so the keyboard changes too.
        take_step(tabs[at], edit dice, edit made)
        tabs[at].click(css("#retune [aria-label='Keyboard'] [aria-pressed=false]"))
        latest = choices(tabs[at])
        kept[at] = latest
      }
    }

    expect tabs.map(choices) == kept
  }
}

test "the figures work in a browser that can't save" {
  tab = open_tab("/")
  tab.set_storage_full(true)
  slide_notes(tab, [(3, 333), (7, 1033)])
  tab.type(tolerance_slider(), "33")
  expect cents(tab) == "0 | 204 | 333 | 498 | 702 | 906 | 1033 | 1200"
  expect tab.is_visible("Nothing to retune.")
  expect tab.has_text(css("[role=alert]"), "couldn't be saved")
}

test "a browser that can't save says so only once there's a change to lose" {
  tab = open_blank_tab()
  tab.set_storage_full(true)
  tab.visit("/")
  expect not tab.screen().contains("couldn't be saved")
  press(tab, "#retune", "24 steps")
  expect tab.screen().contains("couldn't be saved")
}

test "a saved tuning that's no scale is left out" {
  tab = open_tab("/")
  tab.type(note_slider("#build", 3), "333")
  saved = tab.stored(:local, "tunings") else panic("nothing was saved")
  (good, bad) = each(("333", "999"), ("333,", ""), (`"home":0`, `"home":9000`), ("rast", "sikah"))
  tab.store(:local, "tunings", saved.replace(good, bad))
  tab.reload()
  expect cents(tab) == "0 | 204 | 342 | 498 | 702 | 906 | 1044 | 1200"
  expect own_tunings(tab) == []
}
