// Each scale begins where a musician would look for it.
import test_tabs { BrowserTab, open_tab }
import ../rules/jins { Example, Jins }
import ../rules/maqam
import ../sound/speaker { Speaker }
import ../test_helpers/figures { build_scale, note_slider, press, shown, turns }
import ../test_helpers/listening { FakeSpeaker }
import ../test_helpers/old_saves { open_saved }

with test_tabs, Speaker = FakeSpeaker {}

fn whereabouts(tab: BrowserTab) -> Text { shown(tab, "#move .controls .verdict") }

test "Iraq's home is an octave below Rast's seventh note" {
  tab = open_tab("/")
  build_scale(tab, "Sikah", "Bayati")
  expect shown(tab, "#build .tag b") == "B½♭ | C | D | E½♭ | F | G | A | B½♭"
  expect whereabouts(tab) == "Maqam Iraq on B½♭3 −6¢, its usual home"
  expect turns(tab) == ["B♭3 up 44", "E♭4 up 36", "B♭4 up 44"]
  press(tab, "#build", "Our singer")
  expect whereabouts(tab) == "Maqam Iraq on B½♭3 +14¢, its usual home"
  press(tab, "#build", "On paper")
  expect whereabouts(tab) == "Maqam Iraq on B½♭3, its usual home"

  press(tab, "#build", "Our oud player")
  build_scale(tab, "Sikah", "Rast")
  expect whereabouts(tab) == "Maqam Sikah on E½♭4 −8¢, its usual home"
}

test "Ushaq Masri's home is D" {
  tab = open_tab("/")
  build_scale(tab, "Nahawand", "Bayati")
  expect shown(tab, "#build .tag b") == "D | E | F | G | A | B½♭ | C | D"
  expect whereabouts(tab) == "Maqam Ushaq Masri on D4, its usual home"
  expect turns(tab) == ["F4 down 18", "B♭4 up 34"]
}

test "a tuning that was saved on C keeps its pitches, and its home isn't called usual" {
  tab = open_saved("nahawand", "bayati", 0, "0,205,282,498,702,834,996,1200")
  expect turns(tab) == ["E♭4 down 18", "A♭4 up 34"]
  expect whereabouts(tab) == "Maqam Ushaq Masri on C4, its home"

  tab.type(note_slider("#build", 2), "206")
  press(tab, "#move", "+100")
  expect whereabouts(tab) == "Maqam Ushaq Masri on C♯4, up 100 cents"
  press(tab, "#move", "Back home")
  expect whereabouts(tab) == "Maqam Ushaq Masri on C4, its home"
  press(tab, "#build", "Our oud player")
  expect whereabouts(tab) == "Maqam Ushaq Masri on D4, its usual home"
}

// Where each scale is written, for our oud player, our singer and on paper. A pairing that has no
// name begins where its lower jins usually does.
table written_homes(lower: Jins, upper: Jins) -> List<Text> {
  :sikah             | :bayati => ["B½♭3 −6¢", "B½♭3 +14¢", "B½♭3"]
  :sikah             | _       => ["E½♭4 −8¢", "E½♭4 +12¢", "E½♭4"]
  :nahawand          | :bayati => ["D4", "D4", "D4"]
  :bayati or :hijaz  | _       => ["D4", "D4", "D4"]
  :rast or :nahawand | _       => ["C4", "C4", "C4"]
}

test "every example begins on its written home, and so does a tuning that's made from it" {
  set_time_limit(120s)
  pairing = each(maqam.pairings)
  homes = written_homes(pairing.lower, pairing.upper)
  tab = open_tab("/")
  build_scale(tab, pairing.lower.label, pairing.upper.label)
  for i, example in Example.all {
    press(tab, "#build", example.label)
    expect whereabouts(tab).ends_with(" on {homes[i]}, its usual home")
    tab.type(note_slider("#build", 2), "77")
  }

  for i, label in ["Yours", "Yours 2", "Yours 3"] {
    press(tab, "#build", label)
    expect whereabouts(tab).ends_with(" on {homes[i]}, its usual home")
  }
}

test "a saved tuning stays on its home, which is called usual only if an example begins there" {
  set_time_limit(120s)
  pairing = each(maqam.pairings)
  for (home, name) in [(-136, "B½♭3 +14¢"), (0, "C4"), (200, "D4"), (342, "E½♭4 −8¢")] {
    tab = open_saved(pairing.lower.name, pairing.upper.name, home, "0,77,300,500,700,900,1000,1200")
    is_usual = written_homes(pairing.lower, pairing.upper).has(name)
    expect whereabouts(tab).ends_with(" on {name}, its {if is_usual { "usual " } else { "" }}home")
    tab.close()
  }
}
