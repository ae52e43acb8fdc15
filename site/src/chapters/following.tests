// A pianist follows Figures 6 and 7 to the letter. This knows only what the page prints and plays,
// and does its own arithmetic, so it covers the stretch from the proved rules to the reader.
import random
import test_tabs { BrowserTab, css, open_tab, wait }
import ../rules/jins { Example }
import ../rules/maqam
import ../rules/musician { write_out }
import ../sound/speaker { Speaker }
import ../test_helpers/figures {
  build_scale, note_slider, number, pack_notes_high, pack_notes_low, press, tolerance_slider, tune,
}
import ../test_helpers/lining_up { around_setups, lines_of, set_tolerance, worst_misses }
import ../test_helpers/listening { FakeSpeaker, plucked }

with test_tabs, Speaker = FakeSpeaker {}

// The pitch of a key such as "E½♭4".
fn key_called(name: Str) -> Int {
  semitones = "C.D.EF.G.A.B".find(name[0]) else panic("that's no key")
  direction = if name.contains("♯") { 1 } else if name.contains("♭") { -1 } else { 0 }
  sign = if name.contains("½") { 50 } else { 100 }
  1200 * (number(name[name.size - 1..]) - 4) + 100 * semitones + direction * sign
}

// The keys in words such as "A4, B4 and C5."
fn read_keys(words: [Str]) -> List<Int> {
  words
    .filter(word => word != "and")
    .map(word => key_called(word.replace(",", "").replace(".", "")))
}

// The key of a row such as "E♭4 up 42 cents", and its pitch once it has been turned.
fn read_row(words: [Str]) -> (Int, Int) {
  [name, way, cents, ..] = words else panic("a row is cut short")
  key = key_called(name)
  (key, key + if way == "up" { number(cents) } else { -number(cents) })
}

// Each listed key, and its pitch once it has been turned as its row says.
fn follow_the_list(tab: BrowserTab) -> Map<Int, Int> {
  var retuned = Map<Int, Int>()
  for row in tab.texts(css("#retune tbody tr", showing: "Hz")) {
    plain = row.replace(" (spare)", "")
    (key, pitch) = read_row(plain.words().list())
    expect not retuned.has(key)
    retuned[key] = pitch
  }

  retuned
}

fn warned_keys(tab: BrowserTab) -> List<Int> {
  tab.texts(css(".crowded"))
    .map(warning => key_called(warning.cut('.').0.replace("Two different notes fall on ", "")))
}

// A key, which is turned too "far", or sounds "higher" or "lower" than some others.
data Surprise { key: Int, how: Text, others: List<Int> = [] }

fn read_surprise(sentence: Str) -> Surprise {
  words = sentence.words().list()
  match words {
    ["Your", "instrument", "may", "not", "turn", key, "this", "far."] => {
      Surprise { key: key_called(key), how: "far" }
    }
    [key, "will", "sound", how, "than", ..] => {
      Surprise { key: key_called(key), how, others: read_keys(words[5..]) }
    }
    else => panic("that's no warning")
  }
}

// What the pianist would find by turning each key, and playing it against all that the phrase uses.
fn surprises_met(retuned: Map<Int, Int>, pressed: [Int]) -> List<Surprise> {
  var met = List<Surprise>()
  for key, pitch in retuned {
    if (pitch - key).abs() > 100 { met.push(Surprise { key, how: "far" }) }
    above = pressed.filter(other => other > key and (retuned.get(other) else other) <= pitch)
    below = pressed.filter(other => other < key and (retuned.get(other) else other) >= pitch)
    if not above.is_empty() { met.push(Surprise { key, how: "higher", others: above }) }
    if not below.is_empty() { met.push(Surprise { key, how: "lower", others: below }) }
  }

  met.sorted_by(surprise => surprise.key)
}

fn listen_to(tab: BrowserTab, label: Str) -> List<Int> {
  earlier = plucked().size
  tab.click(label)
  wait(8s)
  plucked()[earlier..].list()
}

fn three_octaves(steps: Int) -> List<Int> {
  List.filled_by(3 * steps, i => i * 1200 / steps - 1200)
}

fn nearest(keys: [Int], pitch: Int) -> Int {
  keys.min_by(key => (pitch - key).abs()) else panic("there are keys")
}

fn expect_list_to_work(tab: BrowserTab, start: Int, tolerance: Int, steps: Int) {
  tab.type("Starting pitch", "{start}")
  tab.type(tolerance_slider(), "{tolerance}")
  press(tab, "#retune", "{steps} steps")
  keys = three_octaves(steps)
  scale = tab.texts(css("#build .bead small")).map(cents => start + number(cents))

  gauges = tab.texts(css(".gauge small")).map(gap => number(gap.replace("−", "-").replace("¢", "")))
  expect gauges == scale.map(pitch => pitch - nearest(keys, pitch))

  retuned = follow_the_list(tab)
  expect retuned.values() == scale.filter(pitch => (pitch - nearest(keys, pitch)).abs() > tolerance)
  expect retuned.keys().all(key => keys.has(key))
  expect warned_keys(tab)
    == keys.filter(key => scale.count(pitch => nearest(keys, pitch) == key) > 1)

  unlisted = scale.filter(pitch => not retuned.values().has(pitch))
  pressed =
    keys.filter(key => retuned.has(key) or unlisted.any(pitch => nearest(keys, pitch) == key))
  told = tab.texts(css("#retune .panel > p:not(.verdict, .crowded)"))
  expect told.map(read_surprise) == surprises_met(retuned, pressed)

  wanted = listen_to(tab, "Play the ensemble’s notes")
  expect wanted.all(pitch => scale.has(pitch)) and scale.all(pitch => wanted.has(pitch))
  expect listen_to(tab, "Play before retuning") == wanted.map(pitch => nearest(keys, pitch))

  playable = keys.map(key => retuned.get(key) else key)
  heard = listen_to(tab, "Play after retuning")
  expect heard.size == wanted.size
  for i, pitch in heard {
    expect playable.has(pitch) and (pitch - wanted[i]).abs() <= tolerance
    if not retuned.values().has(wanted[i]) { expect pitch == nearest(keys, wanted[i]) }
  }
}

// Slides a note down until it's 50 cents above the one before.
fn squeeze(tab: BrowserTab, note: Int) {
  below = number(tab.texts(css("#build .bead small"))[note - 2])
  tab.type(note_slider("#build", note), "{below + 50}")
}

// Each scale gets one run, since a run takes seconds. Two notes 50 cents apart share a key from
// half of all starts.
test "whoever follows the list can play what the page plays, within their tolerance" {
  set_time_limit(120s)
  place = each(0..maqam.pairings.size)
  var dice = random.new(u64(place))
  tab = open_tab("/")
  build_scale(tab, maqam.pairings[place].lower.label, maqam.pairings[place].upper.label)
  press(tab, "#build", Example.all[dice.below(3)].label)

  squeeze(tab, 2 + dice.below(6))
  expect_list_to_work(tab, dice.below(1201) - 500, dice.below(51), 12)
}

test "the list can be followed with seven notes as close as they go" {
  set_time_limit(120s)
  (start, tolerance, steps) =
    each((0, 0, 12), (-480, 0, 12), (670, 25, 12), (-137, 12, 24), (13, 13, 24))
  tab = open_tab("/")
  pack_notes_low(tab, 50)
  expect_list_to_work(tab, start, tolerance, steps)
}

test "the list can be followed, and springs no surprise, wherever notes are packed together" {
  set_time_limit(120s)
  var dice = random.new(u64(each(0..12)))
  tab = open_tab("/")
  pack_notes_high(tab)
  var cents = dice.below(700)
  for note in 2..=7 {
    cents += 50 + dice.below(25)
    tab.type(note_slider("#build", note), "{cents}")
  }

  expect_list_to_work(tab, dice.below(1201) - 500, dice.below(40), 12)
}

// A piece's pitches, and the keys that Figure 6 gave them when it was added.
data Learned { pitches: List<Int>, keys: List<Int> }

// Adds a piece that begins near `home`, and has two notes as close as they go.
fn learn_a_piece(tab: BrowserTab, edit dice: random.Rng, home: Int, steps: Int) -> Learned {
  press(tab, "#plan", Example.all[dice.below(3)].label)
  squeeze(tab, 2 + dice.below(6))
  start = home + dice.below(15)
  tab.type("Starting pitch", "{start}")
  tab.click("Add to the set")

  pitches = tab.texts(css("#build .bead small")).map(cents => start + number(cents))
  retuned = follow_the_list(tab)
  keys = three_octaves(steps)
  Learned {
    pitches,
    keys: pitches.map(pitch => {
      retuned.keys().first_where(key => retuned.get(key) == pitch) else nearest(keys, pitch)
    }),
  }
}

// Does as a setup says, and returns its warnings. `pressed` has the keys that its pieces play.
fn follow_a_setup(lines: [Text], pressed: [Int], edit retuned: Map<Int, Int>) -> List<Surprise> {
  var told = List<Surprise>()
  for line in lines {
    words = line.words().list()
    match words {
      ["Put", "back", ..] => for key in read_keys(words[2..]) {
        expect pressed.has(key)
        expect retuned.swap_remove(key) is not none
      }
      [_, _, _, _, _, "Hz"] => {
        (key, pitch) = read_row(words)
        retuned[key] = pitch
      }
      ["This", "setup", "plays", "only", "untouched", "keys."] =>
        expect not pressed.any(key => retuned.has(key))
      [_, "would", "have", "to", "cover", _, _] => {}
      else => told.push(read_surprise(line))
    }
  }

  told
}

fn follow_the_ending(sentence: Str, edit retuned: Map<Int, Int>) {
  names = sentence.strip_prefix("After the last piece, put back ") else return
  keys = read_keys(names.words().list())
  expect keys == keys.sorted()
  for key in keys { expect retuned.swap_remove(key) is not none }
}

test "whoever follows the setups plays every piece within their tolerance, and leaves no key turned" {
  set_time_limit(120s)
  (seed, tolerance, steps) =
    each((1, 0, 12), (2, 8, 24), (3, 14, 12), (4, 22, 12), (5, 27, 12), (6, 35, 12))
  var dice = random.new(u64(seed))
  tab = open_tab("/")
  set_tolerance(tab, tolerance)
  press(tab, "#plan", "{steps} steps")
  build_scale(tab, maqam.pairings[3 * seed].lower.label, maqam.pairings[3 * seed].upper.label)
  home = dice.below(1101) - 500
  var pieces = List<Learned>()
  for _ in 0..5 { pieces.push(learn_a_piece(tab, edit dice, home, steps)) }

  expect tab.texts(css("#plan kbd")).map(key_called) == pieces.flat_map(piece => piece.keys)
  expect tab.texts(css(".fingering b"))
    == pieces.flat_map(piece => write_out(piece.pitches).map(note => note.short))

  var retuned = Map<Int, Int>(), played = 0
  misses = worst_misses(tab)
  for setup in 1..=tab.count(css("#plan .setup")) {
    lines = lines_of(tab, setup)
    last = number(lines[0].cut_last(' ').1 else panic("that's no heading"))
    pressed = Set.of(pieces[played..last].flat_map(piece => piece.keys)).keys().sorted()
    told = follow_a_setup(lines[1..], pressed, edit retuned)

    // A key that's left over from an earlier setup can't surprise someone who doesn't play it.
    in_use = Map.of(pressed.filter(key => retuned.has(key)), key => (key, retuned[key]))
    expect told == surprises_met(in_use, pressed)

    for at in played..last {
      sounds = pieces[at].keys.map(key => retuned.get(key) else key)
      worst = List.filled_by(8, degree => (sounds[degree] - pieces[at].pitches[degree]).abs()).max()
      expect worst == misses[at] and misses[at] <= tolerance
      expect listen_to(tab, "Play piece {at + 1}") == tune.map(degree => sounds[degree])
    }

    played = last
  }

  expect played == 5
  follow_the_ending(around_setups(tab).last() else panic("there are setups"), edit retuned)
  expect retuned.is_empty()
}
