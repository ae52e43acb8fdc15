// No tuning is marked as the correct one, whatever the reader has chosen.
import test_tabs { BrowserTab, css, open_tab }
import ./rules/jins { Example }
import ./rules/maqam
import ./sound/speaker { Speaker }
import ./test_helpers/figures { build_scale, note_slider, press, shown }
import ./test_helpers/listening { FakeSpeaker }

with test_tabs, Speaker = FakeSpeaker {}

// The words that would set one tuning above the rest, one on each line.
const verdicts: Str = embed "verdicts.txt"

fn verdicts_in(text: Str) -> List<Str> {
  words = text.lower_ascii()
  verdicts.lines().filter(verdict => words.contains(verdict))
}

fn expect_only_examples(tab: BrowserTab, title: Str, chosen: Str) {
  expect tab.texts(css(".choices", showing: "Our singer"))
    == List.filled(6, "{title}: example tunings Our oud player Our singer On paper Yours")

  // The only one that's marked is the one that the reader chose.
  expect tab.texts(css("[aria-label='{title}: example tunings'] [aria-pressed=true]"))
    == List.filled(6, "{chosen}")

  screen = tab.screen()
  expect screen.contains("Each tuning here is only an example")
  expect verdicts_in("{screen} {shown(tab, "body")}") == []
}

test "a first visit is shown without a verdict" {
  expect_only_examples(open_tab("/"), "Maqam Rast", "Our oud player")
}

test "every scale, in every example and in the reader's own tuning, is shown without a verdict" {
  set_time_limit(120s)
  pairing = each(maqam.pairings)
  title = if pairing.name() is some(name) { "Maqam {name}" } else { "Your pairing" }
  tab = open_tab("/")
  build_scale(tab, pairing.lower.label, pairing.upper.label)
  for example in Example.all {
    press(tab, "#build", example.label)
    expect_only_examples(tab, title, example.label)
  }

  tab.type(note_slider("#build", 2), "50")
  tab.click("Add to the set")
  tab.type("Starting pitch", "-120")
  tab.click("Add to the set")
  expect tab.count(css(".crowded")) > 0
  expect_only_examples(tab, title, "Yours")
}
