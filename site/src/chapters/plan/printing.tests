// The sheet that Figure 7 prints. site/test/sheet.mjs checks its colors.
import test_tabs { BrowserTab, css, open_blank_tab, open_tab }
import ../../sound/speaker { Speaker }
import ../../test_helpers/figures { shown }
import ../../test_helpers/lining_up { add, add_rast_and_hijaz_on_paper, rast }
import ../../test_helpers/listening { FakeSpeaker }

with test_tabs, Speaker = FakeSpeaker {}

test "the sheet has the keyboard, the tolerance, the pieces and the setups, and no more" {
  tab = open_tab("/")
  expect tab.is_disabled("Print the set")

  // A browser that can't save has a notice showing, which isn't for the sheet either.
  tab.set_storage_full(each(false, true))
  add_rast_and_hijaz_on_paper(tab)
  on_screen = tab.screen()
  tab.click("Print the set")
  expect tab.screen() == on_screen

  tab.set_printing(true)
  expect shown(tab, "body")
    == [
      "Keyboard: 12 steps. Tolerance: 10 cents. The pieces",
      "1. Rast + Rast (Maqam Rast) on C4, Our oud player",
      "C C4 0¢ D D4 +4¢ E½♭ E♭4 0¢ F F4 −2¢ G G4 +2¢ A A4 +6¢ B½♭ B♭4 0¢ C C5 0¢",
      "Worst miss in setup 1: 6 cents",
      "2. Hijaz + Nahawand (Maqam Hijaz) on D4, On paper",
      "D D4 0¢ E♭ E♭4 0¢ F♯ F♯4 0¢ G G4 0¢ A A4 0¢ B♭ B♭4 0¢ C C5 0¢ D D5 0¢",
      "Worst miss in setup 2: 0 cents The setups",
      "Begin with an untouched keyboard.",
      "Setup 1, for piece 1 Key From untouched Sounds at",
      "E♭4 up 42 cents 318.8 Hz B♭4 up 44 cents 478.2 Hz",
      "Setup 2, for piece 2 E♭4 would have to cover 42 cents. B♭4 would have to cover 44 cents.",
      "Put back E♭4 and B♭4. This setup plays only untouched keys.",
      "After the last piece, the keyboard is untouched.",
    ].join(" ")

  expect not tab.is_visible(css("button, input, select, svg"))
}

// The title of what the browser's own Print would give.
fn printed_title(tab: BrowserTab) -> Text {
  tab.set_printing(true)
  title = tab.texts(css("h1, h2"))[0]
  tab.set_printing(false)
  title
}

test "the browser's own Print gives the essay, before the sheet and after it" {
  tab = open_tab("/")
  add(tab, [rast])
  for _ in 0..2 {
    expect printed_title(tab) == "Between the Piano Keys"
    tab.click("Print the set")
    expect printed_title(tab) == "The pieces"
  }
}

test "on a phone, the sheet stays until the page is touched again" {
  tab = open_blank_tab()
  tab.add_touch_screen()
  tab.visit("/")
  add(tab, [rast])
  tab.tap("Print the set")
  for _ in 0..2 { expect printed_title(tab) == "The pieces" }
  tab.tap(css("#plan h2"))
  expect printed_title(tab) == "Between the Piano Keys"
}
