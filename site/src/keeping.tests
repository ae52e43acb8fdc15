// Nothing that the reader makes is lost.
import test_tabs { BrowserTab, open_tab }
import ./chapters/reading { note_slider, press, shown }
import ./sound/listening { FakeSpeaker }
import ./sound/speaker { Speaker }

with test_tabs, Speaker = FakeSpeaker {}

fn cents(tab: BrowserTab) -> Text { shown(tab, "#build .bead small") }

test "nudging an example doesn't replace the tuning that the reader made" {
  tab = open_tab("/")
  tab.type(note_slider("#build", 3), "333")
  tab.type(note_slider("#build", 7), "1033")
  press(tab, "#build", "Our singer")
  tab.type(note_slider("#build", 2), "205")
  expect cents(tab) == "0 | 205 | 362 | 498 | 702 | 906 | 1064 | 1200"
  press(tab, "#build", "Yours")
  expect cents(tab) == "0 | 204 | 333 | 498 | 702 | 906 | 1033 | 1200"
}
