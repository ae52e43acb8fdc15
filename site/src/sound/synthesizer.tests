import test_tabs { css, open_tab, wait }

// No test can hear, so this only shows that Chromium accepts each call that the synthesizer makes.
test "the real synthesizer plucks, holds, falls silent and starts again" with test_tabs {
  tab = open_tab("/")
  for cents in ["360", "370"] {
    tab.type("The note between E♭ and E", cents)
    tab.press_in("The note between E♭ and E", "right")
    tab.click("Play the four notes")
    wait(600ms)
    tab.click("Sound")
    tab.click("Sound")
    expect tab.texts(css(".bead.lit")) == ["D 200"]
    wait(2s)
  }
}
