// What an earlier version of the page saved. It's written out by hand, so that it stays as it was
// whatever becomes of the page's types.
import test_tabs { BrowserTab, open_blank_tab }

const tunings =
  `{"tunings":[[{"maqam":MAQAM,"number":1},{"home":HOME,"scale":{"offsets":[CENTS]}}]]}`

const place = `{"maqam":MAQAM,"last_example":"oud","last_own":[[MAQAM,1]],"prefers_own":true,REST}`

// Opens the page on one saved tuning. `rest` has the reader's other choices.
pub fn open_saved(
  lower: Str,
  upper: Str,
  home: Int,
  offsets: Str,
  rest: Str = `"tolerance":10,"keyboard":"twelve"`,
) -> BrowserTab {
  pairing = `{"lower":"LOWER","upper":"UPPER"}`.replace("LOWER", lower).replace("UPPER", upper)
  tab = open_blank_tab()
  tab.store(
    :local,
    "tunings",
    tunings.replace("MAQAM", pairing).replace("HOME", "{home}").replace("CENTS", offsets),
  )
  tab.store(:local, "latest-place", place.replace("MAQAM", pairing).replace("REST", rest))
  tab.visit("/")
  tab
}
