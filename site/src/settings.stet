// The keyboard and the tolerance that a retuning is worked out for, which Figures 6 and 7 share.
import ./bookmark
import ./rules/keyboard { Keyboard }
import ./rules/retuning { Tolerance }

pub live keyboard = bookmark.place.keyboard
pub live tolerance = bookmark.place.tolerance

pub fn choose_keyboard(choice: Keyboard) { bookmark.change(it => it.keyboard = choice) }
pub fn choose_tolerance(cents: Tolerance) { bookmark.change(it => it.tolerance = cents) }
