// The sound switch. Every tone goes through this file, and no figure waits for one.
import ../rules/pitch { hertz }
import ./speaker { Speaker }

pub var is_available = Speaker.is_available()
var is_wanted = true
pub live is_on = @is_available and @is_wanted

pub fn switch(is_checked: Bool) {
  claim @is_wanted == is_checked

  // Turning the sound off also stops the tones that have already begun.
  claim (Speaker.silence called) == (old @is_available and old @is_wanted and not is_checked)

  if @is_on and not is_checked { Speaker.silence() }
  @is_wanted = is_checked
}

// It's a function so that a claim can require it before each tone.
fn is_allowed() -> Bool {
  claim result == (@is_available and @is_wanted)

  @is_on
}

pub fn pluck(pitch: Int, length: Duration = 500ms) {
  claim before Speaker.pluck(_, _) { last is_allowed() returned true }
  claim before Speaker.pluck(_, _) { @is_wanted }
  claim Speaker.pluck.calls.size == if old @is_available and old @is_wanted { 1 } else { 0 }

  if is_allowed() { Speaker.pluck(hertz(pitch), length) }
}

pub fn hold(one: Int, other: Int, length: Duration) {
  claim before Speaker.hold(_, _, _) { last is_allowed() returned true }
  claim before Speaker.hold(_, _, _) { @is_wanted }
  claim Speaker.hold.calls.size == if old @is_available and old @is_wanted { 1 } else { 0 }

  if is_allowed() { Speaker.hold(hertz(one), hertz(other), length) }
}
