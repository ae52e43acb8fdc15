// The sound switch. Every tone goes through this file, and no figure waits for one or reads it.
import ../rules/pitch { hertz }
import ./speaker { Speaker }

pub var is_available = Speaker.is_available()
var is_wanted = true
pub live is_on = @is_available and @is_wanted

pub fn switch(is_checked: Bool) {
  if @is_on and not is_checked { Speaker.silence() }
  @is_wanted = is_checked
}

pub fn pluck(pitch: Int, length: Duration = 500ms) {
  if @is_on { Speaker.pluck(hertz(pitch), length) }
}

pub fn hold(one: Int, other: Int, length: Duration) {
  if @is_on { Speaker.hold(hertz(one), hertz(other), length) }
}
