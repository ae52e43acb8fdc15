// What the fingers on a touch screen are doing, anywhere on the page. This listens to touch events,
// since the browser sends no more pointer events once it has begun to scroll or zoom.
import browser

var touched = List<Element>()
var has_second_landed = false

// Once a second finger has landed, the gesture is the browser's until all have lifted.
pub fn are_several() -> Bool {
  // The window never hears a finger lift from an element that has left the page.
  @has_second_landed and @touched.any(element => element.is_connected)
}

task listen {
  window.on_touchstart(event => land(event), capture: true)
  window.on_touchend(event => count(event), capture: true)
  window.on_touchcancel(event => count(event), capture: true)
}

fn count(event: TouchEvent) {
  @touched = event.touches.filter_map(finger => finger.target.as<Element>())
}

fn land(event: TouchEvent) {
  count(event)
  @has_second_landed = event.touches.size > 1
}
