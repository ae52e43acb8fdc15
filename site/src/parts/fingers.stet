// What the fingers on a touch screen are doing, anywhere on the page. This listens to touch events,
// since the browser sends no more pointer events once it has begun to scroll or zoom.
import browser

// How many pixels further a finger has to go along one axis than along the other, to choose it.
// Without a lead, a finger that goes diagonally would both slide and scroll.
const lead = 4.0

pub type Axis = level | upright
type Landing { x: F64, y: F64, has_stopped_a_scroll: Bool }

// One finger lands, and may go on to slide or to scroll. Once a second has landed, the gesture is
// the browser's until all have lifted.
type Gesture = none_yet | landed(Landing) | sliding(Axis) | scrolling | several_fingers

// This is the latest one, even after its fingers have lifted.
var gesture = Gesture.none_yet

// The elements that have a finger on them now.
var touched = List<Element>()
var has_been_touched = false
var is_page_moving = false

// Whether the slider with this id may move now, be it by a finger, a mouse or a key.
pub fn may_slide(id: Str, axis: Axis) -> Bool {
  match @gesture {
    // The window never hears a finger lift from an element that has left the page.
    :several_fingers => not @touched.any(element => element.is_connected)
    :sliding(along) if along == axis => true
    else => not @touched.any(element => element.id == id)
  }
}

pub fn are_tapping() -> Bool {
  @gesture is :landed(landing) and not landing.has_stopped_a_scroll
}

task listen {
  window.on_touchstart(event => land(event), capture: true)
  window.on_touchmove(event => move(event), capture: true)
  window.on_touchend(event => update_touched(event), capture: true)
  window.on_touchcancel(event => update_touched(event), capture: true)
  window.on_pointercancel(_ => give_way(), capture: true)
}

// This waits for a first touch, since listening for scrolls would move every page test to Chromium.
task watch_scrolling {
  run while @has_been_touched

  if window.supports("onscrollend") {
    window.on_scroll(_ => @is_page_moving = true)
    window.on_scrollend(_ => @is_page_moving = false)
  }
}

fn update_touched(event: TouchEvent) {
  @touched = event.touches.filter_map(finger => finger.target.as<Element>())
}

fn land(event: TouchEvent) {
  update_touched(event)
  @has_been_touched = true
  @gesture = if event.touches is [finger] {
    :landed(Landing {
      x: finger.client_x,
      y: finger.client_y,
      has_stopped_a_scroll: @is_page_moving,
    })
  } else {
    :several_fingers
  }
}

fn move(event: TouchEvent) {
  :landed(landing) = @gesture else return
  [finger] = event.touches else return
  across = (finger.client_x - landing.x).abs()
  down = (finger.client_y - landing.y).abs()
  if across > down + lead { @gesture = :sliding(:level) }
  if down > across + lead { @gesture = :sliding(:upright) }
}

fn give_way() {
  if @gesture is not :several_fingers { @gesture = :scrolling }
}
