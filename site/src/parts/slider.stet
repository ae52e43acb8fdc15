import page
import ./fingers { Axis }

// The browser moves a slider under any finger that lands on it, even one that's scrolling or
// zooming the page. So this one follows only a lone finger that slides along it, or taps it.
pub view Slider(at: Int, on.slide: Int, axis: Axis = :level, ...input) {
  var id: HtmlName = "slider-{page.uuid()}"
  var is_pressed = false

  // Where a finger would have moved it. That counts only if the touch turns out to be a tap.
  var pending_tap: Int? = none

  fn move(to: Int) {
    if fingers.may_slide(@id, axis) { slide(to) } else { @pending_tap = to }
  }

  fn slide(to: Int) {
    if @is_pressed { stay_in_place() }
    on.slide(to)
  }

  // A slide can change how tall the things above are, as when a new tuning wraps its row. This
  // scrolls the page by as much, before it's shown, so that the slider stays under the pointer.
  action stay_in_place() {
    skip if running

    before = page.rect("#{@id}") else return
    await next_draw()
    after = page.rect("#{@id}") else return
    whole = page.rect("html") else return
    drop = pixels(after.y - before.y)
    if drop != 0 {
      Window.scroll("html", pixels(-whole.x), pixels(-whole.y) + drop)
    }
  }

  fn press() {
    @is_pressed = true
    @pending_tap = none
  }

  fn let_go() {
    if fingers.are_tapping() and @pending_tap is some(tapped) { slide(tapped) }
    @is_pressed = false
  }

  <input
    type="range"
    id={@id}
    aria-orientation={if axis is :upright { "vertical" } else { none }}
    value={at}
    on.pointerdown={press()}
    on.input={move(value)}
    on.pointerup={let_go()}
    on.pointercancel={@is_pressed = false}
    ...
  />
}

fn pixels(length: F64) -> Int { length.round().to_int() else panic("a length is finite") }
