import page
import ./fingers

// The browser moves a slider as soon as a finger lands on it, even if that finger goes on to scroll
// the page. So this one holds that first move back, until the finger has slid along it or lifted.
// It doesn't follow two fingers at all.
pub view Slider(at: Int, on.slide: Int, ...input) {
  var id = page.uuid()
  var is_held = false
  var has_just_landed = false
  var held_back: Int? = none
  live position = @held_back else at

  fn move(to: Int) {
    if fingers.are_several() { return }
    @held_back = if @has_just_landed { to } else { none }
    @has_just_landed = false
    if @held_back is none { slide(to) }
  }

  fn slide(to: Int) {
    if @is_held { stay_in_place() }
    on.slide(to)
  }

  // A slide can change how tall the things above are, as when a new tuning wraps its row. This
  // scrolls the page by as much, before it's shown, so that the slider stays under the pointer.
  action stay_in_place() {
    skip if running

    before = page.rect("#slider-{@id}") else return
    await next_draw()
    after = page.rect("#slider-{@id}") else return
    whole = page.rect("html") else return
    drop = pixels(after.y - before.y)
    if drop != 0 {
      Window.scroll("html", pixels(-whole.x), pixels(-whole.y) + drop)
    }
  }

  fn press(is_touch: Bool) {
    @is_held = true
    @has_just_landed = is_touch
  }

  fn let_go(is_tap: Bool) {
    if is_tap and not fingers.are_several() and @held_back is some(tapped) { slide(tapped) }
    @is_held = false
    @held_back = none
    @has_just_landed = false
  }

  <input
    type="range"
    id="slider-{@id}"
    value={@position}
    on.pointerdown={press(is_touch: event.touch)}
    on.input={move(value)}
    on.pointerup={let_go(is_tap: true)}
    on.pointercancel={let_go(is_tap: false)}
    ...
  />
}

fn pixels(length: F64) -> Int { length.round().to_int() else panic("a length is finite") }
