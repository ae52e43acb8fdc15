// The browser moves a slider as soon as a finger lands on it, even if that finger goes on to scroll
// the page. So this one holds that first move back, until the finger has slid along it or lifted.
pub view Slider(at: Int, on.slide: Int, ...input) {
  var has_just_landed = false
  var held_back: Int? = none
  live position = @held_back else at

  fn move(to: Int) {
    @held_back = if @has_just_landed { to } else { none }
    @has_just_landed = false
    if @held_back is none { on.slide(to) }
  }

  fn let_go(is_tap: Bool) {
    if is_tap and @held_back is some(tapped) { on.slide(tapped) }
    @held_back = none
    @has_just_landed = false
  }

  <input
    type="range"
    value={@position}
    on.pointerdown={@has_just_landed = event.touch}
    on.input={move(value)}
    on.pointerup={let_go(is_tap: true)}
    on.pointercancel={let_go(is_tap: false)}
    ...
  />
}
