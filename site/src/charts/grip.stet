// Something on a chart that can be dragged, or moved with the arrow keys.
import ../state
import ./plot { Point }

// `at` is in the chart's pixels, and so are `key_step` and the point that `on.move` sends.
pub view Grip(at: Point, key_step: F64 = 6.0, on.move: Point, children: view(), ...button) {
  // While a pointer holds the grip, this leads from the window's pixels to the chart's.
  var offset: Point? = none

  fn grab(event: PointerEvent) {
    if event.button != 0 { return }
    @offset = Point { x: at.x - event.client_x, y: at.y - event.client_y }
    state.begin_gesture()
  }

  fn follow(event: PointerEvent) {
    by = @offset else return
    on.move(Point { x: event.client_x + by.x, y: event.client_y + by.y })
  }

  fn let_go(keeps_change: Bool) {
    if @offset.take() is none { return }
    if keeps_change { state.finish_gesture() } else { state.cancel_gesture() }
  }

  fn nudge(right: F64, down: F64) {
    if @offset is not none { return }
    state.begin_gesture()
    on.move(Point { x: at.x + right * key_step, y: at.y + down * key_step })
    state.finish_gesture()
  }

  <button
    type="button"
    class="plain grip"
    class.is-held={@offset is not none}
    style.left="{at.x}px"
    style.top="{at.y}px"
    on.pointerdown={grab(event)}
    on.pointermove={follow(event)}
    on.pointerup={let_go(true)}
    on.pointercancel={let_go(false)}
    on.keydown.left.prevent={nudge(-1.0, 0.0)}
    on.keydown.right.prevent={nudge(1.0, 0.0)}
    on.keydown.up.prevent={nudge(0.0, -1.0)}
    on.keydown.down.prevent={nudge(0.0, 1.0)}
    ...
  >
    children()
  </button>
}
