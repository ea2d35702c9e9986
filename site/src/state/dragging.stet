// Dragging something across the field. The saved plan changes only when it's let go.
import page
import ../rules/geometry { Spot }
import ../rules/plan { Handle, Plan }
import ./editor

// A press that moves by less than this many pixels is only a click.
const slack_pixels = 4.0

// `saved` is the plan as it was at the press, and `plan` is what the offset is applied to.
data Drag {
  handle: Handle,
  pointer: Int,
  from: Spot,
  saved: Plan,
  plan: Plan,
  has_moved: Bool = false,
}

var drag: Drag? = none

// Where on the field the pointer is, and how much of the field a pixel is.
pub fn locate(event: PointerEvent) -> (Spot, F64) {
  frame = page.rect("#field") else panic("the field isn't drawn")
  pixel = editor.current.ground.bounds().right / max(frame.width, 1.0)
  (Spot { x: (event.client_x - frame.x) * pixel, y: (event.client_y - frame.y) * pixel }, pixel)
}

// With `is_new`, the handle is a bend or a corner that the drag adds. A new press always takes
// over, so a drag whose end was never heard of can't hold up the next.
pub fn grab(handle: Handle, event: PointerEvent, is_new: Bool = false) {
  cancel()
  (from, _) = locate(event)
  var moving = editor.saved
  if is_new { moving.insert(handle, moving.ground.snap(from)) }
  @drag = Drag { handle, pointer: event.id, from, saved: editor.saved, plan: moving }
}

pub fn follow(event: PointerEvent) {
  held = @drag else return
  if held.pointer != event.id { return }

  // A key or another tab may have changed the plan, and the drag mustn't undo that.
  if held.saved != editor.saved { return cancel() }

  (to, pixel) = locate(event)
  if not held.has_moved and to.distance_to(held.from) < slack_pixels * pixel { return }
  var moved = held.plan
  moved.shift(held.handle, Spot { x: to.x - held.from.x, y: to.y - held.from.y })
  @drag = Drag { ..held, has_moved: true }
  editor.preview(moved)
}

pub fn release(event: PointerEvent) {
  if @drag?.pointer != event.id { return }
  @drag = none
  editor.commit(editor.current)
}

pub fn cancel() {
  @drag = none
  editor.preview(none)
}

// An arrow key moves something by a metre, or by five with Shift. It's false for any other key.
pub fn nudge(handle: Handle, event: KeyEvent) -> ignorable Bool {
  step = if event.shift { 50.0 } else { 10.0 }
  by = match event.key {
    "ArrowLeft" => Spot { x: -step, y: 0.0 }
    "ArrowRight" => Spot { x: step, y: 0.0 }
    "ArrowUp" => Spot { x: 0.0, y: -step }
    "ArrowDown" => Spot { x: 0.0, y: step }
    else => return false
  }

  event.prevent_default()
  editor.nudge(handle, by)
  true
}
