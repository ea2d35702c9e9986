// A frame to pan and zoom, where two fingers always zoom. Zoomable can't do that by itself, since
// it never hears of a finger that lands on something that takes the press.
import browser
import extra/gestures
import extra/zoomable { Zoom, Zoomable }
import extra/zoomable/zoom as zooming { Extent }

const most_zoom = 5.0

// `on.pinch` is called as a second finger lands. From then until they have all lifted, the children
// hear no press and no move.
pub view Pinchable(label: Str, edit zoom: Zoom, children: view(), on.pinch) {
  var fingers = gestures.Pointers.new()

  // The zoom that a pinch has reached, while there is one.
  var pinched: Zoom? = none

  fn land(event: browser.PointerEvent, frame: DOMRect) {
    if event.pointer_type == "touch" {
      // No other finger is down, so one whose lifting was never heard of can't hold up this one.
      if event.is_primary { (@fingers, @pinched) = (gestures.Pointers.new(), none) }
      @fingers.press(within(frame, event))
    }

    if @fingers.count() > 1 and @pinched is none {
      @pinched = @zoom
      on.pinch()
    }

    if @pinched is not none { event.stop_propagation() }
  }

  fn slide(event: browser.PointerEvent, frame: DOMRect) {
    motion = @fingers.move(within(frame, event))
    var next = @pinched else return
    event.stop_propagation()
    (across, down) = (Extent(frame.width, frame.width), Extent(frame.height, frame.height))
    next.follow(motion else return, across, down, most_zoom)
    (@zoom, @pinched) = (next, next)
  }

  fn lift(event: PointerEvent) {
    @fingers.cancel(event)

    // Zoomable heard of one finger at most, and may have taken that for half of a double tap.
    @zoom = @pinched else return
    if @fingers.count() == 0 { @pinched = none }
  }

  // These listeners capture, so they hear each event before anything inside does.
  fn listen(frame: HTMLElement) {
    frame.on_pointerdown(it => land(it, frame.get_bounding_client_rect()), capture: true)
    frame.on_pointermove(it => slide(it, frame.get_bounding_client_rect()), capture: true)
  }

  <div on.mount={listen(element)} on.pointerup={lift(event)} on.pointercancel={lift(event)}>
    <Zoomable label={label} zoom={edit @zoom} most={most_zoom}>children()</Zoomable>
  </div>
}

fn within(frame: DOMRect, event: browser.PointerEvent) -> PointerEvent {
  (client_x, client_y) = (event.client_x, event.client_y)
  (x, y) = (client_x - frame.x, client_y - frame.y)
  PointerEvent { id: event.pointer_id, touch: true, x, y, client_x, client_y }
}
