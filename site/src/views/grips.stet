// The grips that reshape the selected cable or path. A hollow one, halfway along a leg, adds a
// bend.
import ../rules/geometry { Point, Spot }
import ../rules/plan { Handle }
import ../state/dragging
import ../state/editor

pub view Grips() {
  if editor.selected is some(:cable(to)) {
    line = editor.current.network.line_to(to)
    for i in 1..line.size {
      <Grip at={halfway(line, i)} handle={:bend(to, i - 1)} is_new={true}/>
    }
    for i in 1..line.size - 1 { <Grip at={line[i].spot()} handle={:bend(to, i - 1)}/> }
  }
  if editor.selected is some(:path(index))
      and editor.current.ground.paths.get(index) is some(path) {
    line = path.corners
    for i in 1..line.size {
      <Grip at={halfway(line, i)} handle={:corner(index, i)} is_new={true}/>
    }
    for i in 0..line.size { <Grip at={line[i].spot()} handle={:corner(index, i)}/> }
  }
}

fn halfway(line: [Point], leg: Int) -> Spot { line[leg - 1].spot().toward(line[leg].spot(), 0.5) }

view Grip(at: Spot, handle: Handle, is_new: Bool = false) {
  fn press(event: PointerEvent) {
    if event.button != 0 { return }
    event.stop_propagation()
    dragging.grab(handle, event, is_new: is_new)
  }

  <circle
    class="grip"
    class.hollow={is_new}
    cx={at.x}
    cy={at.y}
    r={6.5 * editor.current.ground.marker_scale()}
    on.pointerdown={press(event)}
    on.pointermove={}
    on.dblclick={if not is_new { editor.change(it => it.take_out(handle)) }}
  />
}
