// The grips that reshape the selected cable or path. A hollow one, halfway along a leg, adds a
// bend.
import ../rules/geometry { Point, Spot }
import ../rules/plan { Handle }
import ../state/dragging
import ../state/editor

pub view Grips(scale: F64) {
  if editor.selected is some(:cable(to)) {
    line = editor.current.network.line_to(to)
    for i in 1..line.size {
      <LegGrip line={line} scale={scale} index={i} handle={:bend(to, i - 1)}/>
    }
    for i in 1..line.size - 1 {
      <PointGrip line={line} scale={scale} index={i} handle={:bend(to, i - 1)} label="Bend {i}"/>
    }
  }
  if editor.selected is some(:path(index))
      and editor.current.ground.paths.get(index) is some(path) {
    line = path.corners
    for i in 1..line.size {
      <LegGrip line={line} scale={scale} index={i} handle={:corner(index, i)}/>
    }
    for i in 0..line.size {
      <PointGrip
        line={line}
        scale={scale}
        index={i}
        handle={:corner(index, i)}
        label="Corner {i + 1}"
      />
    }
  }
}

// Tab selects each thing that it passes on the map, so this goes straight to the grips.
pub view ReshapeButton() {
  <button on.click={Window.focus("leg-1")}>"Reshape by keys"</button>
  <small class="muted">
    "Tab goes from grip to grip. Enter adds or takes out a point, and the arrows move one."
  </small>
}

// It's on the leg that ends at `line[index]`.
view LegGrip(line: [Point], scale: F64, index: Int, handle: Handle) {
  halfway = line[index - 1].spot().toward(line[index].spot(), 0.5)

  <Grip
    id="leg-{index}"
    aria-label="Add a point to leg {index}"
    at={halfway}
    scale={scale}
    handle={handle}
    is_new={true}
    on.keydown.enter={
      editor.change(it => it.insert(handle, it.ground.snap(halfway)))
      Window.focus("point-{index}")
    }
  />
}

view PointGrip(line: [Point], scale: F64, index: Int, handle: Handle, label: Str) {
  fn take_out() { editor.change(it => it.take_out(handle)) }

  <Grip
    id="point-{index}"
    aria-label={label}
    at={line[index].spot()}
    scale={scale}
    handle={handle}
    on.dblclick={take_out()}
    on.keydown={dragging.nudge(handle, event)}
    on.keydown.enter={
      take_out()
      Window.focus("leg-{max(1, index - 1)}")
    }
  />
}

// As with a Target in field.stet, the empty `on.pointermove` makes it keep the pointer until it's
// let go. The field hears the moves.
view Grip(at: Spot, scale: F64, handle: Handle, is_new: Bool = false, ...circle) {
  fn press(event: PointerEvent) {
    if event.button != 0 { return }
    event.stop_propagation()
    dragging.grab(handle, event, is_new: is_new)
  }

  <circle
    class="grip"
    class.hollow={is_new}
    role="button"
    tabindex="0"
    cx={at.x}
    cy={at.y}
    r={6.5 * scale}
    on.pointerdown={press(event)}
    on.pointermove={}
    ...
  />
}
