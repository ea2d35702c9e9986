// The map that's edited. Invisible targets lie over the drawing, to be pressed and dragged.
import browser
import extra/zoomable
import ../rules/marks { Shape }
import ../rules/plan { Handle, Part }
import ../state/dragging
import ../state/editor
import ../state/tools
import ./drawing { Drawing }
import ./grips { Grips }
import ./pinch { Pinchable }
import ./scenery { points }
import ./sketch { Sketch }
import ./trade { Zone }

var frame: HTMLElement? = none

pub view Field() {
  var zoom = zoomable.Zoom.new()

  // Marks shrink as the map grows, so they keep their size on the screen.
  live scale = editor.current.ground.marker_scale() / @zoom.scale

  bounds = editor.current.ground.bounds()

  <div
    id="map"
    class="frame"
    class.zoomed-in={@zoom.scale >= 1.8}
    tabindex="-1"
    style.--shape={bounds.right / bounds.bottom}
    on.mount={@frame = element}
  >
    <Pinchable label="The wedding ground" zoom={edit @zoom} on.pinch={tools.undo_press()}>
      <svg
        id="field"
        viewBox="0 0 {bounds.right} {bounds.bottom}"
        style.--scale={@scale}
        style.--zoom={@zoom.scale}
        on.pointerdown={select_by_press(none, event.touch or event.pen)}
        on.pointermove={dragging.follow(event)}
        on.pointerup={dragging.release(event)}
        on.pointercancel={dragging.cancel()}
      >
        <Drawing plan={editor.current} survey={editor.survey} scale={@scale}>
          <Zone scale={@scale}/>
        </Drawing>
        if tools.tool is :hand { <Targets scale={@scale}/> } else { <Sketch scale={@scale}/> }
      </svg>
    </Pinchable>
  </div>
}

// A finger doesn't take the focus as it lands, and a new selection replaces the panel's fields. So
// the focus is moved first, which saves whatever was being typed. Window.focus would also scroll
// the map, from under the finger.
action select_by_press(part: Part?, is_touch: Bool) {
  restart if running

  if is_touch and @frame is some(map) {
    map.focus(prevent_scroll: true)
    await next_draw()
  }

  editor.select(part)
}

view Targets(scale: F64) {
  field = editor.current.ground

  for i, path in field.paths key i {
    <Target part={:path(i)} handle={:path(i)} label="Guest path {i + 1}">
      <polyline class="wide" points={points(path.corners)}/>
    </Target>
  }
  for i, canopy in field.canopies key i {
    bounds = canopy.bounds()
    <Target part={:canopy(i)} handle={:canopy(i)} label={canopy.name}>
      <rect
        x={bounds.left - 4.0}
        y={bounds.top - 4.0}
        width={bounds.right - bounds.left + 8.0}
        height={bounds.bottom - bounds.top + 8.0}
        rx="5"
      />
    </Target>
  }
  for run in editor.survey.runs {
    <Target part={:cable(run.to)} label="Cable {run.tag}">
      <polyline points={points(run.line)}/>
    </Target>
  }
  for station in editor.survey.stations {
    it = station.equipment
    <Target part={:equipment(station.id)} handle={:equipment(station.id)} label={it.name}>
      <g transform="translate({it.at.x} {it.at.y}) scale({scale})">
        <circle class="ring reach" r="22"/>
        if it.is_generator() {
          ring = Shape { width: marks.generator.width + 8.0, height: marks.generator.height + 6.0 }
          <rect
            class="ring"
            x={ring.left()}
            y={ring.top()}
            width={ring.width}
            height={ring.height}
            rx="9"
          />
        } else {
          <circle class="ring" r={marks.appliance.width / 2.0 + 3.0}/>
        }
      </g>
    </Target>
  }
  <Grips scale={scale}/>
}

// Having an `on.pointermove`, even an empty one, makes it keep the pointer once it's pressed. So a
// drag goes on beyond the map's edge, and its moves and its end still bubble up to the field.
view Target(part: Part, handle: Handle? = none, label: Str, children: view()) {
  fn press(event: PointerEvent) {
    if event.button != 0 { return }

    // The frame would take the press as the start of a pan.
    event.stop_propagation()
    select_by_press(part, event.touch or event.pen)
    if handle is some(held) { dragging.grab(held, event) }
  }

  fn nudge(event: KeyEvent) {
    if handle is some(held) and dragging.nudge(held, event) { editor.select(part) }
  }

  <g
    class="target"
    class.movable={handle is not none}
    role="button"
    tabindex="0"
    aria-label={label}
    aria-pressed={editor.selected == part}
    on.pointerdown={press(event)}
    on.pointermove={}
    on.keydown={nudge(event)}
    on.keydown.enter={
      editor.select(part)
      Window.focus("panel")
    }
    on.focus={editor.select(part)}
  >
    children()
  </g>
}
