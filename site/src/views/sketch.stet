// Covers the map while a tool is in hand. It takes the presses, and shows what they would make.
import icons { Icon }
import ../rules/equipment { Id }
import ../rules/geometry { Point }
import ../rules/ground { Canopy }
import ../rules/plan { Placeable }
import ../rules/voltage
import ../state/editor
import ../state/tools
import ./scenery { Tent, points }
import ./symbols

pub view Sketch(scale: F64) {
  field = editor.current.ground
  ahead = tools.aim.map(aim => [aim.at].list()) else []

  <g class="preview">
    match tools.tool {
      :placing(thing) => if tools.aim is some(aim) {
        <Ghost thing={thing} at={aim.at} scale={scale}/>
      }
      :cable(start, bends) => <LooseCable start={start} rest={bends + ahead} scale={scale}/>
      :path(corners) => {
        <polyline class="path" points={points(corners + ahead)} stroke-width={ground.path_width}/>
        for i, corner in corners key i {
          <circle class="corner" cx={corner.x} cy={corner.y} r="4"/>
        }
      }
      :hand => {}
    }
  </g>
  <rect
    class="cover"
    width={field.bounds().right}
    height={field.bounds().bottom}
    on.pointerdown={
      event.stop_propagation()
      tools.press(event, scale)
    }
    on.pointermove={tools.hover(event, scale)}
    on.pointerup={tools.release(event, scale)}
    on.pointercancel={tools.forget_pointer()}
    on.pointerleave={tools.forget_pointer()}
  />
}

view Ghost(thing: Placeable, at: Point, scale: F64) {
  match thing {
    :generator => <GhostMarker icon={icons.zap} at={at} scale={scale}/>
    :board => <GhostMarker icon={icons.split} at={at} scale={scale}/>
    :appliance(model) => <GhostMarker icon={symbols.model_icon(model)} at={at} scale={scale}/>
    :canopy(purpose) => <g opacity="0.7"><Tent canopy={Canopy.of(purpose, at)} scale={scale}/></g>
  }
}

view GhostMarker(icon: icons.Drawing, at: Point, scale: F64) {
  <g class="ghost-marker" transform="translate({at.x} {at.y}) scale({scale})">
    <circle r="14"/>
    <Icon name={icon} x="-8" y="-8" width="16" height="16"/>
  </g>
}

view LooseCable(start: Id?, rest: [Point], scale: F64) {
  for station in editor.survey.stations {
    at = station.equipment.at
    is_picked = station.id == start or station.id == tools.aim?.equipment
    <circle class="socket" class.picked={is_picked} cx={at.x} cy={at.y} r={19.0 * scale}/>
  }
  if start is some(id) and editor.survey.station(id) is some(first) and rest.last() is some(end) {
    line = [first.equipment.at] + rest
    <polyline class="loose" points={points(line)}/>
    <text
      id="loose-length"
      transform="translate({end.x} {F64(end.y) - 24.0 * scale}) scale({scale})"
    >
      "{voltage.metres_to_reach(geometry.length_of(line))} m"
    </text>
  }
}
