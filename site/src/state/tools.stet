// The tool that's in hand, and what a press on the field does with it.
import ../rules/equipment { Id }
import ../rules/geometry { Point, Spot }
import ../rules/ground { GuestPath }
import ../rules/plan { Part, Placeable }
import ./cabling
import ./dragging
import ./editor

// A cable has no start until its first end has been picked.
pub type Tool =
  | hand
  | placing(Placeable)
  | cable(start: Id?, bends: List<Point>)
  | path(List<Point>)

// Where the pointer is, and the equipment that it's on.
pub data Aim { at: Point, equipment: Id? }

pub var tool = Tool.hand
pub var aim: Aim? = none

// The pointer that's down on the field, and whether a cable was begun by its press.
data Press { pointer: Int, began_cable: Bool }

var pressed: Press? = none

// Whether a path or a cable has been begun, and isn't yet in the plan.
pub live is_drawing = match @tool {
  :path(corners) => not corners.is_empty()
  :cable(start, _) => start is not none
  :hand | :placing(_) => false
}

// A path that's being drawn is kept as it stands.
pub fn pick(next: Tool) {
  if copy @tool is :path(corners) and corners.size >= 2 {
    editor.change(it => it.ground.paths.push(GuestPath { corners }))
  }

  discard_tool()
  @tool = next
  if next is not :hand { editor.select(none) }
}

// Takes back the latest click of what's being drawn.
pub fn take_back() {
  match copy @tool {
    :path(corners) if not corners.is_empty() => @tool = :path(corners[..corners.size - 1])
    :cable(start, bends) if not bends.is_empty() => @tool = :cable(start, bends[..bends.size - 1])
    :cable(_, _) => @tool = :cable(none, [])
    else => {}
  }
}

// Puts down any tool, and selects something.
pub fn show(part: Part) {
  pick(:hand)
  editor.select(part)
}

// `scale` is how much the markers are enlarged.
fn aim_of(event: PointerEvent, scale: F64) -> Aim {
  (spot, pixel) = dragging.locate(event)
  nearest = editor.survey.stations.min_by(it => gap(it.equipment.at, spot))
  reach = max(20.0 * scale, 16.0 * pixel)
  if nearest is some(station)
      and @tool is :cable(_, _)
      and F64(gap(station.equipment.at, spot)) <= reach {
    return Aim { at: station.equipment.at, equipment: station.id }
  }

  Aim { at: editor.current.ground.snap(spot), equipment: none }
}

fn gap(point: Point, spot: Spot) -> Int { point.spot().distance_to(spot).to_int_clamped() }

pub fn hover(event: PointerEvent, scale: F64) { @aim = aim_of(event, scale) }

// A cable starts at the press, so that it can be dragged out as well as clicked out.
pub fn press(event: PointerEvent, scale: F64) {
  if event.button != 0 or @pressed is not none { return }
  began_cable = @tool is :cable(none, _)
  (@aim, @pressed) = (aim_of(event, scale), Press { pointer: event.id, began_cable })
  if began_cable { @tool = :cable(@aim?.equipment, []) }
}

pub fn release(event: PointerEvent, scale: F64) {
  if @pressed?.pointer != event.id { return }
  @pressed = none
  Aim { at, equipment } = aim_of(event, scale)
  match copy @tool {
    :placing(thing) => place(thing, at)
    :cable(some(start), bends) => match equipment {
      some(end) => if end != start {
        @tool = :cable(none, [])
        cabling.lay(start, end, bends)
      }
      none => if bends.last() != at { @tool = :cable(start, bends + [at]) }
    }
    :path(corners) => if corners.last() == at {
      finish_path()
    } else {
      @tool = :path(corners + [at])
    }
    :hand | :cable(none, _) => {}
  }
}

// The pointer has gone, so its press will have no release. The tool and what it has drawn stay.
pub fn forget_pointer() { (@aim, @pressed) = (none, none) }

// The press turned out to be the start of a pinch, so the drag or the cable that it began is
// dropped. What earlier presses drew stays.
pub fn undo_press() {
  dragging.cancel()
  if @pressed is some(it) and it.began_cable { @tool = :cable(none, []) }
  forget_pointer()
}

// Puts down any tool, and drops all that was being drawn or dragged.
pub fn discard_tool() {
  dragging.cancel()
  @tool = :hand
  forget_pointer()
}

pub fn place(thing: Placeable, at: Point) {
  var next = copy editor.saved
  part = next.add(thing, at)
  editor.commit(next)
  show(part)
}

// Lays a straight path, 10 m long, for someone with no pointer to reshape.
pub fn place_path(at: Point) {
  @tool = :path([Point { ..at, x: at.x - 50 }, Point { ..at, x: at.x + 50 }])
  finish_path()
}

pub fn finish_path() {
  :path(corners) = copy @tool else return
  if corners.size < 2 { return }
  pick(:hand)
  editor.select(:path(editor.saved.ground.paths.size - 1))
}
