// A whole plan, and the changes that can be made to one.
import json { Json }
import ./catalog { Model }
import ./equipment { Appliance, Equipment, Generator, Id }
import ./geometry { Point, Spot, per_metre }
import ./ground { Canopy, FieldSide, Ground, GuestPath, Purpose }
import ./network { Network }
import ./quote { Quote }

pub data Plan is Json { title: Text, ground: Ground, network: Network, quote: Quote = Quote {} }

// Something that can be selected. A cable goes by the id of what it feeds.
pub type Part = equipment(Id) | cable(Id) | canopy(Size) | path(Size)

// Something that can be dragged. Bends and corners are counted from their line's start.
pub type Handle = equipment(Id) | canopy(Size) | path(Size) | bend(Id, Size) | corner(Size, Size)

// Something that can be put on the field.
pub type Placeable = generator | board | appliance(Model) | canopy(Purpose)

pub fn Placeable.label(self) -> Str {
  match self {
    :generator => "Generator"
    :board => "Board"
    :appliance(model) => model.label
    :canopy(purpose) => purpose.label
  }
}

pub fn Plan.empty() -> Plan {
  couple = Canopy.of(:couple, Point { x: 400, y: 100 })
  Plan {
    title: "Our wedding",
    ground: Ground { width: 80, depth: 50, canopies: [couple] },
    network: Network(),
  }
}

pub fn Plan.has(self, part: Part) -> Bool {
  match part {
    :equipment(id) => @network.equipment.has(id)
    :cable(to) => @network.wiring.cable_to(to) is not none
    :canopy(index) => index < @ground.canopies.size
    :path(index) => index < @ground.paths.size
  }
}

// The appliances that someone stands at with no canopy over them, powered or not.
pub fn Plan.attended_in_the_open(self) -> List<Equipment> {
  @network.equipment.values()
    .filter(it => it.is_attended() and not @ground.canopies.any(canopy => canopy.covers(it.at)))
}

pub fn Plan.add(edit self, thing: Placeable, at: Point) -> ignorable Part {
  claim if result is :equipment(id) {
    not (old @network.equipment).has(id)
      and @network.equipment.get(id)?.at == at
      and @network.differs_only_at(old @network, id)
      and identical(@ground, old @ground)
  } else {
    thing is :canopy(_) and identical(@network, old @network)
  }

  name = @unused_name(thing.label())
  kind: equipment.Kind = match thing {
    :generator => :generator(Generator {})
    :board => :board
    :appliance(model) => :appliance(Appliance.of(model))
    :canopy(purpose) => {
      @ground.canopies.push(Canopy { ..Canopy.of(purpose, at), name })
      return :canopy(@ground.canopies.size - 1)
    }
  }

  :equipment(@network.add(Equipment { name, at, kind }))
}

fn Plan.names(self) -> Set<Text> {
  Set.of(@network.equipment.map((_, it) => it.name) + @ground.canopies.map(it => it.name))
}

fn Plan.unused_name(self, stem: Str) -> Text {
  if @names().has(stem) { @numbered_name(stem) } else { stem }
}

// It has the lowest number from 2 that makes a name not yet in use.
pub fn Plan.numbered_name(self, stem: Str) -> Text {
  names = @names()
  var number = 2
  while names.has("{stem} {number}") { number += 1 }
  "{stem} {number}"
}

pub fn Part.is_removable(self) -> Bool { self != :canopy(0) }

pub fn Plan.remove(edit self, part: Part) {
  claim match part {
    :equipment(id) => not @network.equipment.has(id) and identical(@ground, old @ground)
    :cable(to) =>
      @network.wiring.cable_to(to) is none and @network.differs_only_in_cable(old @network, to)
    :canopy(_) | :path(_) => identical(@network, old @network)
  }

  // Equipment takes its own cables with it, and nothing else.
  claim every other: Id {
    if part is :equipment(id) and other != id {
      @network.equipment.get(other) == (old @network.equipment).get(other)
        and (old @network.wiring.feeder_of(other) == id
          or @network.wiring.cable_to(other) == old @network.wiring.cable_to(other))
    }
  }

  if not @has(part) or not part.is_removable() { return }
  match part {
    :equipment(id) => @network.remove(id)
    :cable(to) => @network.unplug(to)
    :canopy(index) => _ = @ground.canopies.remove(index)
    :path(index) => _ = @ground.paths.remove(index)
  }
}

// The same things are fed from the same places, by cables of the same chosen sizes.
pub spec fn Plan.is_wired_like(self, other: Plan) -> Bool {
  every id: Id {
    @network.equipment.get(id)?.kind == other.network.equipment.get(id)?.kind
      and @network.wiring.feeder_of(id) == other.network.wiring.feeder_of(id)
      and @network.wiring.cable_to(id)?.gauge == other.network.wiring.cable_to(id)?.gauge
  }
}

// Moves something by an offset, as far as the field allows.
pub fn Plan.shift(edit self, handle: Handle, by: Spot) {
  claim @is_wired_like(old self)
  claim match handle {
    :equipment(id) => @network.differs_only_at(old @network, id)
    :bend(to, _) => @network.differs_only_in_cable(old @network, to)
    :path(_) | :corner(_, _) => identical(@network, old @network)
    :canopy(_) => identical(@network.wiring, old @network.wiring)
  }

  match handle {
    :equipment(id) => @network.place(id, @shifted(@network.equipment[id].at, by))
    :canopy(index) => @shift_canopy(index, @riders_of(index), by)
    :path(index) => {
      corners = @ground.paths[index].corners
      offset = @fitted(corners, by)
      @ground.paths[index] = GuestPath { corners: corners.map(it => @shifted(it, offset)) }
    }
    :bend(to, index) => {
      var bends = @network.wiring.cable_to(to)?.bends else return
      bends[index] = @shifted(bends[index], by)
      @network.bend(to, bends)
    }
    :corner(path, index) => {
      @ground.paths[path].corners[index] = @shifted(@ground.paths[path].corners[index], by)
    }
  }
}

// A canopy takes along the appliances and boards that are under it as it starts to move.
pub fn Plan.riders_of(self, index: Size) -> List<Id> {
  @network.equipment.keys().filter(id => {
    it = @network.equipment[id]
    not it.is_generator() and @ground.canopies[index].covers(it.at)
  })
}

pub fn Plan.shift_canopy(edit self, index: Size, riders: [Id], by: Spot) {
  claim @is_wired_like(old self) and identical(@network.wiring, old @network.wiring)
  claim every id: Id {
    riders.has(id) or @network.equipment.get(id) == (old @network.equipment).get(id)
  }

  middle = @ground.canopies[index].at
  offset = @fitted(riders.map(id => @network.equipment[id].at) + [middle], by)
  for id in riders {
    @network.place(id, @shifted(@network.equipment[id].at, offset))
  }

  @ground.canopies[index].at = @shifted(middle, offset)
}

fn Plan.shifted(self, point: Point, by: Spot) -> Point {
  @ground.snap(Spot { x: F64(point.x) + by.x, y: F64(point.y) + by.y })
}

// As much of an offset as keeps all of these points on the field, so that they move as one.
fn Plan.fitted(self, points: [Point], by: Spot) -> Spot {
  var offset = by
  for point in points {
    moved = @shifted(point, offset)
    offset = Spot { x: F64(moved.x - point.x), y: F64(moved.y - point.y) }
  }

  offset
}

// Adds a bend to a cable or a corner to a path, where `handle` says.
pub fn Plan.insert(edit self, handle: Handle, at: Point) {
  claim @is_wired_like(old self)

  if handle is :corner(path, index) { @ground.paths[path].corners.insert(index, at) }
  if handle is :bend(to, index) and @network.wiring.cable_to(to) is some(cable) {
    @network.bend(to, cable.bends[..index] + [at] + cable.bends[index..])
  }
}

// Takes out a bend, or a corner that its path can spare.
pub fn Plan.take_out(edit self, handle: Handle) {
  claim @is_wired_like(old self)

  if handle is :corner(path, index) and @ground.paths[path].corners.size > 2 {
    _ = @ground.paths[path].corners.remove(index)
  }

  if handle is :bend(to, index) and @network.wiring.cable_to(to) is some(cable) {
    @network.bend(to, cable.bends[..index] + cable.bends[index + 1..])
  }
}

// Resizes the field, but no smaller than what's on it.
pub fn Plan.resize(edit self, width: FieldSide, depth: FieldSide) {
  points = @network.equipment.map((_, it) => it.at)
    + @network.wiring.feeds.values().flat_map(it => it.cable.bends)
    + @ground.canopies.map(it => it.at)
    + @ground.paths.flat_map(it => it.corners)
  (@ground.width, @ground.depth) = (width, depth)
  for point in points {
    @ground.width = max(@ground.width, point.x.ceil_div(per_metre))
    @ground.depth = max(@ground.depth, point.y.ceil_div(per_metre))
  }
}
