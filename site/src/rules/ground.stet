// The field, and where the people are on it.
import json { Json }
import ./geometry { Point, Rectangle, Spot, per_metre }

pub type FieldSide = Int where 30 <= it <= 200, "A field is 30 to 200 metres each way."
pub type CanopySide = Int where 2 <= it <= 30, "A canopy is 2 to 30 metres each way."

// Guest paths are 3 metres wide.
pub const path_width = 30.0

// Things are put down to the nearest half metre.
pub const grid_step = 5

// A canopy's copy stands this many metres from it.
const copy_gap = 2

pub table Purpose | label: Str       | width: CanopySide | depth: CanopySide {
  couple          | "Couple's table" | 12                | 7
  guests          | "Guests"         | 16                | 9
  band            | "Band stand"     | 14                | 9
  caterers        | "Caterers"       | 14                | 10
}

pub Purpose is Json

// `at` is its middle, and its sides are in metres.
pub data Canopy is Json {
  name: Text,
  purpose: Purpose,
  at: Point,
  width: CanopySide,
  depth: CanopySide,
}

pub data GuestPath is Json { corners: List<Point> } where corners.size >= 2

// The first canopy is the couple's table, which every plan has.
pub data Ground is Json {
  width: FieldSide,
  depth: FieldSide,
  canopies: List<Canopy>,
  paths: List<GuestPath> = [],
} where not canopies.is_empty()

pub fn Canopy.of(purpose: Purpose, at: Point) -> Canopy {
  Canopy { name: purpose.label, purpose, at, width: purpose.width, depth: purpose.depth }
}

pub fn Canopy.bounds(self) -> Rectangle {
  (across, down) = (@width * per_metre / 2, @depth * per_metre / 2)
  Point { x, y } = @at
  Rectangle {
    left: F64(x - across),
    top: F64(y - down),
    right: F64(x + across),
    bottom: F64(y + down),
  }
}

pub fn Canopy.covers(self, point: Point) -> Bool { @bounds().contains(point.spot()) }

pub proof fn covers_up_to_its_edge(canopy: Canopy, point: Point) {
  claim canopy.covers(point)
    == ((point.x - canopy.at.x).abs() <= 5 * canopy.width
      and (point.y - canopy.at.y).abs() <= 5 * canopy.depth)
}

// The distance to the line down the path's middle.
pub fn GuestPath.distance_to(self, spot: Spot) -> F64 {
  var least = F64.infinity()
  for i in 1..@corners.size {
    least = min(least, spot.distance_to_leg(@corners[i - 1].spot(), @corners[i].spot()))
  }

  least
}

pub fn Ground.couple(self) -> Spot { @canopies[0].at.spot() }

pub fn Ground.bounds(self) -> Rectangle {
  Rectangle { left: 0.0, top: 0.0, right: F64(@width * per_metre), bottom: F64(@depth * per_metre) }
}

pub fn Ground.middle(self) -> Point {
  Point { x: @width * per_metre / 2, y: @depth * per_metre / 2 }
}

// Where the middle of this canopy's copy goes: the first of right, below, left and above with room.
pub fn Ground.room_beside(self, canopy: Canopy) -> Point? {
  spec first_clear = [
    (canopy.at.x + 10 * canopy.width + 20, Int(canopy.at.y)),
    (Int(canopy.at.x), canopy.at.y + 10 * canopy.depth + 20),
    (canopy.at.x - 10 * canopy.width - 20, Int(canopy.at.y)),
    (Int(canopy.at.x), canopy.at.y - 10 * canopy.depth - 20),
  ].first_where(it => @is_clear_for(canopy, it.0, it.1))

  claim if result is some(at) { first_clear == (Int(at.x), Int(at.y)) } else { first_clear is none }
  claim if result is some(at) { @is_clear_for(canopy, at.x, at.y) }

  (across, down) = ((canopy.width + copy_gap) * per_metre, (canopy.depth + copy_gap) * per_metre)
  for (x, y) in [(across, 0), (0, down), (-across, 0), (0, -down)] {
    at = canopy.at.moved(x, y) else continue
    if @has_room_for(Canopy { ..canopy, at }) { return at }
  }

  none
}

// With its middle here, a canopy of this size is wholly on the field, and overlaps no other.
pub spec fn Ground.is_clear_for(self, canopy: Canopy, x: Int, y: Int) -> Bool {
  5 * canopy.width <= x <= 10 * @width - 5 * canopy.width
    and 5 * canopy.depth <= y <= 10 * @depth - 5 * canopy.depth
    and every other in @canopies {
      (other.at.x - x).abs() >= 5 * (other.width + canopy.width)
        or (other.at.y - y).abs() >= 5 * (other.depth + canopy.depth)
    }
}

// It may touch the fence or another canopy.
fn Ground.has_room_for(self, canopy: Canopy) -> Bool {
  claim result == @is_clear_for(canopy, canopy.at.x, canopy.at.y)

  bounds = canopy.bounds()
  @bounds().encloses(bounds) and not @canopies.any(it => it.bounds().overlaps(bounds))
}

// How much to enlarge markers and labels, so that they look the same on a field of any size.
pub fn Ground.marker_scale(self) -> F64 { max(F64(@width) / 80.0, F64(@depth) / 50.0) }

// The nearest point of the grid that's on the field.
pub fn Ground.snap(self, spot: Spot) -> Point {
  Point { x: snapped(spot.x, @width), y: snapped(spot.y, @depth) }
}

fn snapped(length: F64, side: FieldSide) -> Int {
  (length / F64(grid_step)).round().to_int_clamped(0, side * per_metre / grid_step) * grid_step
}

test "a spot snaps to the half metre, and stays on the field" {
  ground = Ground { width: 40, depth: 30, canopies: [Canopy.of(:couple, Point { x: 0, y: 0 })] }
  expect ground.snap(Spot { x: 12.4, y: 12.6 }) == Point { x: 10, y: 15 }
  expect ground.snap(Spot { x: -50.0, y: 9000.0 }) == Point { x: 0, y: 300 }
}
