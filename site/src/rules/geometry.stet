// Places on the ground. Every length here is in decimetres, which are also the drawing's units.
import json { Json }

pub const per_metre = 10

pub type Coordinate = Int where 0 <= it <= 2000
pub data Point is Json { x: Coordinate, y: Coordinate }

// A place that has been worked out, which may lie between points or off the ground.
pub data Spot { x: F64, y: F64 }

pub data Rectangle { left: F64, top: F64, right: F64, bottom: F64 }

pub fn Point.spot(self) -> Spot { Spot { x: F64(@x), y: F64(@y) } }

// It's none if that's beyond the largest field.
pub fn Point.moved(self, across: Int, down: Int) -> Point? {
  Point { x: try Coordinate.of(@x + across), y: try Coordinate.of(@y + down) }
}

pub fn Point.distance_to(self, other: Point) -> F64 { @spot().distance_to(other.spot()) }

pub fn Spot.distance_to(self, other: Spot) -> F64 {
  (across, down) = (other.x - @x, other.y - @y)
  (across * across + down * down).sqrt()
}

// The spot that's this fraction of the way to `other`.
pub fn Spot.toward(self, other: Spot, fraction: F64) -> Spot {
  Spot { x: @x + (other.x - @x) * fraction, y: @y + (other.y - @y) * fraction }
}

pub fn Spot.distance_to_leg(self, from: Spot, to: Spot) -> F64 {
  if from == to { return @distance_to(from) }
  (across, down) = (to.x - from.x, to.y - from.y)
  along = ((@x - from.x) * across + (@y - from.y) * down) / (across * across + down * down)
  @distance_to(from.toward(to, along.clamp(0.0, 1.0)))
}

// The rectangle's nearest spot, which is `spot` itself if that's inside.
pub fn Rectangle.nearest_to(self, spot: Spot) -> Spot {
  Spot { x: spot.x.clamp(@left, @right), y: spot.y.clamp(@top, @bottom) }
}

pub fn Rectangle.distance_to(self, spot: Spot) -> F64 { @nearest_to(spot).distance_to(spot) }

pub fn Rectangle.contains(self, spot: Spot) -> Bool { @nearest_to(spot) == spot }

pub fn Rectangle.overlaps(self, other: Rectangle) -> Bool {
  @left < other.right and other.left < @right and @top < other.bottom and other.top < @bottom
}

pub fn Rectangle.encloses(self, other: Rectangle) -> Bool {
  @left <= other.left and other.right <= @right and @top <= other.top and other.bottom <= @bottom
}

pub fn length_of(line: [Point]) -> F64 {
  var length = 0.0
  for i in 1..line.size { length += line[i - 1].distance_to(line[i]) }
  length
}

// The spot that's `distance` along a line, or the line's end if it's shorter than that.
pub fn spot_along(line: [Point], distance: F64) -> Spot {
  require not line.is_empty()

  var left = distance
  for i in 1..line.size {
    leg = line[i - 1].distance_to(line[i])
    if left < leg { return line[i - 1].spot().toward(line[i].spot(), left / leg) }
    left -= leg
  }

  line[line.size - 1].spot()
}

pub fn metres(length: F64) -> F64 { length / F64(per_metre) }
