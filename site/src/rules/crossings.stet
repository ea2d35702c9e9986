// Where a cable lies on a guest path, and so needs a ramp. A path has a width, so this finds a
// cable that runs along one as well as a cable that goes over it.
import ./geometry { Point, Spot }
import ./ground { GuestPath, path_width }

const half_width = path_width / 2.0

// A part of a line, measured from the line's start.
pub data Stretch { from: F64, to: F64 }

// Ramps are rented by the metre. The hundredth keeps a rounding error from adding one.
pub fn Stretch.ramp_metres(self) -> Int {
  (geometry.metres(@to - @from) - 0.01).ceil().to_int_clamped(1)
}

// The separate stretches of `line` that are on any of the paths, in order.
pub fn crossings(line: [Point], paths: [GuestPath]) -> List<Stretch> {
  var found = List<Stretch>(), walked = 0.0
  for i in 1..line.size {
    leg = Leg.between(line[i - 1], line[i]) else continue
    for path in paths {
      for part in leg.parts_on(path) {
        found.push(Stretch { from: walked + part.from, to: walked + part.to })
      }
    }

    walked += leg.length
  }

  merged(found)
}

fn merged(take stretches: List<Stretch>) -> List<Stretch> {
  stretches.sort_with((a, b) => a.from < b.from)
  var result = List<Stretch>()
  for stretch in stretches {
    if edit result.last() is some(last) and stretch.from <= last.to + 0.001 {
      last.to = max(last.to, stretch.to)
    } else {
      result.push(stretch)
    }
  }

  result
}

// A straight piece of a line. Its direction has a length of 1.
data Leg { start: Spot, direction: Spot, length: F64 }

fn Leg.between(from: Point, to: Point) -> Leg? {
  if from == to { return none }
  length = from.distance_to(to)
  direction = Spot { x: F64(to.x - from.x) / length, y: F64(to.y - from.y) / length }
  Leg { start: from.spot(), direction, length }
}

// How far an offset goes along the leg, and how far to its side.
fn Leg.split(self, x: F64, y: F64) -> (F64, F64) {
  (x * @direction.x + y * @direction.y, y * @direction.x - x * @direction.y)
}

// A path is a disc at each corner, and a strip between each two.
fn Leg.parts_on(self, path: GuestPath) -> List<Stretch> {
  var parts = path.corners.filter_map(corner => @part_on_disc(corner.spot()))
  for i in 1..path.corners.size {
    strip = Leg.between(path.corners[i - 1], path.corners[i]) else continue
    if @part_on_strip(strip) is some(part) { parts.push(part) }
  }

  parts
}

fn Leg.part_on_disc(self, middle: Spot) -> Stretch? {
  (along, aside) = @split(middle.x - @start.x, middle.y - @start.y)
  if aside.abs() >= half_width { return none }
  half_chord = (half_width * half_width - aside * aside).sqrt()
  @whole().overlap(Stretch { from: along - half_chord, to: along + half_chord })
}

fn Leg.part_on_strip(self, strip: Leg) -> Stretch? {
  (along, aside) = strip.split(@start.x - strip.start.x, @start.y - strip.start.y)
  (along_rate, aside_rate) = strip.split(@direction.x, @direction.y)
  between_ends = try @part_between(along, along_rate, 0.0, strip.length)
  between_ends.overlap(try @part_between(aside, aside_rate, -half_width, half_width))
}

// The part of the leg where `first + rate * distance` is between `low` and `high`.
fn Leg.part_between(self, first: F64, rate: F64, low: F64, high: F64) -> Stretch? {
  if rate.abs() < 1e-12 {
    return if low < first < high { @whole() } else { none }
  }

  (one, other) = ((low - first) / rate, (high - first) / rate)
  @whole().overlap(Stretch { from: min(one, other), to: max(one, other) })
}

fn Leg.whole(self) -> Stretch { Stretch { from: 0.0, to: @length } }

fn Stretch.overlap(self, other: Stretch) -> Stretch? {
  shared = Stretch { from: max(@from, other.from), to: min(@to, other.to) }
  if shared.to - shared.from > 1e-6 { shared } else { none }
}
