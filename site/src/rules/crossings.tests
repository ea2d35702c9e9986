import ./helpers { at }

fn aisle() -> GuestPath { GuestPath { corners: [at(20, 0), at(20, 40)] } }

fn ramps(line: [Point]) -> List<Int> { crossings(line, [aisle()]).map(it => it.ramp_metres()) }

test "a cable straight over a path is on it for the path's width" {
  expect crossings([at(0, 10), at(30, 10)], [aisle()]) == [Stretch { from: 185.0, to: 215.0 }]
  expect ramps([at(0, 10), at(30, 10)]) == [3]
}

test "a slant takes more ramp" { expect ramps([at(10, 10), at(30, 30)]) == [5] }

test "a cable that runs along a path is found, though it never crosses the middle" {
  expect ramps([at(21, 5), at(21, 25)]) == [20]
}

test "a cable that goes over and back crosses twice, but one that bends on the path only once" {
  expect ramps([at(0, 10), at(30, 10), at(30, 20), at(0, 20)]) == [3, 3]
  expect ramps([at(0, 10), at(20, 10), at(30, 10)]) == [3]
}

test "a cable beside a path, or round its end, is clear" {
  expect ramps([at(22, 0), at(22, 40)]).is_empty()
  expect ramps([at(0, 10), at(10, 42), at(30, 42), at(30, 10)]).is_empty()
}

test "a cable is marked on each path, in the order that it meets them" {
  paths = [70, 10, 50, 30].map(x => GuestPath { corners: [at(x, 0), at(x, 40)] })
  expect crossings([at(0, 10), at(80, 10)], paths).map(it => it.from) == [85.0, 285.0, 485.0, 685.0]
}

test "two paths side by side share one ramp" {
  beside = GuestPath { corners: [at(22, 0), at(22, 40)] }
  expect crossings([at(0, 10), at(30, 10)], [beside, aisle()])
    == [Stretch { from: 185.0, to: 235.0 }]
}

test "a ramp is never more than a centimetre short, nor a metre too long" (centimetres: u16) {
  ramp = Stretch { from: 70.0, to: 70.0 + F64(centimetres) / 10.0 }.ramp_metres()
  expect Int(centimetres) - 1 <= ramp * 100 <= Int(centimetres) + 100
}

expect Stretch { from: 0.0, to: 30.5 }.ramp_metres() == 4

type Near = Int where 0 <= it <= 24

// Each step along the path's middle is tried, which is slow and plain.
fn gap_to(path: GuestPath, spot: Spot) -> F64 {
  var least = F64.infinity()
  for step in 0..=geometry.length_of(path.corners).ceil().to_int_clamped() {
    least = min(least, geometry.spot_along(path.corners, F64(step)).distance_to(spot))
  }

  least
}

test "a spot of a cable is in a crossing just when it's on the path" (
  cable: [(Near, Near); 3],
  corners: [(Near, Near); 3],
) {
  line = cable.map(((x, y)) => Point { x: x * 5, y: y * 5 })
  path = GuestPath { corners: corners.map(((x, y)) => Point { x: x * 5, y: y * 5 }) }
  found = crossings(line, [path])
  for step in 0..geometry.length_of(line).to_int_clamped() by 9 {
    gap = gap_to(path, geometry.spot_along(line, F64(step)))
    is_marked = found.any(it => it.from <= F64(step) <= it.to)
    expect if is_marked { gap < 15.6 } else { gap > 14.9 }
  }
}
