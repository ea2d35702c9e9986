const field = Rectangle { left: 0.0, top: 0.0, right: 800.0, bottom: 500.0 }

fn area(polygons: [List<Spot>]) -> F64 {
  var twice = 0.0
  for polygon in polygons {
    for i, spot in polygon {
      next = polygon[(i + 1) % polygon.size]
      twice += spot.x * next.y - next.x * spot.y
    }
  }

  twice / 2.0
}

test "the outline of a disc has the disc's area and place" {
  middle = Spot { x: 300.0, y: 200.0 }
  disc = Samples(field, spot => -spot.distance_to(middle)).at_least(-100.0)

  // Its chords lie just inside the circle, so its radius is between 99.75 and 100.
  expect 31_259.0 < area(disc) < 31_416.0
  expect disc.all(polygon => polygon.all(spot => spot.distance_to(middle) <= 100.1))
}

test "a level may be reached everywhere, or nowhere" {
  samples = Samples(field, _ => 5.0)
  expect area(samples.at_least(5.0)) == 400_000.0
  expect outline(samples.at_least(6.0)) == ""
}
