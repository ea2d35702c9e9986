const bent = [Point { x: 0, y: 0 }, Point { x: 30, y: 40 }, Point { x: 30, y: 100 }]

expect length_of(bent) == 110.0
expect length_of([]) == 0.0

test "a spot is found along a bent line, and never past its end" {
  expect spot_along(bent, 25.0) == Spot { x: 15.0, y: 20.0 }
  expect spot_along(bent, 80.0) == Spot { x: 30.0, y: 70.0 }
  expect spot_along(bent, 500.0) == Spot { x: 30.0, y: 100.0 }
}

test "a line with no length has one spot" (point: Point) {
  expect spot_along([point, point], 0.0) == point.spot()
}

test "the distance to a rectangle is to its nearest edge or corner" {
  rectangle = Rectangle { left: 10.0, top: 10.0, right: 50.0, bottom: 30.0 }
  expect rectangle.distance_to(Spot { x: 20.0, y: 20.0 }) == 0.0
  expect rectangle.distance_to(Spot { x: 20.0, y: 37.0 }) == 7.0
  expect rectangle.distance_to(Spot { x: 53.0, y: 6.0 }) == 5.0
}
