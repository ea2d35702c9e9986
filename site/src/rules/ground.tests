import ./helpers { at }

// Guests' canopies, which are 16 m by 9 m, on a field of 80 m by 50 m.
fn ground_with(middles: [Point]) -> Ground {
  Ground { width: 80, depth: 50, canopies: middles.map(it => Canopy.of(:guests, it)) }
}

fn beside_the_first(ground: Ground) -> Point? { ground.room_beside(ground.canopies[0]) }

test "copies go right, below, left and above, and then there's no room" {
  var middles: List<Point> = [at(40, 25)]
  for next in [at(58, 25), at(40, 36), at(22, 25), at(40, 14)] {
    expect beside_the_first(ground_with(middles)) == next
    middles.push(next)
  }

  expect beside_the_first(ground_with(middles)) is none
}

test "a copy may touch another canopy, but not overlap it by half a metre" {
  expect beside_the_first(ground_with([at(20, 25), each(at(54, 25), at(38, 34))])) == at(38, 25)
  overlapping = each(Point { x: 535, y: 250 }, Point { x: 380, y: 165 })
  expect beside_the_first(ground_with([at(20, 25), overlapping])) == at(20, 36)
}

test "a canopy that hangs over the fence is copied only to where all of it is inside" {
  expect beside_the_first(ground_with([at(20, 4)])) == at(20, 15)
  expect beside_the_first(ground_with([at(0, 0)])) is none
}

test "a copy may touch the far corner of the largest field" {
  (middle, expected) = each((174, 192), (192, 174))
  ground = Ground { ..ground_with([Point { x: middle * 10, y: 1955 }]), width: 200, depth: 200 }
  expect beside_the_first(ground) == Point { x: expected * 10, y: 1955 }
}
