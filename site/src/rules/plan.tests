import ./helpers { at }

test "each new thing gets a name of its own" {
  var plan = Plan.empty()
  for _ in 0..3 { plan.add(:generator, at(1, 1)) }
  expect plan.network.equipment.map((_, it) => it.name)
    == ["Generator", "Generator 2", "Generator 3"]
}

test "the couple's table can't be removed, but other canopies can" {
  var plan = Plan.empty()
  guests = plan.add(:canopy(:guests), at(20, 30))
  plan.remove(:canopy(0))
  plan.remove(guests)
  expect plan == Plan.empty()
}

test "a canopy carries its fans, and they all stop together at the fence" {
  var plan = Plan.empty()
  plan.add(:canopy(:guests), at(20, 30))
  plan.add(:appliance(:mist_fan), at(15, 30))
  plan.add(:appliance(:mist_fan), at(40, 30))
  plan.add(:generator, at(21, 30))
  plan.shift(:canopy(1), Spot { x: -900.0, y: 21.0 })
  expect plan.ground.canopies[1].at == at(5, 32)
  expect plan.network.equipment.map((_, it) => it.at) == [at(0, 32), at(40, 30), at(21, 30)]
}

test "a path keeps its shape at the fence" {
  var plan = Plan.empty()
  plan.ground.paths.push(GuestPath { corners: [at(10, 10), at(70, 20)] })
  plan.shift(:path(0), Spot { x: 500.0, y: 0.0 })
  expect plan.ground.paths[0].corners == [at(20, 10), at(80, 20)]
}

test "a bend is added between the others, and moves alone" {
  var plan = Plan.empty()
  for thing in [Placeable.generator, :board] { plan.add(thing, at(1, 1)) }
  plan.network.lay(1, 2, [at(2, 2), at(9, 9)])
  plan.insert(:bend(2, 1), at(5, 5))
  plan.shift(:bend(2, 1), Spot { x: 10.0, y: 0.0 })
  expect plan.network.wiring.cable_to(2)?.bends == [at(2, 2), at(6, 5), at(9, 9)]
}

test "taking out a bend leaves those on either side" {
  var plan = Plan.empty()
  for thing in [Placeable.generator, :board] { plan.add(thing, at(1, 1)) }
  plan.network.lay(1, 2, [at(2, 2), at(5, 5), at(9, 9)])
  plan.take_out(:bend(2, 1))
  expect plan.network.wiring.cable_to(2)?.bends == [at(2, 2), at(9, 9)]
}

test "removing a cable or a path takes just that one" {
  var plan = Plan.empty()
  for thing in [Placeable.generator, :board, :board] { plan.add(thing, at(1, 1)) }
  for to in [2, 3] { plan.network.lay(to - 1, to, []) }
  for x in [10, 20, 30] {
    plan.ground.paths.push(GuestPath { corners: [at(x, 0), at(x, 9)] })
  }

  plan.remove(:cable(2))
  plan.remove(:path(1))
  expect plan.network.equipment.size == 3 and plan.network.wiring.feeds.keys() == [3]
  expect plan.ground.paths.map(it => it.corners[0]) == [at(10, 0), at(30, 0)]
}

test "the field never shrinks past a bend or a path's corner" {
  var plan = Plan.empty()
  for thing in [Placeable.generator, :board] { plan.add(thing, at(1, 1)) }
  plan.network.lay(1, 2, [at(70, 2)])
  plan.ground.paths.push(GuestPath { corners: [at(10, 10), at(10, 45)] })
  plan.resize(30, 30)
  expect (plan.ground.width, plan.ground.depth) == (70, 45)
}

test "the field never shrinks past what's on it" {
  var plan = Plan.empty()
  plan.add(:generator, Point { x: 655, y: 100 })
  plan.resize(30, 30)
  expect (plan.ground.width, plan.ground.depth) == (66, 30)
}
