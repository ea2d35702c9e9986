fn standing(kind: Kind) -> Equipment { Equipment { name: "Cold", at: Point { x: 0, y: 0 }, kind } }

test "three freezers all run, but start one at a time" {
  freezers = standing(:appliance(Appliance { model: :freezer, watts: 400, count: 3 }))
  expect freezers.running_va() == 1500
  expect freezers.surge_va() == 2500
  expect freezers.label() == "Cold ×3"
}

test "a food warmer has no motor, and a board draws nothing" {
  warmer = standing(:appliance(Appliance.of(:food_warmer)))
  expect (warmer.running_va(), warmer.surge_va()) == (1500, 0)
  expect (standing(:board).running_va(), standing(:board).surge_va()) == (0, 0)
}

expect standing(:appliance(Appliance { model: :dj, watts: 1000 })).running_va() == 1112
