fn standing(kind: Kind) -> Equipment { Equipment { name: "Cold", at: Point { x: 0, y: 0 }, kind } }

test "three freezers all run, but start one at a time" {
  freezers = standing(:appliance(Appliance { model: :freezer, watts: 400, count: 3 }))
  expect freezers.running_va() == 1500
  expect freezers.surge_va() == 2500
  expect freezers.label() == "Cold ×3"
}

test "a food warmer has no motor, and a board draws nothing" {
  warmer = standing(:appliance(Appliance.of(:food_warmer)))
  expect (warmer.running_va(), warmer.surge_va()) == (1500, 0)
  expect (standing(:board).running_va(), standing(:board).surge_va()) == (0, 0)
}

expect standing(:appliance(Appliance { model: :dj, watts: 1000 })).running_va() == 1112

// One appliance's running load and surge, worked out by hand. A new model needs a row here.
table worked_out(model: Model) -> (Int, Int) {
  :live_band      => (5000, 0)
  :dj             => (2000, 0)
  :stage_lights   => (1000, 0)
  :mist_fan       => (350, 700)
  :industrial_fan => (250, 500)
  :standing_ac    => (3000, 9000)
  :freezer        => (500, 2500)
  :cooling_van    => (3000, 12_000)
  :food_warmer    => (1500, 0)
  :canopy_lights  => (200, 0)
  :led_screen     => (2000, 0)
  :other_motor    => (938, 4690)
  :other          => (500, 0)
}

test "each model in the catalog has its own load and surge" {
  model = Model.all[each(0..Model.all.size)]
  one = standing(:appliance(Appliance.of(model)))
  expect (one.running_va(), one.surge_va()) == worked_out(model)
}
