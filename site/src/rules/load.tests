import ./helpers { appliance, board, generator }

// Generator 1 feeds board 2, which feeds a van (3) and three freezers (4). The freezers' socket
// feeds a warmer (5). Generator 6 feeds an air conditioner (7), and another (8) is unpowered.
fn kitchen() -> Network {
  var network = Network()
  for it in [generator(), board(), appliance(:cooling_van), appliance(:freezer, count: 3)] {
    network.add(it)
  }

  for it in [
    appliance(:food_warmer), generator(), appliance(:standing_ac), appliance(:standing_ac),
  ] {
    network.add(it)
  }

  for (from, to) in [(1, 2), (2, 3), (2, 4), (4, 5), (6, 7)] { network.lay(from, to, []) }
  network
}

test "a cable carries everything downstream of it, and nothing beside it" {
  network = kitchen()
  expect [2, 3, 4, 5].map(to => check_cable(network, to).load_va) == [6000, 3000, 3000, 1500]
  expect [2, 3, 5].map(to => check_cable(network, to).gauge) == [:mm_6, :mm_2_5, :mm_1_5]
}

test "a chosen cable is overloaded by what's two cables further on" {
  var network = kitchen()
  network.set_gauge(2, :mm_4)
  expect check_cable(network, 2).is_overloaded
  network.unplug(5)
  expect not check_cable(network, 2).is_overloaded
}

expect can_carry(:mm_1_5, 2990) and not can_carry(:mm_1_5, 2991)

test "a generator is sized for its load, one surge and a reserve" {
  sizing = size_generator(kitchen(), 1, none)
  expect sizing.surge == Surge { motor: 3, va: 12_000 }
  expect (sizing.running_va, sizing.reserve_va, sizing.needed_va()) == (6000, 1200, 19_200)
  expect sizing.frame == :kva_20
}

test "a generator that covers the running load but not the surge is too small" {
  expect size_generator(kitchen(), 1, :kva_15).is_too_small()
}

test "an air conditioner's generator is sized to start it, and not just to run it" {
  sizing = size_generator(kitchen(), 6, none)
  expect (sizing.running_va, sizing.surge.va, sizing.frame) == (3000, 9000, :kva_15)
}

test "a load beyond the largest generator and cable is never passed" {
  var network = kitchen()
  network.lay(2, network.add(appliance(:live_band, count: 6)), [])
  expect size_generator(network, 1, none).is_too_small()
  expect check_cable(network, 2).is_overloaded
}
