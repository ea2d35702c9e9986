import ./helpers { appliance, at, board, generator }

// Generator 1 is 47 m from board 2. That feeds a band (3) 7 m further on, and a warmer (4).
fn stage() -> Plan {
  var plan = Plan.empty()
  for it in [generator(0, 0), board(47, 0), appliance(:live_band, 47, 7)] { plan.network.add(it) }
  plan.network.add(appliance(:food_warmer, 64, 0))
  for (from, to) in [(1, 2), (2, 3), (2, 4)] { plan.network.lay(from, to, []) }
  plan
}

// The first cable loses 6500 / 230 A × 50 m × 7.8 mΩ, the band's 5000 / 230 A × 10 m × 12 mΩ, and
// the warmer's 1500 / 230 A × 20 m × 32 mΩ.
test "the losses add up along the way" {
  plan = stage()
  expect [1, 2, 3, 4].map(id => loss_in_cable(plan, id)) == [0, 11_022, 2609, 4174]
  expect [1, 2, 3, 4].filter_map(id => millivolts_at(plan, id))
    == [230_000, 218_978, 216_369, 214_804]
}

test "a bend makes a cable longer, and part of a metre counts as a whole one" {
  var plan = stage()
  plan.network.bend(2, [at(0, 10)])
  expect cable_metres(plan, 2) == 62
}

test "every leg of a winding cable is counted" {
  var plan = stage()
  plan.network.bend(2, [at(0, 10), at(20, 10), at(20, 30), at(47, 30)])
  expect cable_metres(plan, 2) == 10 + 20 + 20 + 27 + 30 + 3
}

test "nothing reaches what's behind a dead board" {
  var plan = stage()
  plan.network.unplug(2)
  expect millivolts_at(plan, 3) is none
}

expect [218_500, 218_499, 207_000, 206_999].map(grade) == [:good, :warning, :warning, :bad]

// The three cables are now 50, 25 and 25 m long.
test "the whole of each stock length loses voltage" {
  var plan = stage()
  plan.quote.lengths = [25]
  expect [2, 3, 4].map(id => loss_in_cable(plan, id)) == [11_022, 6522, 5218]
}
