import ./helpers { at }
import ./plan { Plan }

test "cables that are alike share a line, and a dead one is still rented" {
  var plan = Plan.empty()
  plan.add(:board, at(10, 30))
  for place in [at(17, 30), at(10, 37), at(10, 42)] {
    :equipment(fan) = plan.add(:appliance(:mist_fan), place) else panic("a fan is equipment")
    plan.network.lay(1, fan, [])
  }

  survey = Survey.of(plan)
  expect items(survey) == [
    Item { quantity: "1", item: "Distribution board, 3 ways", purpose: "Board" },
    Item { quantity: "1", item: "15 m of 1.5 mm² cable", purpose: "C3" },
    Item { quantity: "2", item: "10 m of 1.5 mm² cable", purpose: "C1, C2" },
  ]
  expect cable_rows(survey).all(it => it.check == "Not live")
  expect appliance_rows(survey).map(it => it.check) == ["Unpowered", "Unpowered", "Unpowered"]
}

expect items(Survey.of(Plan.empty())).is_empty()
