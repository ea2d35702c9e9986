// These follow each fault from the plan, through its survey, to the list of checks.
part of findings

pub proof fn starved_appliances_are_listed(plan: Plan, id: Id) {
  claim if plan.network.equipment.get(id)?.kind is some(:appliance(_))
      and Survey.of(plan) returns survey
      and findings(plan, survey) returns found {
    match voltage.millivolts_at(plan, id) {
      none => mentions(found, :equipment(id), :bad, "No power reaches")
      some(gets) => gets >= 218_500
        or mentions(found, :equipment(id), if gets < 207_000 { :bad } else { :warning }, "Only")
    }
  }

  claim if voltage.starting_millivolts_at(plan, id) is some(gets)
      and Survey.of(plan) returns survey
      and findings(plan, survey) returns found {
    gets >= 195_500 or mentions(found, :equipment(id), :bad, "would start on only")
  }

  prove if plan.network.equipment.has(id) and Survey.of(plan) returns survey {
    survey.stations.any(it => it.id == id)
  }
}

pub proof fn overloaded_cables_are_listed(plan: Plan, to: Id) {
  claim if plan.network.wiring.cable_to(to) is not none
      and Survey.of(plan) returns survey
      and findings(plan, survey) returns found {
    not load.check_cable(plan.network, to).is_overloaded
      or mentions(found, :cable(to), :bad, "is rated for")
  }

  prove if plan.network.wiring.cable_to(to) is not none and Survey.of(plan) returns survey {
    survey.runs.any(it => it.to == to)
  }
}

pub proof fn unsafe_generators_are_listed(plan: Plan, id: Id) {
  claim if plan.network.equipment.get(id)?.kind is some(:generator(generator))
      and Survey.of(plan) returns survey
      and findings(plan, survey) returns found {
    not load.size_generator(plan.network, id, generator.frame).is_too_small()
      or mentions(found, :equipment(id), :bad, "but needs")
  }

  claim if plan.network.is_generator(id)
      and Survey.of(plan) returns survey
      and findings(plan, survey) returns found {
    not is_near_people(plan, id) or mentions(found, :equipment(id), :bad, "fumes")
  }

  prove if plan.network.is_generator(id) and Survey.of(plan) returns survey {
    survey.supplies.any(it => it.id == id)
  }

  // A generator that's too small has a load, so it isn't one that feeds nothing.
  prove if plan.network.equipment.get(id)?.kind is some(:generator(generator))
      and load.size_generator(plan.network, id, generator.frame) returns sizing
      and sizing.is_too_small() {
    not plan.network.appliances_on(id).is_empty()
  }
}

// The page says "All clear" when there are no findings. Then no appliance is short of power, no
// cable is over its rating, each generator can start its motors, and none is near people.
pub proof fn all_clear_can_be_trusted(plan: Plan, id: Id) {
  spec network = plan.network
  claim if Survey.of(plan) returns survey
      and findings(plan, survey) returns found
      and found.is_empty() {
    network.wiring.cable_to(id) is none
      or load.load_va(network, id) <= load.check_cable(network, id).gauge.amps * 230
  }

  claim if Survey.of(plan) returns survey
      and findings(plan, survey) returns found
      and found.is_empty() {
    match network.equipment.get(id)?.kind {
      some(:appliance(_)) => voltage.millivolts_at(plan, id) is some(gets) and gets >= 218_500
      some(:generator(generator)) => not is_near_people(plan, id)
        and every other, it in network.equipment {
          not network.wiring.leads(id, other)
            or load.load_va(network, id) + it.surge_va()
              <= load.size_generator(network, id, generator.frame).frame.va
        }
      some(:board) | none => true
    }
  }

  // Every motor gets at least 195.5 V as it starts.
  claim if network.equipment.get(id)?.kind is some(:appliance(it))
      and equipment.has_motor(it.model)
      and Survey.of(plan) returns survey
      and findings(plan, survey) returns found
      and found.is_empty() {
    voltage.starting_millivolts_at(plan, id) is some(gets) and gets >= 195_500
  }

  starved_appliances_are_listed(plan, id)
  overloaded_cables_are_listed(plan, id)
  unsafe_generators_are_listed(plan, id)
}

// With a budget, "All clear" also means that every line is priced, and that they're within it.
pub proof fn all_clear_is_within_the_budget(plan: Plan) {
  claim if plan.quote.budget is some(budget)
      and Survey.of(plan) returns survey
      and findings(plan, survey) returns found
      and found.is_empty()
      and Bill.of(survey, plan.quote) returns bill {
    bill.lines.all(it => it.cost_each is not none)
      and bill.lines.sum(it => it.quantity * (it.cost_each else 0)) <= budget
  }
}
