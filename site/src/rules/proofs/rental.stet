// These follow each fault from the plan, through its survey, to the sheet's schedules.
part of rental

pub proof fn each_appliance_has_one_true_row(plan: Plan, id: Id) {
  claim if plan.network.equipment.get(id)?.kind is some(:appliance(_))
      and Survey.of(plan) returns survey
      and appliance_rows(survey) returns rows {
    rows.count(it => it.id == id) == 1
      and rows.any(
        it => it.id == id
          and it.check
            == verdict_on(voltage.millivolts_at(plan, id), voltage.starting_millivolts_at(plan, id))
      )
  }

  prove if plan.network.equipment.has(id) and Survey.of(plan) returns survey {
    survey.stations.any(it => it.id == id)
  }

  prove if plan.network.equipment.has(id) and Survey.of(plan) returns survey {
    survey.stations.count(it => it.id == id) == 1
  }
}

pub proof fn each_cable_has_a_true_row(plan: Plan, to: Id) {
  claim if plan.network.wiring.cable_to(to) is not none
      and Survey.of(plan) returns survey
      and cable_rows(survey) returns rows {
    any i, run in survey.runs {
      run.to == to
        and rows[i].tag == run.tag
        and rows[i].check.starts_with("Overloaded")
          == load.check_cable(plan.network, to).is_overloaded
    }
  }

  prove if plan.network.wiring.cable_to(to) is not none and Survey.of(plan) returns survey {
    survey.runs.any(it => it.to == to)
  }
}

pub proof fn each_generator_has_a_true_row(plan: Plan, id: Id) {
  claim if plan.network.equipment.get(id)?.kind is some(:generator(generator))
      and Survey.of(plan) returns survey
      and generator_rows(survey) returns rows {
    rows.any(
      it => it.id == id
        and (it.check == "Too small")
          == load.size_generator(plan.network, id, generator.frame).is_too_small()
    )
  }

  prove if plan.network.is_generator(id) and Survey.of(plan) returns survey {
    survey.supplies.any(it => it.id == id)
  }
}
