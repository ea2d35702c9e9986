// These follow each fault from the plan, through its survey, to the sheet's schedules.
part of rental

pub proof fn each_appliance_has_one_true_row(plan: Plan, id: Id) {
  claim if plan.network.equipment.get(id)?.kind is some(:appliance(_))
      and Survey.of(plan) returns survey
      and appliance_rows(survey) returns rows {
    rows.count(it => it.id == id) == 1
      and rows.any(
        it => it.id == id
          and it.check
            == verdict_on(voltage.millivolts_at(plan, id), voltage.starting_millivolts_at(plan, id))
      )
  }

  prove if plan.network.equipment.has(id) and Survey.of(plan) returns survey {
    survey.stations.any(it => it.id == id)
  }

  prove if plan.network.equipment.has(id) and Survey.of(plan) returns survey {
    survey.stations.count(it => it.id == id) == 1
  }
}

pub proof fn each_cable_has_a_true_row(plan: Plan, to: Id) {
  claim if plan.network.wiring.cable_to(to) is not none
      and Survey.of(plan) returns survey
      and cable_rows(survey) returns rows {
    any i, run in survey.runs {
      run.to == to
        and rows[i].tag == run.tag
        and rows[i].check.starts_with("Overloaded")
          == load.check_cable(plan.network, to).is_overloaded
    }
  }

  prove if plan.network.wiring.cable_to(to) is not none and Survey.of(plan) returns survey {
    survey.runs.any(it => it.to == to)
  }
}

pub proof fn each_generator_has_a_true_row(plan: Plan, id: Id) {
  claim if plan.network.equipment.get(id)?.kind is some(:generator(generator))
      and Survey.of(plan) returns survey
      and generator_rows(survey) returns rows {
    rows.any(
      it => it.id == id
        and (it.check == "Too small")
          == load.size_generator(plan.network, id, generator.frame).is_too_small()
    )
  }

  prove if plan.network.is_generator(id) and Survey.of(plan) returns survey {
    survey.supplies.any(it => it.id == id)
  }
}

// The cable that's ordered is the cable that was checked. Its pieces reach, and it loses voltage
// along the whole of them, with or without a motor's surge.
pub proof fn each_cable_is_checked_as_ordered(plan: Plan, index: Size, surge_va: Size) {
  claim if Survey.of(plan) returns survey and survey.runs.get(index) is some(run) {
    run.pieces.sum() == run.metres and run.metres >= voltage.needed_metres(plan, run.to)
  }

  claim if Survey.of(plan) returns survey
      and survey.runs.get(index) is some(run)
      and voltage.loss_in_cable(plan, run.to, surge_va) returns loss {
    loss * 230_000
      >= (run.check.load_va + surge_va) * run.check.gauge.microhms * run.metres
      > (loss - 1) * 230_000
  }

  claim if Survey.of(plan) returns survey and survey.runs.get(index) is some(run) {
    plan.quote.lengths.is_empty()
      or every piece in run.pieces { plan.quote.lengths.any(it => it == piece) }
  }

  prove if Survey.of(plan) returns survey and survey.runs.get(index) is some(run) {
    plan.network.wiring.cable_to(run.to) is not none
  }
}
