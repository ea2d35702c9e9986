// What's wrong with a plan, in words for the committee.
import ./bill { Bill }
import ./clearances { fume_clearance, path_clearance }
import ./equipment { Id }
import ./geometry { Point }
import ./load
import ./noise
import ./plan { Plan }
import ./quote { Quote }
import ./remedies { Remedy }
import ./survey { Run, Station, Supply, Survey }
import ./units
import ./voltage { Grade }

part proofs/findings

// What a finding is about. A cable goes by the id of what it feeds.
pub type Subject = equipment(Id) | cable(Id) | quote

pub data Finding { grade: Grade, text: Text, subject: Subject, remedy: Remedy? = none }

// Whether there's a finding of this grade about this subject, which has these words in it.
pub spec fn mentions(found: [Finding], subject: Subject, grade: Grade, words: Str) -> Bool {
  found.any(it => it.subject == subject and it.grade == grade and it.text.contains(words))
}

spec fn is_near_a_canopy(plan: Plan, at: Point) -> Bool {
  plan.ground.canopies.any(canopy => canopy.bounds().distance_to(at.spot()) < 60.0)
}

// Nobody stands at a board, a cooling van or an "Other motor or pump".
spec fn is_near_someone_in_the_open(plan: Plan, at: Point) -> Bool {
  any _, it in plan.network.equipment {
    it.kind is :appliance(appliance)
      and appliance.model != :cooling_van
      and appliance.model != :other_motor
      and not plan.ground.canopies.any(canopy => canopy.bounds().contains(it.at.spot()))
      and it.at.distance_to(at) < 60.0
  }
}

pub spec fn is_near_people(plan: Plan, id: Id) -> Bool {
  plan.network.equipment.get(id) is some(it)
    and (is_near_a_canopy(plan, it.at) or is_near_someone_in_the_open(plan, it.at))
}

// The faults come first, and then the warnings.
pub fn findings(plan: Plan, survey: Survey) -> List<Finding> {
  claim every i in 1..result.size { Int(result[i - 1].grade) >= Int(result[i].grade) }
  claim every it in survey.stations {
    if it.equipment.is_appliance() and it.millivolts is none {
      mentions(result, :equipment(it.id), :bad, "No power reaches")
    }
  }

  claim every it in survey.stations {
    if it.equipment.is_appliance() and it.millivolts is not none and it.grade() != :good {
      mentions(result, :equipment(it.id), it.grade(), "Only")
    }
  }

  claim every it in survey.stations {
    if it.is_hard_to_start() {
      mentions(result, :equipment(it.id), :bad, "would start on only")
    }
  }

  claim every it in survey.runs {
    if it.check.is_overloaded { mentions(result, :cable(it.to), :bad, "is rated for") }
  }

  claim every it in survey.runs {
    if not it.crossings.is_empty() {
      mentions(result, :cable(it.to), :warning, "crosses a guest path")
    }
  }

  claim every it in survey.supplies {
    if it.sizing.is_too_small() and not plan.network.appliances_on(it.id).is_empty() {
      mentions(result, :equipment(it.id), :bad, "but needs")
    }
  }

  claim every it in survey.supplies {
    if is_near_people(plan, it.id) { mentions(result, :equipment(it.id), :bad, "fumes") }
  }

  claim if plan.quote.budget is some(budget) and Bill.of(survey, plan.quote) returns bill {
    (bill.total() <= budget or mentions(result, :quote, :warning, "over budget"))
      and (bill.is_all_priced() or mentions(result, :quote, :warning, "prices are missing"))
  }

  worst_first([
    about_generators(plan, survey.supplies),
    survey.runs.filter_map(it => about_load(it, survey)),
    survey.stations.filter_map(it => about_voltage(plan, it)),
    survey.stations.filter_map(it => about_starting(plan, it)),
    about_noise(plan, survey),
    survey.runs.filter_map(it => about_crossings(it, survey)),
    about_cost(survey, plan.quote),
  ])
}

fn worst_first(groups: [List<Finding>]) -> List<Finding> {
  claim every group in groups {
    every it in group { result.has(it) }
  }

  claim every i in 1..result.size { Int(result[i - 1].grade) >= Int(result[i].grade) }

  groups.flat_map(group => group).sorted_by(it => -Int(it.grade))
}

fn about_generators(plan: Plan, supplies: [Supply]) -> List<Finding> {
  claim every it in supplies {
    if it.sizing.is_too_small() and not plan.network.appliances_on(it.id).is_empty() {
      mentions(result, :equipment(it.id), :bad, "but needs")
    }
  }

  claim every it in supplies {
    if is_near_people(plan, it.id) { mentions(result, :equipment(it.id), :bad, "fumes") }
  }

  supplies.flat_map(it => about_size(plan, it) + about_place(plan, it))
}

fn about_size(plan: Plan, supply: Supply) -> List<Finding> {
  Supply { id, name, sizing, .. } = supply
  if plan.network.appliances_on(id).is_empty() {
    return [Finding { grade: :warning, text: "{name} feeds nothing.", subject: :equipment(id) }]
  }

  if not sizing.is_too_small() { return [] }
  remedy = remedies.for_small_generator(plan.network, id)
  need = "{name} is {sizing.frame.label}, but needs {units.kva(sizing.needed_va())}."
  [
    Finding {
      grade: :bad,
      text: if remedy is none {
        "{need} Move some of its load to another generator."
      } else {
        need
      },
      subject: :equipment(id),
      remedy,
    },
  ]
}

fn about_place(plan: Plan, supply: Supply) -> List<Finding> {
  claim if is_near_people(plan, supply.id) {
    mentions(result, :equipment(supply.id), :bad, "fumes")
  }

  (at, subject) = (plan.network.equipment[supply.id].at, Subject.equipment(supply.id))
  var found = within_fumes(plan, at).map(name => Finding {
    grade: :bad,
    text: "{supply.name} is within 6 m of {name}. Its fumes can kill.",
    subject,
  })

  if plan.ground.paths.any(it => it.distance_to(at.spot()) < path_clearance) {
    found.push(Finding {
      grade: :bad,
      text: "{supply.name} is in the way of a guest path.",
      subject,
    })
  }

  found
}

// The names of the canopies and appliances whose people would breathe the exhaust from here.
fn within_fumes(plan: Plan, at: Point) -> List<Text> {
  claim result.is_empty()
    == not (is_near_a_canopy(plan, at) or is_near_someone_in_the_open(plan, at))

  canopies = plan.ground.canopies.filter(it => it.bounds().distance_to(at.spot()) < fume_clearance)
  appliances = plan.attended_in_the_open().filter(it => it.at.distance_to(at) < fume_clearance)
  canopies.map(it => it.name) + appliances.map(it => it.name)
}

fn about_load(run: Run, survey: Survey) -> Finding? {
  claim (result is not none) == run.check.is_overloaded
  claim if result is some(it) {
    it.subject == :cable(run.to) and it.grade == :bad and it.text.contains("is rated for")
  }

  if not run.check.is_overloaded { return none }
  carries = "carries {units.amps(run.check.load_va)}, but is rated for {run.check.gauge.amps} A"
  Finding {
    grade: :bad,
    text: "{run.tag} to {survey.name_of(run.to)} {carries}.",
    subject: :cable(run.to),
    remedy: remedies.for_overloaded_cable(run.to, run.check.load_va),
  }
}

fn about_voltage(plan: Plan, station: Station) -> Finding? {
  claim (result is not none) == (station.equipment.is_appliance() and station.grade() != :good)
  claim if result is some(it) {
    it.subject == :equipment(station.id)
      and it.grade == station.grade()
      and it.text.contains(if station.millivolts is none { "No power reaches" } else { "Only" })
  }

  if not station.equipment.is_appliance() or station.grade() == :good { return none }
  (name, subject) = (station.equipment.name, Subject.equipment(station.id))
  millivolts = station.millivolts
    else return Finding { grade: :bad, text: "No power reaches {name}.", subject }
  Finding {
    grade: station.grade(),
    text: "Only {units.volts(millivolts)} reaches {name}.",
    subject,
    remedy: remedies.for_low_voltage(plan, station.id, :running),
  }
}

fn about_starting(plan: Plan, station: Station) -> Finding? {
  claim (result is not none) == station.is_hard_to_start()
  claim if result is some(it) {
    it.subject == :equipment(station.id)
      and it.grade == :bad
      and it.text.contains("would start on only")
  }

  if not station.is_hard_to_start() { return none }
  millivolts = try station.starting_millivolts
  Finding {
    grade: :bad,
    text: "{station.equipment.name} would start on only {units.volts(millivolts)}.",
    subject: :equipment(station.id),
    remedy: remedies.for_low_voltage(plan, station.id, :starting),
  }
}

fn about_noise(plan: Plan, survey: Survey) -> List<Finding> {
  level = survey.decibels else return []
  if noise.grade(level) == :good { return [] }
  var loudest = survey.engines[0]
  for engine in survey.engines {
    if engine.energy_at(plan.ground.couple()) > loudest.energy_at(plan.ground.couple()) {
      loudest = engine
    }
  }

  text = "The couple hear {units.decibels(level)}, and {survey.name_of(loudest.id)} is the loudest."
  [Finding { grade: noise.grade(level), text, subject: :equipment(loudest.id) }]
}

fn about_crossings(run: Run, survey: Survey) -> Finding? {
  claim (result is none) == run.crossings.is_empty()
  claim if result is some(it) {
    it.subject == :cable(run.to)
      and it.grade == :warning
      and it.text.contains("crosses a guest path")
  }

  if run.crossings.is_empty() { return none }
  cable = "{run.tag} to {survey.name_of(run.to)}"
  text = "{cable} crosses a guest path, and needs {run.ramp_metres()} m of ramp."
  Finding { grade: :warning, text, subject: :cable(run.to) }
}

fn about_cost(survey: Survey, quote: Quote) -> List<Finding> {
  claim if quote.budget is none { result.is_empty() }
  claim if quote.budget is some(budget) and Bill.of(survey, quote) returns bill {
    result.size == Int(bill.total() > budget) + Int(not bill.is_all_priced())
      and (bill.total() <= budget or mentions(result, :quote, :warning, "over budget"))
      and (bill.is_all_priced() or mentions(result, :quote, :warning, "prices are missing"))
  }

  budget = quote.budget else return []
  bill = Bill.of(survey, quote)
  var found = List<Finding>()
  if bill.total() > budget {
    text = "The plan is {units.naira(bill.total() - budget)} over budget."
    found.push(Finding { grade: :warning, text, subject: :quote })
  }

  if not bill.is_all_priced() {
    text = "Some prices are missing, so the plan may cost more."
    found.push(Finding { grade: :warning, text, subject: :quote })
  }

  found
}
