// What would happen if one generator stood somewhere else, and all the rest stayed as it is. Only
// its own cables would change, so thousands of spots can be tried without surveying each.
import ./catalog { Gauge }
import ./clearances { fume_clearance, path_clearance }
import ./contours { Samples }
import ./equipment { Id }
import ./geometry { Point, Spot }
import ./ground { Ground }
import ./noise { Engine }
import ./plan { Plan }
import ./stock { Store }
import ./survey { Run, Survey }
import ./voltage
import ./crossings

// A suggested spot leaves this much room to the fence, if it can.
const fence_clearance = 25.0

// The firm needs 5 m between a generator and any other equipment.
const equipment_clearance = 50.0

// A cable that leaves the generator. Its first leg goes to `anchor`, and the `rest` of it is fixed.
// It has a draw for everything running, and one for each size of surge among its motors. All of
// those get enough so long as it covers at most `most_metres` of ground.
data Branch {
  anchor: Point,
  rest: F64,
  gauge: Gauge,
  running: Draw,
  starts: List<Draw>,
  most_metres: Int = -1,
}

// A load on a branch, and the most that an appliance then loses after that cable's end.
data Draw { va: Int, further_loss: Int }

// `people` are those who stand in the open, and `others` is all the rest of the equipment.
pub type Siting {
  ground: Ground,
  people: List<Spot>,
  others: List<Point>,
  energy: F64,
  others_energy: F64,
  branches: List<Branch>,
  store: Store,
}

// What a spot would give: the noise at the couple's table, the weakest appliance's voltage, and
// the least that a motor starts on, which is the full supply if there's no motor.
pub data Outcome { at: Spot, decibels: F64, millivolts: Int, starting_millivolts: Int }

// It's none unless `id` is a generator that feeds an appliance.
pub fn Siting.of(plan: Plan, survey: Survey, id: Id) -> Siting? {
  own = try survey.engines.first_where(it => it.id == id)
  branches = survey.runs.filter(it => it.from == id).filter_map(it => Branch.of(plan, it))
  if branches.is_empty() { return none }
  others_energy =
    survey.engines.filter(it => it.id != id).sum(it => it.energy_at(plan.ground.couple()))
  people = plan.attended_in_the_open().map(it => it.at.spot())
  Siting {
    ground: plan.ground,
    people,
    others: plan.network.equipment.keys()
      .filter(it => it != id)
      .map(it => plan.network.equipment[it].at),
    energy: own.energy,
    others_energy,
    branches,
    store: plan.quote.store(),
  }
}

fn Branch.of(plan: Plan, run: Run) -> Branch? {
  fed = plan.network.appliances_on(run.from).filter(it => plan.network.wiring.supplies(run.to, it))
  surges = Set.of(fed.map(it => plan.network.equipment[it].surge_va()).filter(va => va > 0))
  var starts = List<Draw>()
  for va in surges {
    starts.push(
      try Draw.of(plan, run, fed.filter(it => plan.network.equipment[it].surge_va() == va), va)
    )
  }

  var branch = Branch {
    anchor: run.line[1],
    rest: geometry.length_of(run.line[1..]),
    gauge: run.check.gauge,
    running: try Draw.of(plan, run, fed, 0),
    starts,
  }

  // A cable that needs more is never rented shorter, so the limit can be found by halving.
  store = plan.quote.store()
  var too_far = voltage.metres_to_reach(branch.rest) + plan.ground.width + plan.ground.depth
  while branch.most_metres + 1 < too_far {
    metres = (branch.most_metres + too_far) / 2
    (running, starting) = branch.millivolts_over(F64(metres * geometry.per_metre), store)
    if spare_millivolts(running, starting) >= 0 {
      branch.most_metres = metres
    } else {
      too_far = metres
    }
  }

  branch
}

fn Draw.of(plan: Plan, run: Run, appliances: [Id], surge_va: Size) -> Draw? {
  worst = try appliances.map(it => voltage.total_loss(plan, it, surge_va)).max()
  Draw {
    va: run.check.load_va + surge_va,
    further_loss: worst - voltage.loss_in_cable(plan, run.to, surge_va),
  }
}

fn Draw.millivolts(self, gauge: Gauge, metres: Size) -> Int {
  max(0, voltage.supply_millivolts - voltage.loss_millivolts(@va, gauge, metres) - @further_loss)
}

fn Branch.length_from(self, spot: Spot) -> F64 { spot.distance_to(@anchor.spot()) + @rest }

fn Branch.spare_metres(self, spot: Spot) -> F64 {
  F64(@most_metres) - geometry.metres(@length_from(spot))
}

// The least that's left, running and starting, if it covers this length of ground.
fn Branch.millivolts_over(self, length: F64, store: Store) -> (Int, Int) {
  metres = store.metres_for(voltage.metres_to_reach(length))
  var starting = voltage.supply_millivolts
  for draw in @starts { starting = min(starting, draw.millivolts(@gauge, metres)) }
  (@running.millivolts(@gauge, metres), starting)
}

fn spare_millivolts(running: Int, starting: Int) -> Int {
  min(running - voltage.good_millivolts, starting - voltage.least_starting_millivolts)
}

pub fn Siting.are_others_too_loud(self) -> Bool {
  noise.decibels(@others_energy) >= noise.quiet_decibels
}

fn Siting.decibels_from(self, at: Spot) -> F64 {
  engine = Engine { id: 0, at, energy: @energy }
  noise.decibels(engine.energy_at(@ground.couple()) + @others_energy)
}

pub fn Siting.outcome(self, at: Spot) -> Outcome {
  var running = voltage.supply_millivolts, starting = voltage.supply_millivolts
  for branch in @branches {
    (runs_on, starts_on) = branch.millivolts_over(branch.length_from(at), @store)
    (running, starting) = (min(running, runs_on), min(starting, starts_on))
  }

  Outcome { at, decibels: @decibels_from(at), millivolts: running, starting_millivolts: starting }
}

// The decibels or the volts that there are to spare, whichever is least.
fn Outcome.spare(self) -> F64 {
  millivolts = spare_millivolts(@millivolts, @starting_millivolts)
  min(noise.quiet_decibels - @decibels, F64(millivolts) / 1000.0)
}

// It's at least 0 where the couple have quiet, everything runs and starts, and the canopies, people
// and paths are far enough away.
fn Siting.margin(self, at: Spot) -> F64 {
  var least = noise.quiet_decibels - @decibels_from(at)

  // Voltage falls in steps with stock lengths, so it's the metres that show how near the edge is.
  for branch in @branches { least = min(least, branch.spare_metres(at)) }

  for canopy in @ground.canopies {
    least = min(least, geometry.metres(canopy.bounds().distance_to(at) - fume_clearance))
  }

  for person in @people {
    least = min(least, geometry.metres(person.distance_to(at) - fume_clearance))
  }

  for path in @ground.paths {
    least = min(least, geometry.metres(path.distance_to(at) - path_clearance))
  }

  least
}

// The rule for a good spot, by which the chart is shaded and a spot is suggested.
pub fn Siting.suits(self, at: Spot) -> Bool {
  // On a large field most spots are too far for some cable, which is quick to find.
  @branches.all(it => it.spare_metres(at) >= 0.0)
    and @margin(at) >= 0.0
    and @others.all(it => it.spot().distance_to(at) >= equipment_clearance)
}

// The ground that suits, as polygons to hatch. Their straight edges would cut into the circle round
// a piece of equipment, so that's widened by as much as they can.
pub fn Siting.zone(self) -> List<List<Spot>> {
  radius = contours.widened(@ground.bounds(), equipment_clearance)
  Samples(@ground.bounds(), spot => {
    var least = @margin(spot)
    for it in @others {
      least = min(least, geometry.metres(it.spot().distance_to(spot) - radius))
    }

    least
  }).at_least(0.0)
}

// No generator is sent, or shown that it could go, within 5 m of any other equipment.
pub proof fn a_good_spot_is_clear_of_equipment(plan: Plan, survey: Survey, id: Id, at: Spot) {
  claim if Siting.of(plan, survey, id) returns some(siting) and siting.suits(at) returns true {
    every other, it in plan.network.equipment {
      other == id or it.at.spot().distance_to(at) >= 50.0
    }
  }
}

// A coarse grid usually has a spot. If it hasn't, every place where a generator can be put is
// tried.
pub fn Siting.best_spot(self) -> Point? {
  claim if result is some(point) { @suits(point.spot()) }

  if @are_others_too_loud() { return none }
  steps_per_metre = geometry.per_metre / ground.grid_step
  @best_on_grid(50, 30, fence_clearance)
    else @best_on_grid(@ground.width * steps_per_metre, @ground.depth * steps_per_metre, 0.0)
}

// Of the spots on a grid that suit, this has the fewest crossings, and then the most to spare.
fn Siting.best_on_grid(self, columns: Int, rows: Int, inset: F64) -> Point? {
  claim if result is some(point) { @suits(point.spot()) }

  field = @ground.bounds()
  var best: (Point, Int, F64)? = none
  for column in 0..=columns {
    for row in 0..=rows {
      point = @ground.snap(Spot {
        x: inset + (field.right - 2.0 * inset) * F64(column) / F64(columns),
        y: inset + (field.bottom - 2.0 * inset) * F64(row) / F64(rows),
      })

      if not @suits(point.spot()) { continue }
      ramps = @branches.sum(it => crossings.crossings([point, it.anchor], @ground.paths).size)
      spare = @outcome(point.spot()).spare()
      if best is some((_, fewest, most))
          and (ramps > fewest or (ramps == fewest and spare <= most)) {
        continue
      }

      best = (point, ramps, spare)
    }
  }

  best.map(it => it.0)
}

// The outcomes on the straight line from the couple, through `through`, to the fence. They're a
// metre apart, and `through` itself stands for the metre that it's in.
pub fn Siting.outward(self, through: Spot) -> List<Outcome> {
  couple = @ground.couple()
  distance = couple.distance_to(through)
  if distance == 0.0 { return [] }
  var outcomes = List<Outcome>()
  for step in 1..=300 {
    at = if F64(step) == geometry.metres(distance).round() {
      through
    } else {
      couple.toward(through, F64(step * geometry.per_metre) / distance)
    }

    if not @ground.bounds().contains(at) { break }
    outcomes.push(@outcome(at))
  }

  outcomes
}
