// What would happen if one generator stood somewhere else, and all the rest stayed as it is. Only
// its own cables would change, so thousands of spots can be tried without surveying each.
import ./catalog { Gauge }
import ./clearances { fume_clearance, path_clearance }
import ./contours { Samples }
import ./equipment { Id }
import ./geometry { Point, Spot, metres }
import ./ground { Ground }
import ./noise
import ./plan { Plan }
import ./stock { Stock }
import ./survey { Run, Survey }
import ./voltage
import ./crossings

// A cable that leaves the generator. Its first leg goes to `anchor`, and the `rest` of it is fixed.
// It has a draw for everything running, and one for each size of surge among its motors. All of
// those get enough so long as it covers at most `most_metres` of ground. That's -1 if not even the
// shortest cable would do, and then every spot is too far.
data Branch {
  anchor: Point,
  rest: F64,
  gauge: Gauge,
  running: Draw,
  starts: List<Draw>,
  most_metres: Int,
}

// A load on a branch, and the most that an appliance then loses after that cable's end.
data Draw { va: Int, further_loss: Int }

// `people` are those who stand in the open, and `others` is all the rest of the equipment.
pub type Siting {
  ground: Ground,
  people: List<Spot>,
  others: List<Point>,
  energy: F64,
  others_energy: F64,
  branches: List<Branch>,
  stock: Stock,
}

// What a spot would give: the noise at the couple's table, the weakest appliance's voltage, and
// the least that a motor starts on, which is the full supply if there's no motor.
pub data Outcome { at: Spot, decibels: F64, millivolts: Int, starting_millivolts: Int }

// It's none unless `id` is a generator that feeds an appliance.
pub fn Siting.of(plan: Plan, survey: Survey, id: Id) -> Siting? {
  own = try survey.engines.first_where(it => it.id == id)
  branches = survey.runs.filter(it => it.from == id).filter_map(it => Branch.of(plan, it))
  if branches.is_empty() { return none }
  others_energy =
    survey.engines.filter(it => it.id != id).sum(it => it.energy_at(plan.ground.couple()))
  people = plan.attended_in_the_open().map(it => it.at.spot())
  Siting {
    ground: plan.ground,
    people,
    others: plan.network.equipment.keys()
      .filter(it => it != id)
      .map(it => plan.network.equipment[it].at),
    energy: own.energy,
    others_energy,
    branches,
    stock: plan.quote.stock(),
  }
}

fn Branch.of(plan: Plan, run: Run) -> Branch? {
  fed = plan.network.appliances_on(run.from).filter(it => plan.network.wiring.supplies(run.to, it))
  surges = Set.of(fed.map(it => plan.network.equipment[it].surge_va()).filter(va => va > 0))
  var starts = List<Draw>()
  for va in surges {
    starts.push(
      try Draw.of(plan, run, fed.filter(it => plan.network.equipment[it].surge_va() == va), va)
    )
  }

  var branch = Branch {
    anchor: run.line[1],
    rest: geometry.length_of(run.line[1..]),
    gauge: run.check.gauge,
    running: try Draw.of(plan, run, fed, 0),
    starts,
    most_metres: -1,  // No length is yet known to do.
  }

  // A cable that needs more is never rented shorter, so the limit can be found by halving.
  stock = plan.quote.stock()
  var too_far = voltage.metres_to_reach(branch.rest) + plan.ground.width + plan.ground.depth
  while branch.most_metres + 1 < too_far {
    halfway = (branch.most_metres + too_far) / 2
    (running, starting) = branch.millivolts_over(F64(halfway * geometry.per_metre), stock)
    if spare_millivolts(running, starting) >= 0 {
      branch.most_metres = halfway
    } else {
      too_far = halfway
    }
  }

  branch
}

fn Draw.of(plan: Plan, run: Run, appliances: [Id], surge_va: Size) -> Draw? {
  worst = try appliances.map(it => voltage.total_loss(plan, it, surge_va)).max()
  Draw {
    va: run.check.load_va + surge_va,
    further_loss: worst - voltage.loss_in_cable(plan, run.to, surge_va),
  }
}

fn Draw.millivolts(self, gauge: Gauge, rented: Size) -> Int {
  max(0, voltage.supply_millivolts - voltage.loss_millivolts(@va, gauge, rented) - @further_loss)
}

fn Branch.length_from(self, spot: Spot) -> F64 { spot.distance_to(@anchor.spot()) + @rest }

fn Branch.spare_metres(self, spot: Spot) -> F64 { F64(@most_metres) - metres(@length_from(spot)) }

// The least that's left, running and starting, if it covers this length of ground.
fn Branch.millivolts_over(self, length: F64, stock: Stock) -> (Int, Int) {
  rented = stock.metres_for(voltage.metres_to_reach(length))
  var starting = voltage.supply_millivolts
  for draw in @starts { starting = min(starting, draw.millivolts(@gauge, rented)) }
  (@running.millivolts(@gauge, rented), starting)
}

fn spare_millivolts(running: Int, starting: Int) -> Int {
  min(running - voltage.good_millivolts, starting - voltage.least_starting_millivolts)
}

pub fn Siting.are_others_too_loud(self) -> Bool {
  noise.decibels(@others_energy) >= noise.quiet_decibels
}

fn Siting.decibels_from(self, at: Spot) -> F64 {
  noise.decibels(noise.spread(@energy, at.distance_to(@ground.couple())) + @others_energy)
}

pub fn Siting.outcome(self, at: Spot) -> Outcome {
  var running = voltage.supply_millivolts, starting = voltage.supply_millivolts
  for branch in @branches {
    (runs_on, starts_on) = branch.millivolts_over(branch.length_from(at), @stock)
    (running, starting) = (min(running, runs_on), min(starting, starts_on))
  }

  Outcome { at, decibels: @decibels_from(at), millivolts: running, starting_millivolts: starting }
}

// The decibels or the volts that there are to spare, whichever is least.
fn Outcome.spare(self) -> F64 {
  millivolts = spare_millivolts(@millivolts, @starting_millivolts)
  min(noise.quiet_decibels - @decibels, F64(millivolts) / 1000.0)
}

// The firm needs 5 m between a generator and any other equipment.
const equipment_clearance = 50.0

// The rule for a good spot is that it meets all of these. On a large field most spots are too far
// for some cable, which is quick to find, so that comes first.
type Condition = near_enough | quiet | off_canopies | off_people | off_paths | off_equipment

// How much a spot has to spare, in decibels or metres. It's at least 0 where the condition is met.
// `equipment_gap` is how far it has to be from other equipment.
fn Siting.margin(self, condition: Condition, at: Spot, equipment_gap: F64) -> F64 {
  claim if condition == :off_equipment and equipment_gap == 50.0 and result >= 0.0 {
    every it in @others { it.spot().distance_to(at) >= 50.0 }
  }

  match condition {
    // All that it feeds runs and starts well. Voltage falls in steps with stock lengths, so it's
    // the metres that show how near the edge is.
    :near_enough => least(@branches, it => it.spare_metres(at))
    :quiet => noise.quiet_decibels - @decibels_from(at)
    :off_canopies =>
      metres(least(@ground.canopies, it => it.bounds().distance_to(at)) - fume_clearance)
    :off_people => metres(least(@people, it => it.distance_to(at)) - fume_clearance)
    :off_paths => metres(least(@ground.paths, it => it.distance_to(at)) - path_clearance)
    :off_equipment => metres(least(@others, it => it.spot().distance_to(at)) - equipment_gap)
  }
}

// It's infinite if there are no items.
fn least<T>(items: [T], measure: fn(T) -> F64) -> F64 {
  claim result.is_nan() or every it in items { result <= measure(it) }

  var found = F64.infinity()
  for it in items { found = min(found, measure(it)) }
  found
}

// Whether it's a good spot. The chart is shaded by this, and a spot is suggested by it.
pub fn Siting.suits(self, at: Spot) -> Bool {
  Condition.all.all(it => @margin(it, at, equipment_clearance) >= 0.0)
}

// The good spots, as polygons to hatch. It's the same rule, but it's only tried at the corners of a
// grid, and straight edges are drawn between those. They would cut into the small circle round a
// piece of equipment, so the hatching keeps further off, by as much as they can cut.
pub fn Siting.zone(self) -> List<List<Spot>> {
  gap = contours.widened(@ground.bounds(), equipment_clearance)
  Samples(@ground.bounds(), spot => least(Condition.all, it => @margin(it, spot, gap)))
    .at_least(0.0)
}

// No generator is sent, or shown that it could go, within 5 m of any other equipment.
pub proof fn a_good_spot_is_clear_of_equipment(plan: Plan, survey: Survey, id: Id, at: Spot) {
  claim if Siting.of(plan, survey, id) returns some(siting) and siting.suits(at) returns true {
    every other, it in plan.network.equipment {
      other == id or it.at.spot().distance_to(at) >= 50.0
    }
  }

  prove if Siting.of(plan, survey, id) returns some(siting) and siting.suits(at) returns true {
    siting.margin(:off_equipment, at, 50.0) >= 0.0
  }
}

// The first search takes this many steps across and down, on a field of any size, so it's always
// quick. They're 1.5 m each way on the example's field. It leaves 2.5 m to the fence.
const coarse_columns = 50
const coarse_rows = 30
const fence_clearance = 25.0

// The coarse grid usually has a spot. If it hasn't, every place where a generator can be put is
// tried.
pub fn Siting.best_spot(self) -> Point? {
  claim if result is some(point) { @suits(point.spot()) }

  if @are_others_too_loud() { return none }
  steps_per_metre = geometry.per_metre / ground.grid_step
  @best_on_grid(coarse_columns, coarse_rows, fence_clearance)
    else @best_on_grid(@ground.width * steps_per_metre, @ground.depth * steps_per_metre, 0.0)
}

// Of the spots on a grid that suit, this has the fewest crossings, and then the most to spare.
fn Siting.best_on_grid(self, columns: Int, rows: Int, inset: F64) -> Point? {
  claim if result is some(point) { @suits(point.spot()) }

  field = @ground.bounds()
  var best: (Point, Int, F64)? = none
  for column in 0..=columns {
    for row in 0..=rows {
      point = @ground.snap(Spot {
        x: inset + (field.right - 2.0 * inset) * F64(column) / F64(columns),
        y: inset + (field.bottom - 2.0 * inset) * F64(row) / F64(rows),
      })

      if not @suits(point.spot()) { continue }
      ramps = @branches.sum(it => crossings.crossings([point, it.anchor], @ground.paths).size)
      spare = @outcome(point.spot()).spare()
      if best is some((_, fewest, most))
          and (ramps > fewest or (ramps == fewest and spare <= most)) {
        continue
      }

      best = (point, ramps, spare)
    }
  }

  best.map(it => it.0)
}

// A straight line meets the fence before this, since the largest field's diagonal is 283 m.
const longest_way_metres = 300

// The outcomes on the straight line from the couple, through `through`, to the fence. They're a
// metre apart, and `through` itself stands for the metre that it's in.
pub fn Siting.outward(self, through: Spot) -> List<Outcome> {
  couple = @ground.couple()
  distance = couple.distance_to(through)
  if distance == 0.0 { return [] }
  var outcomes = List<Outcome>()
  for step in 1..=longest_way_metres {
    at = if F64(step) == metres(distance).round() {
      through
    } else {
      couple.toward(through, F64(step * geometry.per_metre) / distance)
    }

    if not @ground.bounds().contains(at) { break }
    outcomes.push(@outcome(at))
  }

  outcomes
}
