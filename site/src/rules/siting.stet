// What would happen if one generator stood somewhere else, and all the rest stayed as it is. Only
// its own cables would change, so thousands of spots can be tried without surveying each.
import ./catalog { Gauge }
import ./equipment { Id }
import ./findings { fume_clearance, path_clearance }
import ./geometry { Point, Rectangle, Spot }
import ./ground { Ground }
import ./network { Network }
import ./noise { Engine }
import ./plan { Plan }
import ./survey { Run, Survey }
import ./voltage
import ./crossings

// A suggested spot leaves this much room to the fence.
const fence_clearance = 25.0

// A cable that leaves the generator. Its first leg goes to `anchor`, and the `rest` of it is fixed.
// `further_loss` is the most that any appliance loses after this cable's end.
data Branch { anchor: Point, rest: F64, va: Int, gauge: Gauge, further_loss: Int }

// `people` are those who stand in the open.
pub type Siting {
  ground: Ground,
  people: List<Spot>,
  energy: F64,
  others_energy: F64,
  branches: List<Branch>,
}

// What a spot would give: the noise at the couple's table, and the weakest appliance's voltage.
pub data Outcome { at: Spot, decibels: F64, millivolts: Int }

// It's none unless `id` is a generator that feeds an appliance.
pub fn Siting.of(plan: Plan, survey: Survey, id: Id) -> Siting? {
  own = try survey.engines.first_where(it => it.id == id)
  branches = survey.runs.filter(it => it.from == id).filter_map(it => Branch.of(plan.network, it))
  if branches.is_empty() { return none }
  others_energy =
    survey.engines.filter(it => it.id != id).sum(it => it.energy_at(plan.ground.couple()))
  people = plan.attended_in_the_open().map(it => it.at.spot())
  Siting { ground: plan.ground, people, energy: own.energy, others_energy, branches }
}

fn Branch.of(network: Network, run: Run) -> Branch? {
  fed = network.appliances_on(run.from).filter(it => network.wiring.supplies(run.to, it))
  worst = try fed.map(it => voltage.total_loss(network, it)).max()
  Branch {
    anchor: run.line[1],
    rest: geometry.length_of(run.line[1..]),
    va: run.check.load_va,
    gauge: run.check.gauge,
    further_loss: worst - run.loss_millivolts,
  }
}

fn Branch.loss_from(self, spot: Spot) -> Int {
  metres = voltage.metres_to_rent(spot.distance_to(@anchor.spot()) + @rest)
  voltage.loss_millivolts(@va, @gauge, metres) + @further_loss
}

pub fn Siting.bounds(self) -> Rectangle { @ground.bounds() }

pub fn Siting.are_others_too_loud(self) -> Bool {
  noise.decibels(@others_energy) >= noise.quiet_decibels
}

pub fn Siting.outcome(self, at: Spot) -> Outcome {
  engine = Engine { id: 0, at, energy: @energy }
  loss = @branches.map(it => it.loss_from(at)).max() else panic("a siting has a branch")
  Outcome {
    at,
    decibels: noise.decibels(engine.energy_at(@ground.couple()) + @others_energy),
    millivolts: max(0, voltage.supply_millivolts - loss),
  }
}

// The decibels or the volts that there are to spare, whichever is less.
pub fn Outcome.margin(self) -> F64 {
  min(noise.quiet_decibels - @decibels, F64(@millivolts - voltage.good_millivolts) / 1000.0)
}

// This is at least 0 where a spot suits both, and is clear of the canopies, people and paths.
pub fn Siting.margin(self, at: Spot) -> F64 {
  var least = @outcome(at).margin()
  for canopy in @ground.canopies {
    least = min(least, geometry.metres(canopy.bounds().distance_to(at) - fume_clearance))
  }

  for person in @people {
    least = min(least, geometry.metres(person.distance_to(at) - fume_clearance))
  }

  for path in @ground.paths {
    least = min(least, geometry.metres(path.distance_to(at) - path_clearance))
  }

  least
}

// Of the spots on a grid that suit, this has the fewest crossings, and then the most to spare.
pub fn Siting.best_spot(self) -> Point? {
  field = @ground.bounds()
  var best: (Point, Int, F64)? = none
  for column in 0..=50 {
    for row in 0..=30 {
      point = @ground.snap(Spot {
        x: fence_clearance + (field.right - 2.0 * fence_clearance) * F64(column) / 50.0,
        y: fence_clearance + (field.bottom - 2.0 * fence_clearance) * F64(row) / 30.0,
      })

      if @margin(point.spot()) < 0.0 { continue }
      ramps = @branches.sum(it => crossings.crossings([point, it.anchor], @ground.paths).size)
      spare = @outcome(point.spot()).margin()
      if best is some((_, fewest, most))
          and (ramps > fewest or (ramps == fewest and spare <= most)) {
        continue
      }

      best = (point, ramps, spare)
    }
  }

  best.map(it => it.0)
}

// The outcomes on the straight line from the couple, through `through`, to the fence.
pub fn Siting.outward(self, through: Spot) -> List<Outcome> {
  couple = @ground.couple()
  distance = couple.distance_to(through)
  if distance == 0.0 { return [] }
  var outcomes = List<Outcome>()
  for step in 1..=300 {
    at = couple.toward(through, F64(step * geometry.per_metre) / distance)
    if not @ground.bounds().contains(at) { break }
    outcomes.push(@outcome(at))
  }

  outcomes
}
