// The fixes that the Checks offer: when each one would work, and what it does to a plan.
import ./equipment { Equipment, Generator, Id }
import ./load
import ./network { Network }
import ./plan { Plan }
import ./voltage

// A cable or a generator is resized by putting it back on Auto.
pub type Remedy = thicken(Id, Need) | resize_cable(Id) | resize_generator(Id)

// What an appliance needs enough voltage for.
pub type Need = running | starting

table Need.least_millivolts(self) -> Int {
  :running  => voltage.good_millivolts
  :starting => voltage.least_starting_millivolts
}

// What the cables that lead to the appliance then carry, beyond their running load.
fn Need.surge_va(self, appliance: Equipment) -> Size {
  if self == :starting { appliance.surge_va() } else { 0 }
}

// It's offered if the thickest cables would do. That's asked at each frame of a drag, so no other
// sizes are tried.
pub fn for_low_voltage(plan: Plan, id: Id, need: Need) -> Remedy? {
  surge_va = need.surge_va(try plan.network.equipment.get(id))
  loss = route_to(plan.network, id).sum(to => {
    va = load.load_va(plan.network, to) + surge_va
    voltage.loss_millivolts(va, :mm_35, voltage.cable_metres(plan, to))
  })

  if voltage.supply_millivolts - loss < need.least_millivolts() { none } else { :thicken(id, need) }
}

pub fn for_overloaded_cable(to: Id, load_va: Int) -> Remedy? {
  if load.can_carry(:mm_35, load_va) { :resize_cable(to) } else { none }
}

pub fn for_small_generator(network: Network, id: Id) -> Remedy? {
  if load.size_generator(network, id, none).is_too_small() { none } else { :resize_generator(id) }
}

// Each cable has the same ends and the same bends in both, whatever its size.
spec fn are_laid_alike(one: Network, other: Network) -> Bool {
  every to: Id {
    one.wiring.feeder_of(to) == other.wiring.feeder_of(to)
      and one.wiring.cable_to(to)?.bends == other.wiring.cable_to(to)?.bends
  }
}

pub fn Remedy.apply(self, edit plan: Plan) {
  // A remedy can't make a fault go away by unplugging, moving or lightening anything.
  claim identical(plan, Plan { ..old plan, network: plan.network })
  claim are_laid_alike(plan.network, old plan.network)
  claim if self is :resize_generator(id) {
    plan.network.differs_only_at(old plan.network, id)
  } else {
    identical(plan.network.equipment, old plan.network.equipment)
  }

  // If thicker cable is put in at all, it's enough.
  claim identical(plan, old plan) or match self {
    :thicken(id, :running) => voltage.millivolts_at(plan, id) is some(it) and it >= 218_500
    :thicken(id, :starting) => voltage.starting_millivolts_at(plan, id) is not some(0..=195_499)
    :resize_cable(_) | :resize_generator(_) => true
  }

  match self {
    :thicken(id, need) => if thickened(plan, id, need) is some(better) { plan = better }
    :resize_cable(to) => plan.network.set_gauge(to, none)
    :resize_generator(id) => if plan.network.equipment.get(id)?.kind is some(:generator(it)) {
      plan.network.set_generator(id, Generator { ..it, frame: none })
    }
  }
}

// The cables on the way to `id`, each by what it feeds.
fn route_to(network: Network, id: Id) -> List<Id> {
  (network.wiring.upstream_of(id) + [id]).filter(to => network.wiring.cable_to(to) is not none)
}

// Thickens the cables on the way to `id` a step at a time, always the one that loses most, until
// the need is met. It's none if the thickest cables wouldn't be enough.
fn thickened(plan: Plan, id: Id, need: Need) -> Plan? {
  claim if result is some(better) {
    better.network.source_of(id) is not none
      and plan.network.equipment.get(id) is some(it)
      and 230_000 - voltage.total_loss(better, id, need.surge_va(it)) >= need.least_millivolts()
  }

  claim if result is some(better) {
    identical(better, Plan { ..plan, network: better.network })
      and are_laid_alike(better.network, plan.network)
      and identical(better.network.equipment, plan.network.equipment)
  }

  surge_va = need.surge_va(try plan.network.equipment.get(id))
  route = route_to(plan.network, id)
  var better = copy plan
  while voltage.supply_millivolts - voltage.total_loss(better, id, surge_va)
      < need.least_millivolts() {
    steps = route.filter_map(to => (to, try load.check_cable(better.network, to).gauge.thicker()))
    (to, gauge) = try steps.max_by(((it, _)) => voltage.loss_in_cable(better, it, surge_va))
    better.network.set_gauge(to, gauge)
  }

  if better.network.source_of(id) is none { none } else { better }
}
