// The voltage that's left at the far end of each cable, with everything running, and as a motor
// starts. It's worked out in whole millivolts, and each cable's loss is rounded up.
import ./catalog { Gauge }
import ./equipment { Id }
import ./geometry
import ./load { check_cable, supply_volts }
import ./plan { Plan }

pub const supply_millivolts = supply_volts * 1000

// A loss of up to 5% is the usual target. Beyond 10%, motors stall and overheat.
pub const good_millivolts = 218_500
pub const least_millivolts = 207_000

// A motor may not start if the voltage dips by more than 15%.
pub const least_starting_millivolts = 195_500

// Each cable is this much longer than its line on the ground, to reach its sockets.
pub const slack_metres = 3

pub type Grade = good | warning | bad

pub fn grade(millivolts: Int) -> Grade {
  if millivolts >= good_millivolts { return :good }
  if millivolts >= least_millivolts { :warning } else { :bad }
}

// The cable that's needed for a line of this length on the ground.
pub fn metres_to_reach(length: F64) -> Size {
  geometry.metres(length).ceil().to_int_clamped(0, 1 << 32) + slack_metres
}

pub fn needed_metres(plan: Plan, to: Id) -> Size {
  metres_to_reach(geometry.length_of(plan.network.line_to(to)))
}

// The whole length that's rented, all of which loses voltage.
pub fn cable_metres(plan: Plan, to: Id) -> Size {
  plan.quote.stock().metres_for(needed_metres(plan, to))
}

// Ohm's law: the current, which is `va / 230`, times the cable's resistance.
pub fn loss_millivolts(va: Int, gauge: Gauge, metres: Size) -> Int {
  claim result * 230_000 >= va * gauge.microhms * metres > (result - 1) * 230_000

  (va * gauge.microhms * metres).ceil_div(supply_millivolts)
}

// The loss in the cable to `to`, which is nothing if it has none. A surge adds to the cable's load,
// but doesn't change its size.
pub fn loss_in_cable(plan: Plan, to: Id, surge_va: Size = 0) -> Int {
  spec checked = check_cable(plan.network, to)
  claim if plan.network.wiring.cable_to(to) is not none {
    result == loss_millivolts(checked.load_va + surge_va, checked.gauge, cable_metres(plan, to))
  }

  claim result >= 0

  if plan.network.wiring.cable_to(to) is none { return 0 }
  check = check_cable(plan.network, to)
  loss_millivolts(check.load_va + surge_va, check.gauge, cable_metres(plan, to))
}

// The loss in all the cables between `id` and the head of its circuit.
pub fn total_loss(plan: Plan, id: Id, surge_va: Size = 0) -> Int {
  claim result >= 0

  plan.network.wiring.upstream_of(id).sum(to => loss_in_cable(plan, to, surge_va))
    + loss_in_cable(plan, id, surge_va)
}

pub fn millivolts_at(plan: Plan, id: Id) -> Int? {
  claim (result is none) == (plan.network.source_of(id) is none)
  claim if result is some(millivolts) { millivolts == max(0, 230_000 - total_loss(plan, id)) }

  if plan.network.source_of(id) is none { return none }
  max(0, supply_millivolts - total_loss(plan, id))
}

// What a motor gets as it starts, while all else runs. It's none for anything but a powered motor.
pub fn starting_millivolts_at(plan: Plan, id: Id) -> Int? {
  spec surge = plan.network.equipment.get(id)?.surge_va() else 0
  claim (result is none) == (surge == 0 or plan.network.source_of(id) is none)
  claim if result is some(millivolts) {
    millivolts == max(0, 230_000 - total_loss(plan, id, surge))
  }

  surge_va = try plan.network.equipment.get(id)?.surge_va()
  if surge_va == 0 or plan.network.source_of(id) is none { return none }
  max(0, supply_millivolts - total_loss(plan, id, surge_va))
}

pub proof fn each_cable_takes_its_loss(plan: Plan, from: Id, to: Id, surge_va: Size) {
  require plan.network.wiring.feeder_of(to) == from
  claim total_loss(plan, to, surge_va)
    == total_loss(plan, from, surge_va) + loss_in_cable(plan, to, surge_va)
  claim total_loss(plan, to) == total_loss(plan, from) + loss_in_cable(plan, to)
  claim if millivolts_at(plan, to) is some(far) {
    millivolts_at(plan, from) is some(near) and far <= near
  }

  prove plan.network.wiring.upstream_of(to) == plan.network.wiring.upstream_of(from) + [from]

  sum_join(plan.network.wiring.upstream_of(from), [from], it => loss_in_cable(plan, it, surge_va))
  sum_join(plan.network.wiring.upstream_of(from), [from], it => loss_in_cable(plan, it, 0))
}

pub proof fn longer_cable_never_loses_less(va: Size, gauge: Gauge, short: Size, long: Size) {
  require short <= long
  claim loss_millivolts(va, gauge, short) <= loss_millivolts(va, gauge, long)
}

pub proof fn a_generator_gives_230_volts(plan: Plan, id: Id, surge_va: Size) {
  require plan.network.is_generator(id)
  claim total_loss(plan, id, surge_va) == 0
  claim millivolts_at(plan, id) == 230_000
}
