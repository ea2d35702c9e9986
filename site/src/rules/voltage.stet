// The voltage that's left at the far end of each cable, with everything running, and as a motor
// starts. It's worked out in whole millivolts, and each cable's loss is rounded up.
import ./catalog { Gauge }
import ./equipment { Id }
import ./geometry
import ./load { check_cable, supply_volts }
import ./network { Network }

pub const supply_millivolts = supply_volts * 1000

// A loss of up to 5% is the usual target. Beyond 10%, motors stall and overheat.
pub const good_millivolts = 218_500
pub const least_millivolts = 207_000

// A motor may not start if the voltage dips by more than 15%.
pub const least_starting_millivolts = 195_500

// Each cable is this much longer than its line on the ground, to reach its sockets.
pub const slack_metres = 3

pub type Grade = good | warning | bad

pub fn grade(millivolts: Int) -> Grade {
  if millivolts >= good_millivolts { return :good }
  if millivolts >= least_millivolts { :warning } else { :bad }
}

// The cable to rent for a line of this length on the ground.
pub fn metres_to_rent(length: F64) -> Size {
  geometry.metres(length).ceil().to_int_clamped(0, 1 << 32) + slack_metres
}

pub fn cable_metres(network: Network, to: Id) -> Size {
  metres_to_rent(geometry.length_of(network.line_to(to)))
}

// Ohm's law: the current, which is `va / 230`, times the cable's resistance.
pub fn loss_millivolts(va: Int, gauge: Gauge, metres: Size) -> Int {
  claim result * 230_000 >= va * gauge.microhms * metres > (result - 1) * 230_000

  (va * gauge.microhms * metres).ceil_div(supply_millivolts)
}

// The loss in the cable to `to`, which is nothing if it has none. A surge adds to the cable's load,
// but doesn't change its size.
pub fn loss_in_cable(network: Network, to: Id, surge_va: Size = 0) -> Int {
  spec checked = check_cable(network, to)
  claim if network.wiring.cable_to(to) is not none {
    result == loss_millivolts(checked.load_va + surge_va, checked.gauge, cable_metres(network, to))
  }

  claim result >= 0

  if network.wiring.cable_to(to) is none { return 0 }
  check = check_cable(network, to)
  loss_millivolts(check.load_va + surge_va, check.gauge, cable_metres(network, to))
}

// The loss in all the cables between `id` and the head of its circuit.
pub fn total_loss(network: Network, id: Id, surge_va: Size = 0) -> Int {
  claim result >= 0

  network.wiring.upstream_of(id).sum(to => loss_in_cable(network, to, surge_va))
    + loss_in_cable(network, id, surge_va)
}

pub fn millivolts_at(network: Network, id: Id) -> Int? {
  claim (result is none) == (network.source_of(id) is none)
  claim if result is some(millivolts) { millivolts == max(0, 230_000 - total_loss(network, id)) }

  if network.source_of(id) is none { return none }
  max(0, supply_millivolts - total_loss(network, id))
}

// What a motor gets as it starts, while all else runs. It's none for anything but a powered motor.
pub fn starting_millivolts_at(network: Network, id: Id) -> Int? {
  spec surge = network.equipment.get(id)?.surge_va() else 0
  claim (result is none) == (surge == 0 or network.source_of(id) is none)
  claim if result is some(millivolts) {
    millivolts == max(0, 230_000 - total_loss(network, id, surge))
  }

  surge_va = try network.equipment.get(id)?.surge_va()
  if surge_va == 0 or network.source_of(id) is none { return none }
  max(0, supply_millivolts - total_loss(network, id, surge_va))
}

pub proof fn each_cable_takes_its_loss(network: Network, from: Id, to: Id, surge_va: Size) {
  require network.wiring.feeder_of(to) == from
  claim total_loss(network, to, surge_va)
    == total_loss(network, from, surge_va) + loss_in_cable(network, to, surge_va)
  claim total_loss(network, to) == total_loss(network, from) + loss_in_cable(network, to)
  claim if millivolts_at(network, to) is some(far) {
    millivolts_at(network, from) is some(near) and far <= near
  }
}

pub proof fn longer_cable_never_loses_less(va: Size, gauge: Gauge, short: Size, long: Size) {
  require short <= long
  claim loss_millivolts(va, gauge, short) <= loss_millivolts(va, gauge, long)
}

pub proof fn a_generator_gives_230_volts(network: Network, id: Id, surge_va: Size) {
  require network.is_generator(id)
  claim total_loss(network, id, surge_va) == 0
  claim millivolts_at(network, id) == 230_000
}
