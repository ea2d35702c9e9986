// What each cable and generator has to carry, and how large it must be to do so. Volt-amps are
// simply added, which errs on the safe side where power factors differ.
import ./catalog { Frame, Gauge }
import ./equipment { Id }
import ./network { Network }

pub const supply_volts = 230

// A generator keeps this percentage of its running load in hand.
pub const reserve_percent = 20

// The running load of `id` and of everything downstream of it.
pub fn load_va(network: Network, id: Id) -> Int {
  claim result == network.equipment.keys().sum(other => {
    if network.wiring.leads(id, other) { network.equipment[other].running_va() } else { 0 }
  })

  claim every other, it in network.equipment {
    not network.wiring.leads(id, other) or it.running_va() <= result
  }

  claim result >= 0

  network.equipment.keys().sum(other => {
    if network.wiring.supplies(id, other) { network.equipment[other].running_va() } else { 0 }
  })
}

pub fn can_carry(gauge: Gauge, va: Int) -> Bool { va <= gauge.amps * supply_volts }

// It's the thickest there is, if none will do.
pub fn thinnest_for(va: Int) -> Gauge { Gauge.all.first_where(it => can_carry(it, va)) else :mm_35 }

pub data CableCheck { load_va: Int, gauge: Gauge, is_overloaded: Bool }

// Checks the cable to `to` against everything downstream of it.
pub fn check_cable(network: Network, to: Id) -> CableCheck {
  spec chosen = network.wiring.cable_to(to)?.gauge
  claim result.load_va == load_va(network, to)
  claim result.is_overloaded == (result.load_va > result.gauge.amps * 230)
  claim chosen is none or result.gauge == chosen

  // A cable that's left to the planner is the thinnest that will do, if any will.
  claim every gauge: Gauge {
    if chosen is none and result.load_va <= gauge.amps * 230 {
      not result.is_overloaded and result.gauge.amps <= gauge.amps
    }
  }

  va = load_va(network, to)
  gauge = network.wiring.cable_to(to)?.gauge else thinnest_for(va)
  CableCheck { load_va: va, gauge, is_overloaded: not can_carry(gauge, va) }
}

// The motor with the largest starting surge among those that `id` feeds.
pub data Surge { motor: Id? = none, va: Int = 0 }

pub fn largest_surge(network: Network, id: Id) -> Surge {
  claim every other, it in network.equipment {
    not network.wiring.leads(id, other) or it.surge_va() <= result.va
  }

  claim if result.motor is some(motor) {
    network.wiring.leads(id, motor) and network.equipment.get(motor)?.surge_va() == result.va
  } else {
    result.va == 0
  }

  var largest = Surge {}
  for other, it in network.equipment {
    if network.wiring.supplies(id, other) and it.surge_va() > largest.va {
      largest = Surge { motor: other, va: it.surge_va() }
    }
  }

  largest
}

pub data Sizing { running_va: Int, surge: Surge, reserve_va: Int, frame: Frame }

pub fn Sizing.needed_va(self) -> Int { @running_va + @surge.va + @reserve_va }

pub fn Sizing.is_too_small(self) -> Bool { @frame.va < @needed_va() }

// Sizes the generator `id`, unless a frame has been `chosen` for it.
pub fn size_generator(network: Network, id: Id, chosen: Frame?) -> Sizing {
  claim result.running_va == load_va(network, id) and result.surge == largest_surge(network, id)
  claim result.reserve_va * 5 >= result.running_va > (result.reserve_va - 1) * 5
  claim chosen is none or result.frame == chosen

  // It needs its running load and a fifth more, and the surge on top of that.
  claim result.is_too_small()
    == (result.frame.va * 5 < load_va(network, id) * 6 + largest_surge(network, id).va * 5)

  // A generator that's left to the planner is the smallest that will do, if any will.
  claim every frame: Frame {
    if chosen is none and result.needed_va() <= frame.va {
      not result.is_too_small() and result.frame.va <= frame.va
    }
  }

  // One that passes can start any of its motors while everything else is running.
  claim every other, it in network.equipment {
    if network.wiring.leads(id, other) and not result.is_too_small() {
      load_va(network, id) + it.surge_va() <= result.frame.va
    }
  }

  running_va = load_va(network, id)
  var sizing = Sizing {
    running_va,
    surge: largest_surge(network, id),
    reserve_va: (running_va * reserve_percent).ceil_div(100),
    frame: :kva_30,
  }

  smallest = Frame.all.first_where(frame => frame.va >= sizing.needed_va()) else Frame.kva_30
  sizing.frame = chosen else smallest
  sizing
}
