// What a generator burns.
import ./catalog { Frame }
import ./equipment { Id }
import ./network { Network }
import ./quote { Hours }

// Each hour, it burns this much for each kVA of its size, and for each kW that it feeds.
const millilitres_per_kva = 60
const millilitres_per_kw = 250

pub fn watts_fed(network: Network, id: Id) -> Int {
  claim result == network.equipment.keys().sum(other => {
    if network.wiring.leads(id, other) and network.equipment[other].kind is :appliance(it) {
      it.watts * it.count
    } else {
      0
    }
  })

  network.equipment.keys().sum(other => {
    :appliance(it) = network.equipment[other].kind else return 0
    if network.wiring.supplies(id, other) { it.watts * it.count } else { 0 }
  })
}

pub fn litres(frame: Frame, watts: Int, hours: Hours) -> Int {
  // It's enough, with less than a litre left over.
  claim result * 100_000 >= hours * (6 * frame.va + 25 * watts) > (result - 1) * 100_000

  (hours * (millilitres_per_kva * frame.va + millilitres_per_kw * watts)).ceil_div(1_000_000)
}

expect litres(:kva_20, 2400, 8) == 15 and litres(:kva_20, 2400, 10) == 18
expect litres(:kva_20, 2401, 10) == 19 and litres(:kva_5, 0, 8) == 3
