// The plan that a first visit shows. It's nearly right: the stage generator is too near the couple,
// and the photo booth has been forgotten.
import ./catalog { Frame, Gauge, Model }
import ./equipment { Appliance, Count, Equipment, Generator, Id, Kind }
import ./geometry { Point }
import ./ground { Canopy, Ground, GuestPath, Purpose }
import ./network { Network }
import ./plan { Plan }
import ./quote { Naira, Price, Quote, Rate }
import ./wiring { Cable }

pub fn wedding() -> Plan {
  var network = Network()
  add_stage(edit network)
  add_kitchen(edit network)
  put(edit network, "Photo booth", at(48, 45), many(:other))
  Plan { title: "Adaeze weds Tunde", ground: field(), network, quote: sample_quote() }
}

// These are made up, in round figures.
fn sample_quote() -> Quote {
  var prices: List<(Rate, Naira)> = [
    (:board, 5000), (:splitter, 1500), (:ramp, 2000), (:fuel, 1200),
  ]
  for frame in Frame.all {
    prices.push((:generator(frame, :open), frame.va * 4))
    prices.push((:generator(frame, :soundproof), frame.va * 6))
  }

  for gauge in Gauge.all { prices.push((:cable(gauge), gauge.amps / 5 * 50)) }
  Quote { prices: Map.of(prices, ((rate, naira)) => (rate, Price { naira, is_sample: true })) }
}

fn field() -> Ground {
  canopies = [
    canopy("Couple's table", :couple, at(42, 9)),
    canopy("Band stand", :band, at(25, 18)),
    canopy("Caterers", :caterers, at(67, 18)),
    canopy("Bride's family", :guests, at(29, 37)),
    canopy("Groom's family", :guests, at(54, 37)),
  ]

  aisle = GuestPath { corners: [at(42, 50), at(42, 15)] }
  to_the_food = GuestPath { corners: [at(24, 28), at(62, 28), at(64, 25)] }
  Ground { width: 80, depth: 50, canopies, paths: [aisle, to_the_food] }
}

fn add_stage(edit network: Network) {
  generator = put(edit network, "Stage generator", at(23, 4), soundproof())
  board = put(edit network, "Stage board", at(31, 4), :board)
  network.refeed(board, Cable { from: generator })
  band = put(edit network, "Live band", at(29, 18), many(:live_band))
  network.refeed(band, Cable { from: board })
  lights = put(edit network, "Stage lights", at(21, 18), many(:stage_lights))
  network.refeed(lights, Cable { from: band })
  fans = put(edit network, "Bride's fans", at(34, 37), many(:mist_fan, 6))
  network.refeed(fans, Cable { from: board, bends: [at(34, 14)], gauge: :mm_2_5 })
}

fn add_kitchen(edit network: Network) {
  generator = put(edit network, "Kitchen generator", at(75, 44), soundproof())
  board = put(edit network, "Kitchen board", at(75, 29), :board)
  network.refeed(board, Cable { from: generator })
  van = put(edit network, "Cooling van", at(76, 7), many(:cooling_van))
  network.refeed(van, Cable { from: board, gauge: :mm_4 })
  freezers = put(edit network, "Freezers", at(69, 18), many(:freezer, 3))
  network.refeed(freezers, Cable { from: board })
  fans = put(edit network, "Groom's fans", at(59, 37), many(:mist_fan, 4))
  network.refeed(fans, Cable { from: board, gauge: :mm_2_5 })
  couple_fans = put(edit network, "Couple's fans", at(53, 8), many(:industrial_fan, 2))
  network.refeed(couple_fans, Cable { from: fans, bends: [at(59, 25), at(53, 19)] })
}

fn at(x: Int, y: Int) -> Point {
  Point { x: x * geometry.per_metre, y: y * geometry.per_metre }
}

fn canopy(name: Str, purpose: Purpose, middle: Point) -> Canopy {
  Canopy { ..Canopy.of(purpose, middle), name }
}

fn put(edit network: Network, name: Str, point: Point, kind: Kind) -> ignorable Id {
  network.add(Equipment { name, at: point, kind })
}

fn soundproof() -> Kind { :generator(Generator { housing: :soundproof }) }

fn many(model: Model, count: Count = 1) -> Kind {
  :appliance(Appliance { ..Appliance.of(model), count })
}
