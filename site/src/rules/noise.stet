// How loud the generators are, in dB(A), over open ground with nothing in the way.
import ./geometry { Spot }
import ./load
import ./network { Network }
import ./voltage { Grade }

// People can talk easily up to the first of these, and have to shout above the second.
pub const quiet_decibels = 60.0
pub const loud_decibels = 65.0

// The catalog's figures are for 7 m away. They mean nothing within a metre of the engine.
const rated_distance = 70.0
const least_distance = 10.0

// `energy` is on a plain scale, so that it can be added up.
pub data Engine { id: Int, at: Spot, energy: F64 }

pub fn engines(network: Network) -> List<Engine> {
  network.equipment.filter_map((id, it) => {
    :generator(generator) = it.kind else return none
    frame = load.size_generator(network, id, generator.frame).frame
    rated = frame.decibels - generator.housing.decibels_saved
    Engine { id, at: it.at.spot(), energy: 10.0.pow(F64(rated) / 10.0) }
  })
}

// Sound spreads out, so twice as far away there's a quarter of its energy, or 6 dB less.
pub fn spread(energy: F64, distance: F64) -> F64 {
  nearness = rated_distance / max(distance, least_distance)
  energy * nearness * nearness
}

pub fn Engine.energy_at(self, spot: Spot) -> F64 { spread(@energy, @at.distance_to(spot)) }

pub fn decibels(energy: F64) -> F64 { 10.0 * energy.log10() }

pub fn decibels_at(engines: [Engine], spot: Spot) -> F64 {
  decibels(engines.sum(engine => engine.energy_at(spot)))
}

// A level is judged as it's shown, to a tenth of a decibel.
pub fn grade(level: F64) -> Grade {
  if level.round_to(1) <= quiet_decibels { return :good }
  if level.round_to(1) <= loud_decibels { :warning } else { :bad }
}
