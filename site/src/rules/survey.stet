// Everything that the page shows about a plan, worked out once.
import ./catalog { Crew, Housing }
import ./crossings { Stretch, crossings }
import ./equipment { Equipment, Id }
import ./fuel
import ./geometry { Point }
import ./load { CableCheck, Sizing }
import ./network { Network }
import ./noise { Engine }
import ./plan { Plan }
import ./voltage { Grade }

pub data Supply { key id: Id, name: Text, housing: Housing, sizing: Sizing, litres: Int }

// A cable as it's laid. Its tag, such as C3, is how the map and the lists refer to it. It's
// rented as `pieces`, which come to `metres`.
pub data Run {
  key to: Id,
  from: Id,
  tag: Text,
  line: List<Point>,
  needed_metres: Size,
  pieces: List<Size>,
  metres: Int,
  check: CableCheck,
  loss_millivolts: Int,
  source: Id?,
  crossings: List<Stretch>,
}

// A piece of equipment, and the power that reaches it. Only a powered motor has a starting voltage.
pub data Station {
  key id: Id,
  equipment: Equipment,
  source: Id?,
  millivolts: Int?,
  starting_millivolts: Int?,
}

pub data Survey {
  supplies: List<Supply>,
  runs: List<Run>,
  stations: List<Station>,
  engines: List<Engine>,
  decibels: F64?,  // This is at the couple's table, and is none if there's no generator.
}

pub fn Survey.of(plan: Plan) -> Survey {
  spec network = plan.network

  // It has each generator once, sized for all that it feeds.
  claim every id: Id {
    result.supplies.count(it => it.id == id) == Int(network.is_generator(id))
  }

  claim every it in result.supplies {
    network.equipment.get(it.id) is some(equipment)
      and equipment.kind is :generator(generator)
      and it.name == equipment.name
      and it.housing == generator.housing
      and it.sizing == load.size_generator(network, it.id, generator.frame)
      and it.litres
        == fuel.litres(it.sizing.frame, fuel.watts_fed(network, it.id), plan.quote.hours)
  }

  // It has each cable once, checked against all that's downstream.
  claim is_permutation(result.runs.map(it => it.to), network.wiring.feeds.keys())
  claim every it in result.runs {
    it.from == network.wiring.feeder_of(it.to)
      and it.source == network.source_of(it.to)
      and it.check == load.check_cable(network, it.to)
      and it.line == network.line_to(it.to)
      and it.needed_metres == voltage.needed_metres(plan, it.to)
      and it.pieces == plan.quote.stock().pieces_for(it.needed_metres)
      and it.metres == voltage.cable_metres(plan, it.to)
      and it.loss_millivolts == voltage.loss_in_cable(plan, it.to)
      and identical(it.crossings, crossings(it.line, plan.ground.paths))
  }

  // No two cables have the same tag.
  claim every i, it in result.runs { it.tag == "C{i + 1}" }

  // It has each piece of equipment once, with its generator and its voltages.
  claim result.stations.map(it => it.id) == network.equipment.keys()
  claim every it in result.stations {
    it.equipment == network.equipment.get(it.id)
      and it.source == network.source_of(it.id)
      and it.millivolts == voltage.millivolts_at(plan, it.id)
      and it.starting_millivolts == voltage.starting_millivolts_at(plan, it.id)
  }

  claim (result.decibels is none) == result.supplies.is_empty()

  engines = noise.engines(plan.network)
  Survey {
    supplies: supplies(plan),
    runs: runs(plan),
    stations: stations(plan),
    decibels: if engines.is_empty() {
      none
    } else {
      noise.decibels_at(engines, plan.ground.couple())
    },
    engines,
  }
}

fn supplies(plan: Plan) -> List<Supply> {
  network = plan.network
  network.equipment.filter_map((id, it) => {
    :generator(generator) = it.kind else return none
    sizing = load.size_generator(network, id, generator.frame)
    litres = fuel.litres(sizing.frame, fuel.watts_fed(network, id), plan.quote.hours)
    Supply { id, name: it.name, housing: generator.housing, sizing, litres }
  })
}

fn stations(plan: Plan) -> List<Station> {
  network = plan.network
  network.equipment.keys().map(id => Station {
    id,
    equipment: network.equipment[id],
    source: network.source_of(id),
    millivolts: voltage.millivolts_at(plan, id),
    starting_millivolts: voltage.starting_millivolts_at(plan, id),
  })
}

// The cables are numbered circuit by circuit, from each generator outward.
fn runs(plan: Plan) -> List<Run> {
  claim is_permutation(result.map(it => it.to), plan.network.wiring.feeds.keys())

  wiring = plan.network.wiring
  ends = wiring.feeds.keys().sorted_by(to => wiring.upstream_of(to) + [to])
  List.filled_by(ends.size, index => run_to(plan, ends[index], "C{index + 1}"))
}

fn run_to(plan: Plan, to: Id, tag: Str) -> Run {
  network = plan.network
  line = network.line_to(to)
  needed_metres = voltage.needed_metres(plan, to)
  Run {
    to,
    from: network.wiring.feeds[to].cable.from,
    tag,
    needed_metres,
    pieces: plan.quote.stock().pieces_for(needed_metres),
    metres: voltage.cable_metres(plan, to),
    check: load.check_cable(network, to),
    loss_millivolts: voltage.loss_in_cable(plan, to),
    source: network.source_of(to),
    crossings: crossings(line, plan.ground.paths),
    line,
  }
}

pub fn Survey.station(self, id: Id) -> Station? { @stations.first_where(it => it.id == id) }

pub fn Survey.supply(self, id: Id) -> Supply? { @supplies.first_where(it => it.id == id) }

pub fn Survey.run_to(self, to: Id) -> Run? { @runs.first_where(it => it.to == to) }

pub fn Survey.name_of(self, id: Id) -> Text { @station(id)?.equipment.name else "" }

// Such as "50 m", or "60 m (50 + 10)".
pub fn Run.length(self) -> Text {
  if @pieces.size == 1 { return "{@metres} m" }
  "{@metres} m ({@pieces.map(it => "{it}").join(" + ")})"
}

pub fn Run.ramp_metres(self) -> Int {
  // There's enough for any one crossing, with some left for each of the others.
  claim every it in @crossings { result >= it.ramp_metres() + @crossings.size - 1 }

  @crossings.sum(it => it.ramp_metres())
}

// This goes by the running voltage alone.
pub fn Station.grade(self) -> Grade {
  claim (result == :good) == (@millivolts is some(it) and it >= 218_500)
  claim (result != :bad) == (@millivolts is some(it) and it >= 207_000)

  @millivolts.map(voltage.grade) else :bad
}

pub fn Station.is_hard_to_start(self) -> Bool {
  claim result == (@starting_millivolts is some(it) and it < 195_500)

  @starting_millivolts is some(it) and it < voltage.least_starting_millivolts
}

pub spec fn Station.is_in(self, crew: Crew) -> Bool {
  @equipment.kind is :appliance(it) and it.model.crew == crew
}

// How a crew is served: which of its appliances gets the least, how many get nothing, and which is
// the worst of any that are hard to start.
pub data Reading { weakest: Station?, unpowered: Int, hard_to_start: Station? }

pub fn Survey.reading(self, crew: Crew) -> Reading {
  claim result.unpowered == @stations.count(it => it.is_in(crew) and it.millivolts is none)
  claim if result.weakest is some(it) {
    @stations.has(it)
      and it.is_in(crew)
      and it.millivolts is not none
      and result.millivolts() == it.millivolts
  }

  claim if result.hard_to_start is some(it) {
    @stations.has(it) and it.is_in(crew) and it.is_hard_to_start()
  }

  // A meter never shows more than any of its crew gets, and is only green if they all have enough.
  claim every it in @stations {
    if it.is_in(crew) and it.millivolts is some(gets) {
      result.millivolts() is some(shown) and shown <= gets
    }
  }

  claim every it in @stations {
    if it.is_in(crew) and result.grade() == :good {
      it.grade() == :good and not it.is_hard_to_start()
    }
  }

  members =
    @stations.filter(it => it.equipment.kind is :appliance(kind) and kind.model.crew == crew)
  powered = members.filter(it => it.millivolts is not none)
  Reading {
    weakest: powered.min_by(it => it.millivolts else 0),
    unpowered: members.size - powered.size,
    hard_to_start: members
      .filter(it => it.is_hard_to_start())
      .min_by(it => it.starting_millivolts else 0),
  }
}

pub fn Reading.millivolts(self) -> Int? { try @weakest?.millivolts }

// It's none for a crew that has no appliances.
pub fn Reading.grade(self) -> Grade? {
  if @unpowered > 0 or @hard_to_start is not none { :bad } else { @weakest?.grade() }
}
