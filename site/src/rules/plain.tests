// A plain version of the planner, written from README.md. It shares the catalog's figures with the
// real one, and none of its sums. Positions are in metres, and a piece goes by its index.
import ./catalog { Frame, Gauge, Housing, Model }
import ./equipment { Appliance, Equipment, Generator, Kind }
import ./example
import ./geometry { Point }
import ./helpers { at }
import ./plan { Plan }
import ./quote { Hours, Naira, Quote, Rate }
import ./stock { Length, Lengths }
import ./wiring { Cable }

pub type Across = Int where 0 <= it <= 80
pub type Down = Int where 0 <= it <= 50
pub type Few = Int where 1 <= it <= 4
pub type Role = generator(Frame?, Housing) | board | appliance(Model, Few)

// `back` is how far up the list its feeder is. It has no cable if that's before the list's start.
pub data Piece { role: Role, at: (Across, Down), back: Few, bend: (Across, Down)?, gauge: Gauge? }

// It starts with a generator, so that most of the rest has power.
pub data Layout {
  first: (Frame?, Housing),
  at: (Across, Down),
  rest: List<Piece>,
  lengths: Lengths,
} where rest.size <= 8

pub fn Layout.pieces(self) -> List<Piece> {
  [Piece { role: :generator(@first.0, @first.1), at: @at, back: 1, bend: none, gauge: none }]
    + @rest
}

// A test that calls this is run by the metre, and again with the layout's stock lengths.
pub fn Layout.each_stock(self) -> Lengths {
  if each(false, true) { @lengths } else { [] }
}

// Each piece's id is one more than its index.
pub fn plan_of(pieces: [Piece], lengths: Lengths) -> Plan {
  var plan = Plan.empty()
  plan.quote.lengths = lengths
  for index, piece in pieces {
    kind: Kind = match piece.role {
      :generator(frame, housing) => :generator(Generator { frame, housing })
      :board => :board
      :appliance(model, count) => :appliance(Appliance { ..Appliance.of(model), count })
    }

    plan.network.add(Equipment { name: "P{index}", at: at(piece.at.0, piece.at.1), kind })
  }

  // The far ends are laid first, so that each cable has to bring along all that's below it.
  for index, piece in reverse pieces {
    from = feeder(pieces, index) else continue
    bends: List<Point> = if piece.bend is some((x, y)) { [at(x, y)] } else { [] }
    plan.network.refeed(index + 1, Cable { from: from + 1, bends, gauge: piece.gauge })
  }

  plan
}

pub fn feeder(pieces: [Piece], index: Int) -> Int? {
  piece = pieces[index]
  if piece.role is :generator(_, _) or piece.back > index { none } else { index - piece.back }
}

pub fn source(pieces: [Piece], index: Int) -> Int? {
  if pieces[index].role is :generator(_, _) {
    index
  } else {
    source(pieces, try feeder(pieces, index))
  }
}

fn one_va(model: Model) -> Int { (model.watts * 100).ceil_div(model.power_factor) }

pub fn load(pieces: [Piece], index: Int) -> Int {
  var va = if pieces[index].role is :appliance(model, count) { one_va(model) * count } else { 0 }
  for other in 0..pieces.size {
    if feeder(pieces, other) == index { va += load(pieces, other) }
  }

  va
}

pub fn surge(pieces: [Piece], generator: Int) -> Int {
  var largest = 0
  for index, piece in pieces {
    if piece.role is :appliance(model, _) and source(pieces, index) == generator {
      largest = max(largest, one_va(model) * (model.start_factor - 1))
    }
  }

  largest
}

pub fn needed(pieces: [Piece], generator: Int) -> Int {
  (load(pieces, generator) * 6).ceil_div(5) + surge(pieces, generator)
}

pub fn frame(pieces: [Piece], generator: Int) -> Frame {
  if pieces[generator].role is :generator(some(chosen), _) { return chosen }
  Frame.all.filter(it => it.va >= needed(pieces, generator)).min_by(it => it.va) else :kva_30
}

// It counts up in litres, against hundredths of a millilitre.
pub fn litres(pieces: [Piece], generator: Int, hours: Int) -> Int {
  var hourly = frame(pieces, generator).va * 6, enough = 0
  for index, piece in pieces {
    if piece.role is :appliance(model, count) and source(pieces, index) == generator {
      hourly += model.watts * count * 25
    }
  }

  while enough * 100_000 < hourly * hours { enough += 1 }
  enough
}

pub fn gauge(pieces: [Piece], to: Int) -> Gauge {
  enough = Gauge.all.filter(it => it.amps * 230 >= load(pieces, to))
  pieces[to].gauge else enough.min_by(it => it.amps) else :mm_35
}

pub fn distance(one: (Int, Int), other: (Int, Int)) -> F64 {
  F64((one.0 - other.0).pow(2) + (one.1 - other.1).pow(2)).sqrt()
}

// Adds a piece at a time in every way, and keeps the best way to each total, until some reach.
pub fn cut(lengths: [Length], needed: Size) -> List<Size> {
  if lengths.is_empty() { return [needed] }
  var ways: List<List<Size>> = [[]]
  loop {
    var best = Map<Int, List<Size>>()
    for way in ways {
      for length in lengths {
        longer = (way + [Size(length)]).sorted().reversed()
        if longer > (best.get(longer.sum()) else []) { best[longer.sum()] = longer }
      }
    }

    ways = best.values()
    if ways.filter(it => it.sum() >= needed).min_by(it => it.sum()) is some(way) { return way }
  }
}

pub fn needs(pieces: [Piece], to: Int) -> Int {
  (start, end) = (pieces[feeder(pieces, to) else panic("it has a cable")].at, pieces[to].at)
  bend = pieces[to].bend else start
  (distance(start, bend) + distance(bend, end)).ceil().to_int_clamped() + 3
}

pub fn metres(pieces: [Piece], lengths: [Length], to: Int) -> Int {
  cut(lengths, needs(pieces, to)).sum()
}

pub fn loss(pieces: [Piece], lengths: [Length], to: Int) -> Int {
  (load(pieces, to) * gauge(pieces, to).microhms * metres(pieces, lengths, to)).ceil_div(230 * 1000)
}

pub fn millivolts(pieces: [Piece], lengths: [Length], index: Int) -> Int? {
  if pieces[index].role is :generator(_, _) { return 230_000 }
  above = try millivolts(pieces, lengths, try feeder(pieces, index))
  max(0, above - loss(pieces, lengths, index))
}

// One of its motors starts, while everything else runs.
pub fn starting_millivolts(pieces: [Piece], lengths: [Length], index: Int) -> Int? {
  :appliance(model, _) = pieces[index].role else return none
  if model.start_factor == 1 or source(pieces, index) is none { return none }
  var left = 230_000, to = index
  while feeder(pieces, to) is some(from) {
    va = load(pieces, to) - one_va(model) + one_va(model) * model.start_factor
    left -= (va * gauge(pieces, to).microhms * metres(pieces, lengths, to)).ceil_div(230 * 1000)
    to = from
  }

  max(0, left)
}

// The couple are at (40, 10).
pub fn decibels(pieces: [Piece]) -> F64 {
  var energy = 0.0
  for index, piece in pieces {
    :generator(_, housing) = piece.role else continue
    rated = frame(pieces, index).decibels - if housing == :soundproof { 10 } else { 0 }
    heard = F64(rated) - 20.0 * (max(1.0, distance(piece.at, (40, 10))) / 7.0).log10()
    energy += 10.0.pow(heard / 10.0)
  }

  10.0 * energy.log10()
}

// The couple's canopy is 12 m by 7 m.
pub fn is_by_the_canopy(piece: Piece) -> Bool {
  across = max(0.0, F64(piece.at.0 - 40).abs() - 6.0)
  down = max(0.0, F64(piece.at.1 - 10).abs() - 3.5)
  across * across + down * down < 36.0
}

// Whether someone stands at this piece, with no canopy over them.
pub fn has_someone_in_the_open(piece: Piece) -> Bool {
  is_covered = 34 <= piece.at.0 <= 46 and 7 <= piece.at.1 <= 13
  piece.role is :appliance(model, _) and model is not :cooling_van | :other_motor and not is_covered
}

// A quote, as some changes to a full set of prices.
pub data Offer { hours: Hours, changes: List<(Rate, Naira?)> }

pub fn Offer.quote(self, lengths: Lengths) -> Quote {
  var quote = Quote { ..example.wedding().quote, lengths, hours: @hours }
  for (rate, naira) in @changes { quote.set_price(rate, naira) }
  quote
}

// What each thing on the field costs, if it has a price. Nothing is gathered into lines.
pub fn costs(pieces: [Piece], quote: Quote) -> List<Int?> {
  var charges = List<(Rate, Int)>()
  for index, piece in pieces {
    if feeder(pieces, index) is not none {
      charges.push((:cable(gauge(pieces, index)), metres(pieces, quote.lengths, index)))
    }

    fed = List.filled_by(pieces.size, other => feeder(pieces, other)).count(it => it == index)
    match piece.role {
      :generator(_, housing) => {
        charges.push((:generator(frame(pieces, index), housing), 1))
        charges.push((:fuel, litres(pieces, index, quote.hours)))
        if fed > 1 { charges.push((:splitter, 1)) }
      }
      :board => charges.push((:board, 1))
      :appliance(_, _) => if fed > 0 { charges.push((:splitter, 1)) }
    }
  }

  charges.map(((rate, count)) => quote.prices.get(rate).map(it => it.naira * count))
}
