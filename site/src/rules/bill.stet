// All that a plan rents, and what it costs.
import ./catalog { Frame, Gauge, Housing }
import ./quote { Naira, Quote, Rate }
import ./survey { Run, Survey }

// A board takes what the cable that feeds it can carry.
pub type Good =
  | generator(Frame, Housing)
  | board(ways: Int, feed: Gauge?)
  | splitter(ways: Int)
  | cable(gauge: Gauge, metres: Size)
  | ramp
  | fuel

pub fn Good.label(self) -> Text {
  claim if self is :generator(frame, _) { result.starts_with("{frame.label} generator") }
  claim if self is :cable(gauge, metres) { result == "{metres} m of {gauge.label} cable" }

  match self {
    :generator(frame, housing) => catalog.generator_label(frame, housing)
    :board(ways, feed) => {
      rating = feed.map(it => ", {it.amps} A") else ""
      "Distribution board, {ways.with_noun("way", "ways")}{rating}"
    }
    :splitter(ways) => "Splitter, {ways} ways"
    :cable(gauge, metres) => "{metres} m of {gauge.label} cable"
    :ramp => "Cable ramp, 1 m long"
    :fuel => "Fuel, 1 litre"
  }
}

pub table Good.rate(self) -> Rate {
  :generator(frame, housing) => :generator(frame, housing)
  :board(_, _)               => :board
  :splitter(_)               => :splitter
  :cable(gauge, _)           => :cable(gauge)
  :ramp                      => :ramp
  :fuel                      => :fuel
}

// What one of them costs.
fn Good.cost(self, quote: Quote) -> Int? {
  price = try quote.price(@rate())
  if self is :cable(_, metres) { price * metres } else { price }
}

// Something that one cable or piece of equipment calls for. `purpose` is its tag or its name.
data Want { good: Good, quantity: Int = 1, purpose: Text }

// Things that are alike share a line, which says what each one is for.
pub data Line { good: Good, quantity: Int, cost_each: Int?, purposes: List<Text> }

pub fn Line.amount(self) -> Int? {
  claim if @cost_each is some(cost) {
    result is some(it) and it == @quantity * cost
  } else {
    result is none
  }

  @quantity * (try @cost_each)
}

spec fn Line.is_charged(self, price: Naira?, times: Int) -> Bool {
  if price is some(naira) {
    @cost_each is some(cost) and cost == naira * times
  } else {
    @cost_each is none
  }
}

pub data Bill { lines: List<Line> }

pub spec fn quantity_in(lines: [Line], good: Good) -> Int {
  lines.sum(it => if it.good == good { it.quantity } else { 0 })
}

spec fn quantity_wanted(wanted: [Want], good: Good) -> Int {
  wanted.sum(it => if it.good == good { it.quantity } else { 0 })
}

pub spec fn pieces_in(runs: [Run], gauge: Gauge, metres: Size) -> Int {
  runs.sum(it => if it.check.gauge == gauge {
    it.pieces.count(piece => piece == metres)
  } else {
    0
  })
}

pub fn Bill.of(survey: Survey, quote: Quote) -> Bill {
  // What's ordered is the size that was checked.
  claim every it in survey.supplies {
    result.lines.any(line => line.good == :generator(it.sizing.frame, it.housing))
  }

  claim every it in survey.runs {
    every piece in it.pieces {
      result.lines.any(line => line.good == :cable(it.check.gauge, piece))
    }
  }

  // It has every piece of cable, and no more, and nothing is on two lines.
  claim every gauge: Gauge {
    every metres: Size {
      quantity_in(result.lines, :cable(gauge, metres)) == pieces_in(survey.runs, gauge, metres)
    }
  }

  claim every good: Good { result.lines.count(it => it.good == good) <= 1 }

  // Each line is charged at the quote's price for that thing, and cable by the metres rented.
  claim every it in result.lines {
    match it.good {
      :generator(frame, housing) => it.is_charged(quote.price(:generator(frame, housing)), 1)
      :board(_, _) => it.is_charged(quote.price(:board), 1)
      :splitter(_) => it.is_charged(quote.price(:splitter), 1)
      :cable(gauge, metres) => it.is_charged(quote.price(:cable(gauge)), metres)
      :ramp => it.is_charged(quote.price(:ramp), 1)
      :fuel => it.is_charged(quote.price(:fuel), 1)
    }
  }

  Bill { lines: tally(wants(survey), quote) }
}

// This leaves out any line that has no price.
pub fn Bill.total(self) -> Int {
  claim result == @lines.sum(it => it.quantity * (it.cost_each else 0))

  @lines.sum(it => it.amount() else 0)
}

pub fn Bill.is_all_priced(self) -> Bool { @lines.all(it => it.cost_each is not none) }

pub fn Bill.has_samples(self, quote: Quote) -> Bool {
  @lines.any(it => quote.is_sample(it.good.rate()))
}

fn tally(wanted: [Want], quote: Quote) -> List<Line> {
  claim every good: Good { quantity_in(result, good) == quantity_wanted(wanted, good) }
  claim every good: Good { result.count(it => it.good == good) <= 1 }
  claim every want in wanted { result.any(it => it.good == want.good) }
  claim every it in result { it.cost_each == it.good.cost(quote) }

  var lines = List<Line>()
  for want in wanted {
    if lines.find_where(it => it.good == want.good) is some(index) {
      lines[index].quantity += want.quantity
      lines[index].purposes.push(want.purpose)
    } else {
      lines.push(Line {
        good: want.good,
        quantity: want.quantity,
        cost_each: want.good.cost(quote),
        purposes: [want.purpose],
      })
    }
  }

  lines
}

fn wants(survey: Survey) -> List<Want> {
  claim every it in survey.runs {
    every piece in it.pieces {
      result.any(want => want.good == :cable(it.check.gauge, piece))
    }
  }

  claim every gauge: Gauge {
    every metres: Size {
      quantity_wanted(result, :cable(gauge, metres)) == pieces_in(survey.runs, gauge, metres)
    }
  }

  equipment = generators(survey) + boards(survey) + splitters(survey)
  extras = ramps(survey.runs) + fuel(survey)
  prove every good: Good {
    if good is :cable(_, _) {
      quantity_wanted(equipment, good) == 0 and quantity_wanted(extras, good) == 0
    }
  }

  equipment + cables(survey.runs) + extras
}

fn generators(survey: Survey) -> List<Want> {
  claim every it in result { it.good is :generator(_, _) }

  survey.supplies.map(it => Want {
    good: :generator(it.sizing.frame, it.housing),
    purpose: it.name,
  })
}

// A board has a way for each cable that leaves it.
fn boards(survey: Survey) -> List<Want> {
  claim every it in result { it.good is :board(_, _) }

  survey.stations.filter_map(it => {
    if it.equipment.kind is not :board { return none }
    ways = max(1, survey.runs.count(run => run.from == it.id))
    Want { good: :board(ways, survey.run_to(it.id)?.check.gauge), purpose: it.equipment.name }
  })
}

// A splitter has a way for each cable that leaves, and an appliance needs one more for itself.
fn splitters(survey: Survey) -> List<Want> {
  claim every it in result { it.good is :splitter(_) }

  survey.stations.filter_map(it => {
    ways = survey.runs.count(run => run.from == it.id) + Int(it.equipment.is_appliance())
    if it.equipment.kind is :board or ways < 2 { return none }
    Want { good: :splitter(ways), purpose: it.equipment.name }
  })
}

// The thickest come first, and then the longest.
fn cables(runs: [Run]) -> List<Want> {
  claim every it in runs {
    every piece in it.pieces {
      result.any(want => want.good == :cable(it.check.gauge, piece))
    }
  }

  claim every gauge: Gauge {
    every metres: Size {
      quantity_wanted(result, :cable(gauge, metres)) == pieces_in(runs, gauge, metres)
    }
  }

  runs
    .flat_map(it => it.pieces.map(metres => Want {
      good: :cable(it.check.gauge, metres),
      purpose: it.tag,
    }))
    .sorted_by(it => if it.good is :cable(gauge, metres) { (-Int(gauge), -metres) } else { (0, 0) })
}

fn ramps(runs: [Run]) -> List<Want> {
  claim every it in result { it.good is :ramp }

  runs
    .filter(it => not it.crossings.is_empty())
    .map(it => Want { good: :ramp, quantity: it.ramp_metres(), purpose: it.tag })
}

fn fuel(survey: Survey) -> List<Want> {
  claim every it in result { it.good is :fuel }

  survey.supplies.map(it => Want { good: :fuel, quantity: it.litres, purpose: it.name })
}
