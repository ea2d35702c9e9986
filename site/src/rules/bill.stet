// All that a plan rents, and what it costs.
import ./catalog { Frame, Gauge, Housing }
import ./quote { Quote, Rate }
import ./survey { Run, Station, Survey }

// A board takes what the cable that feeds it can carry.
pub type Good =
  | generator(Frame, Housing)
  | board(ways: Int, feed: Gauge?)
  | splitter(ways: Int)
  | cable(gauge: Gauge, metres: Size)
  | ramp
  | fuel

pub fn Good.label(self) -> Text {
  claim if self is :generator(frame, _) { result.starts_with("{frame.label} generator") }
  claim if self is :cable(gauge, metres) { result == "{metres} m of {gauge.label} cable" }

  match self {
    :generator(frame, housing) => "{frame.label} generator, {housing.label.lower_ascii()}"
    :board(ways, feed) => {
      rating = feed.map(it => ", {it.amps} A") else ""
      "Distribution board, {ways.with_noun("way", "ways")}{rating}"
    }
    :splitter(ways) => "Splitter, {ways} ways"
    :cable(gauge, metres) => "{metres} m of {gauge.label} cable"
    :ramp => "Cable ramp, 1 m long"
    :fuel => "Fuel, 1 litre"
  }
}

pub table Good.rate(self) -> Rate {
  :generator(frame, housing) => :generator(frame, housing)
  :board(_, _)               => :board
  :splitter(_)               => :splitter
  :cable(gauge, _)           => :cable(gauge)
  :ramp                      => :ramp
  :fuel                      => :fuel
}

// What one of them costs.
fn Good.cost(self, quote: Quote) -> Int? {
  price = try quote.price(@rate())
  if self is :cable(_, metres) { price * metres } else { price }
}

// Something that one cable or piece of equipment calls for. `purpose` is its tag or its name.
data Want { good: Good, quantity: Int = 1, purpose: Text }

// Things that are alike share a line, which says what each one is for.
pub data Line { good: Good, quantity: Int, cost_each: Int?, purposes: List<Text> }

pub fn Line.amount(self) -> Int? { @quantity * (try @cost_each) }

pub data Bill { lines: List<Line> }

pub fn Bill.of(survey: Survey, quote: Quote) -> Bill {
  // What's ordered is the size that was checked.
  claim every it in survey.supplies {
    result.lines.any(line => line.good == :generator(it.sizing.frame, it.housing))
  }

  claim every it in survey.runs {
    every piece in it.pieces {
      result.lines.any(line => line.good == :cable(it.check.gauge, piece))
    }
  }

  Bill { lines: tally(wants(survey), quote) }
}

// This leaves out any line that has no price.
pub fn Bill.total(self) -> Int { @lines.sum(it => it.amount() else 0) }

pub fn Bill.is_all_priced(self) -> Bool { @lines.all(it => it.cost_each is not none) }

pub fn Bill.has_samples(self, quote: Quote) -> Bool {
  @lines.any(it => quote.is_sample(it.good.rate()))
}

fn tally(wanted: [Want], quote: Quote) -> List<Line> {
  var lines = List<Line>()
  for want in wanted {
    if lines.find_where(it => it.good == want.good) is some(index) {
      lines[index].quantity += want.quantity
      lines[index].purposes.push(want.purpose)
    } else {
      lines.push(Line {
        good: want.good,
        quantity: want.quantity,
        cost_each: want.good.cost(quote),
        purposes: [want.purpose],
      })
    }
  }

  lines
}

fn wants(survey: Survey) -> List<Want> {
  generators(survey)
    + boards(survey)
    + splitters(survey)
    + cables(survey.runs)
    + ramps(survey.runs)
    + fuel(survey)
}

fn generators(survey: Survey) -> List<Want> {
  survey.supplies.map(it => Want {
    good: :generator(it.sizing.frame, it.housing),
    purpose: it.name,
  })
}

// A board has a way for each cable that leaves it.
fn boards(survey: Survey) -> List<Want> {
  survey.stations.filter_map(it => {
    if it.equipment.kind is not :board { return none }
    ways = max(1, survey.runs.count(run => run.from == it.id))
    Want { good: :board(ways, survey.run_to(it.id)?.check.gauge), purpose: it.equipment.name }
  })
}

// A splitter has a way for each cable that leaves, and an appliance needs one more for itself.
fn splitters(survey: Survey) -> List<Want> {
  survey.stations.filter_map(it => {
    ways = survey.runs.count(run => run.from == it.id) + Int(it.equipment.is_appliance())
    if it.equipment.kind is :board or ways < 2 { return none }
    Want { good: :splitter(ways), purpose: it.equipment.name }
  })
}

// The thickest come first, and then the longest.
fn cables(runs: [Run]) -> List<Want> {
  runs
    .flat_map(it => it.pieces.map(metres => Want {
      good: :cable(it.check.gauge, metres),
      purpose: it.tag,
    }))
    .sorted_by(it => if it.good is :cable(gauge, metres) { (-Int(gauge), -metres) } else { (0, 0) })
}

fn ramps(runs: [Run]) -> List<Want> {
  runs
    .filter(it => not it.crossings.is_empty())
    .map(it => Want { good: :ramp, quantity: it.ramp_metres(), purpose: it.tag })
}

fn fuel(survey: Survey) -> List<Want> {
  survey.supplies.map(it => Want { good: :fuel, quantity: it.litres, purpose: it.name })
}
