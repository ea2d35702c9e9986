// What the rental firm offers, and what the committee wants of it.
import json { Json }
import ./catalog { Frame, Gauge, Housing }
import ./stock { Lengths, Stock }

pub type Hours = Int where 1 <= it <= 24
pub type Naira = Int where 0 <= it <= 100_000_000

// What a price is for. Cable and ramp go by the metre, and fuel by the litre.
pub type Rate = generator(Frame, Housing) | cable(Gauge) | board | splitter | ramp | fuel
pub Rate is Json

pub fn Rate.every_one() -> List<Rate> {
  claim every rate: Rate { result.has(rate) }

  Frame.all.flat_map(frame => Housing.all.map(housing => Rate.generator(frame, housing)))
    + Gauge.all.map(gauge => Rate.cable(gauge))
    + [Rate.board, :splitter, :ramp, :fuel]
}

pub fn Rate.label(self) -> Text {
  match self {
    :generator(frame, housing) => catalog.generator_label(frame, housing)
    :cable(gauge) => "A metre of {gauge.label} cable"
    :board => "Any board"
    :splitter => "Any splitter"
    :ramp => "A metre of ramp"
    :fuel => "A litre of fuel"
  }
}

// A sample comes with the example, and is no firm's price.
pub data Price is Json { naira: Naira, is_sample: Bool = false }

// With no `lengths`, cable is rented by the metre.
pub data Quote is Json {
  lengths: Lengths = [],
  hours: Hours = 8,
  prices: Map<Rate, Price> = Map(),
  budget: Naira? = none,
}

pub fn Quote.stock(self) -> Stock { Stock.of(@lengths) }

pub fn Quote.price(self, rate: Rate) -> Naira? { @prices.get(rate)?.naira }

pub fn Quote.is_sample(self, rate: Rate) -> Bool { @prices.get(rate) is some(it) and it.is_sample }

pub fn Quote.set_price(edit self, rate: Rate, naira: Naira?) {
  claim @price(rate) == naira and not @is_sample(rate)
  claim every other: Rate {
    other == rate or @prices.get(other) == (old @prices).get(other)
  }

  if naira is some(it) {
    @prices[rate] = Price { naira: it }
  } else {
    _ = @prices.swap_remove(rate)
  }
}

pub fn Quote.clear_samples(edit self) {
  // Every sample goes, and no price of the firm's.
  claim every rate: Rate {
    @price(rate) == if old @is_sample(rate) { none } else { old @price(rate) }
  }

  @prices.retain((_, it) => not it.is_sample)
}
