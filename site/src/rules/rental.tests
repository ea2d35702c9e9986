import json
import ./catalog { Gauge, Model }
import ./ground { GuestPath }
import ./helpers { at }
import ./plain { Layout }
import ./stock { Length }
import ./wiring { Cable }

fn list_for(plan: Plan) -> List<Item> { items(Bill.of(Survey.of(plan), plan.quote)) }

fn total_for(plan: Plan) -> Text { total(Bill.of(Survey.of(plan), plan.quote)) }

test "cables that are alike share a line, and a dead one is still rented" {
  var plan = Plan.empty()
  plan.add(:board, at(10, 30))
  for place in [at(17, 30), at(10, 37), at(10, 42)] {
    :equipment(fan) = plan.add(:appliance(:mist_fan), place) else panic("a fan is equipment")
    plan.network.lay(1, fan, [])
  }

  survey = Survey.of(plan)
  expect list_for(plan) == [
    Item {
      quantity: "1",
      item: "Distribution board, 3 ways",
      purpose: "Board",
      amount: "No price",
    },
    Item { quantity: "1", item: "15 m of 1.5 mm² cable", purpose: "C3", amount: "No price" },
    Item { quantity: "2", item: "10 m of 1.5 mm² cable", purpose: "C1, C2", amount: "No price" },
  ]
  expect cable_rows(survey).all(it => it.check == "Not live")
  expect appliance_rows(survey).map(it => it.check) == ["Unpowered", "Unpowered", "Unpowered"]
}

expect list_for(Plan.empty()).is_empty()

// A generator (1) feeds a cooling van (2) through 73 m of 1.5 mm² cable, which loses 30.5 V. The
// cable goes straight over two paths.
fn stretched() -> Plan {
  var plan = Plan.empty()
  plan.add(:generator, at(5, 45))
  plan.add(:appliance(:cooling_van), at(75, 45))
  plan.network.lay(1, 2, []) catch _ { panic("the van can be fed") }
  plan.network.set_gauge(2, :mm_1_5)
  for x in [20, 50] {
    plan.ground.paths.push(GuestPath { corners: [at(x, 30), at(x, 50)] })
  }

  plan
}

test "a cable's row has each thing that's wrong with it" {
  var plan = stretched()
  expect cable_rows(Survey.of(plan))[0].check == "Overloaded, 6 m of ramp"
  plan.add(:board, at(5, 45))
  plan.network.refeed(2, Cable { from: 3, gauge: :mm_1_5 })
  row = cable_rows(Survey.of(plan))[0]
  expect (row.check, row.loses) == ("Overloaded, Not live, 6 m of ramp", "–")
}

// 2.5 mm² cable loses 18.1 V here, and 4 mm² loses 11.4 V. Two warmers draw what the van does.
test "an appliance's row tells too low from low" {
  var plan = stretched()
  plan.network.set_appliance(2, equipment.Appliance { model: :food_warmer, watts: 1500, count: 2 })
  (gauge, gets, check) = each(
    (Gauge.mm_1_5, "199.5 V", "Too low"),
    (Gauge.mm_2_5, "211.9 V", "Low"),
    (Gauge.mm_4, "218.5 V", "OK"),
  )
  plan.network.set_gauge(2, gauge)
  expect appliance_rows(Survey.of(plan)).map(it => (it.gets, it.check)) == [(gets, check)]
}

test "a motor's row says that it's hard to start, unless it's too low even to run" {
  var plan = stretched()
  (gauge, starts_on, check) = each(
    (Gauge.mm_1_5, "77.6 V", "Too low"),
    (Gauge.mm_2_5, "139.5 V", "Hard to start"),
    (Gauge.mm_4, "172.8 V", "Hard to start"),
    (Gauge.mm_10, "208.1 V", "OK"),
  )
  plan.network.set_gauge(2, gauge)
  expect appliance_rows(Survey.of(plan)).map(it => (it.starts_on, it.check)) == [(starts_on, check)]
}

test "ramps are rented for each crossing of each cable" {
  var plan = stretched()
  plan.add(:board, at(40, 45))
  plan.network.lay(2, 3, [])
  expect list_for(plan).reversed()[1]
    == Item { quantity: "9", item: "Cable ramp, 1 m long", purpose: "C1, C2", amount: "No price" }
}

// What's rented for a piece of equipment and its cable.
fn plain_order(pieces: [plain.Piece], lengths: [Length], index: Int) -> List<Text> {
  var order = List<Text>()
  gauge = plain.gauge(pieces, index)
  has_cable = plain.feeder(pieces, index) is not none
  if has_cable {
    for metres in plain.cut(lengths, plain.needs(pieces, index)) {
      order.push("{metres} m of {gauge.label} cable")
    }
  }

  ways = List.filled_by(pieces.size, other => plain.feeder(pieces, other)).count(it => it == index)
  match pieces[index].role {
    :generator(_, housing) => {
      kind = if housing == :open { "open frame" } else { "soundproof" }
      order.push("{plain.frame(pieces, index).label} generator, {kind}")
      if ways > 1 { order.push("Splitter, {ways} ways") }
      order.extend(List.filled(plain.litres(pieces, index, 8), "Fuel, 1 litre"))
    }
    :board => {
      size = if ways <= 1 { "1 way" } else { "{ways} ways" }
      order.push("Distribution board, {size}{if has_cable { ", {gauge.amps} A" } else { "" }}")
    }
    :appliance(_, _) => if ways > 0 { order.push("Splitter, {ways + 1} ways") }
  }

  order
}

test "the list orders just what the plain version would" (layout: Layout) {
  lengths = layout.each_stock()
  pieces = layout.pieces()
  ordered = list_for(plain.plan_of(pieces, lengths))
    .flat_map(it => List.filled(it.quantity.to_int() else panic("it's a number"), it.item))
  expected =
    List.filled_by(pieces.size, index => plain_order(pieces, lengths, index)).flat_map(it => it)
  expect ordered.sorted() == expected.sorted()
}

test "each appliance's row names the plain version's generator" (layout: Layout) {
  lengths = layout.each_stock()
  pieces = layout.pieces()
  for row in appliance_rows(Survey.of(plain.plan_of(pieces, lengths))) {
    expect row.source == (plain.source(pieces, row.id - 1).map(it => "P{it}") else "None")
  }
}

// Two food warmers draw 3000 VA, and canopy lights 200 VA.
test "a generator with no motor passes, and the message counts what's alike" {
  var plan = Plan.empty()
  plan.add(:generator, at(10, 40))
  for (model, x, y) in [
    (Model.food_warmer, 17, 40),
    (:food_warmer, 3, 40),
    (:canopy_lights, 10, 47),
  ] {
    plan.network.lay(1, plan.network.add(helpers.appliance(model, x, y)), [])
  }

  survey = Survey.of(plan)
  expect generator_rows(survey) == [
    GeneratorRow {
      id: 1,
      name: "Generator",
      running: "3.2 kVA",
      surge: "No motor",
      reserve: "0.7 kVA",
      needs: "3.9 kVA",
      size: "5 kVA",
      fuel: "9 litres",
      check: "OK",
    },
  ]
  expect message(plan, survey, []).lines()[2..7] == [
    "1 × 5 kVA generator, open frame (Generator): No price",
    "1 × Splitter, 3 ways (Generator): No price",
    "3 × 10 m of 1.5 mm² cable (C1, C2, C3): No price",
    "9 × Fuel, 1 litre (Generator): No price",
    "Total: –",
  ]
}

// A file as the page saves it, with every part of the format. It has to go on opening.
const saved_file = `{"title":"Ours","ground":{"width":80,"depth":50,"canopies":[{"name":"Couple","purpose":"couple","at":{"x":400,"y":100},"width":12,"depth":7}],"paths":[{"corners":[{"x":300,"y":200},{"x":300,"y":500}]}]},"network":{"equipment":[[1,{"name":"Generator","at":{"x":400,"y":450},"kind":{"generator":{"frame":"kva_10","housing":"soundproof"}}}],[2,{"name":"Board","at":{"x":200,"y":450},"kind":"board"}],[3,{"name":"Freezers","at":{"x":100,"y":400},"kind":{"appliance":{"model":"freezer","watts":400,"count":2}}}]],"wiring":{"feeds":[[2,{"cable":{"from":1,"bends":[],"gauge":"mm_4"},"upstream":[1]}],[3,{"cable":{"from":2,"bends":[{"x":100,"y":450}]},"upstream":[1,2]}]]}}}`

test "a file that was saved earlier gives the same list" {
  plan = json.decode<Plan>(saved_file)
  survey = Survey.of(plan)
  expect message(plan, survey, findings.findings(plan, survey)).lines()[2..7] == [
    "1 × 10 kVA generator, soundproof (Generator): No price",
    "1 × Distribution board, 1 way, 25 A (Board): No price",
    "1 × 23 m of 4 mm² cable (C1): No price",
    "1 × 18 m of 1.5 mm² cable (C2): No price",
    "3 × Cable ramp, 1 m long (C1): No price",
  ]
}

test "each appliance's row has the verdict that the plain version's voltages call for" (
  layout: Layout,
) {
  lengths = layout.each_stock()
  pieces = layout.pieces()
  for row in appliance_rows(Survey.of(plain.plan_of(pieces, lengths))) {
    index = row.id - 1
    expect row.check
      == match (
        plain.millivolts(pieces, lengths, index),
        plain.starting_millivolts(pieces, lengths, index),
      ) {
        (none, _) => "Unpowered"
        (some(0..=206_999), _) => "Too low"
        (_, some(0..=195_499)) => "Hard to start"
        (some(207_000..=218_499), _) => "Low"
        else => "OK"
      }
  }
}

test "each piece is counted, and a dead appliance still rents its splitter" {
  var plan = Plan.empty()
  plan.quote.lengths = [10, 25]
  for x in [0, 55, 75] { plan.add(:appliance(:mist_fan), at(x, 45)) }
  for to in [2, 3] { plan.network.lay(to - 1, to, []) }
  expect list_for(plan).map(it => "{it.quantity} | {it.item} | {it.purpose}") == [
    "2 | Splitter, 2 ways | Mist fan, Mist fan 2",
    "3 | 25 m of 1.5 mm² cable | C1 ×2, C2",
    "1 | 10 m of 1.5 mm² cable | C1",
  ]
}

test "the total says whether prices are missing, and zero is a price" {
  var plan = Plan.empty()
  plan.quote.set_price(:board, 5000)
  expect total_for(plan) == "–"
  plan.add(:generator, at(5, 45))
  expect total_for(plan) == "–"
  plan.quote.set_price(:generator(:kva_3, :open), 0)
  expect total_for(plan) == "At least ₦0"
  expect list_for(plan).map(it => it.amount) == ["₦0", "No price"]
  plan.quote.set_price(:fuel, 100_000_000)
  expect total_for(plan) == "₦200,000,000"
}

test "the total is the plain version's" (layout: Layout, offer: plain.Offer) {
  var plan = plain.plan_of(layout.pieces(), [])
  plan.quote = offer.quote(layout.each_stock())
  costs = plain.costs(layout.pieces(), plan.quote)
  known = costs.filter_map(it => it)
  sum = "₦{known.sum().with_commas()}"
  expect total_for(plan)
    == if known.is_empty() { "–" } else if known.size < costs.size { "At least {sum}" } else { sum }
}
