import ./equipment { Generator }
import ./example
import ./geometry { Point }
import ./ground { GuestPath }
import ./helpers { at }
import ./plain { Layout, Piece }
import ./wiring { Cable }
import ./catalog
import ./stock

fn texts(plan: Plan) -> List<Text> { findings(plan, Survey.of(plan)).map(it => it.text) }

fn mend(edit plan: Plan, index: Size = 0) {
  remedy = findings(plan, Survey.of(plan))[index].remedy else panic("there's no remedy")
  remedy.apply(edit plan)
}

// A quiet generator (1) feeds a cooling van (2), which is 17 m from it.
fn sound() -> Plan {
  var plan = Plan.empty()
  plan.add(:generator, at(5, 45))
  plan.add(:appliance(:cooling_van), at(22, 45))
  plan.network.set_generator(1, Generator { housing: :soundproof })
  plan.network.lay(1, 2, []) catch _ { panic("the van can be fed") }
  plan
}

expect texts(sound()).is_empty() and texts(Plan.empty()).is_empty()

test "the example leaves four things to see to" {
  expect texts(example.wedding()) == [
    "No power reaches Photo booth.",
    "The couple hear 61.9 dB, and Stage generator is the loudest.",
    "C4 to Bride's fans crosses a guest path, and needs 3 m of ramp.",
    "C9 to Couple's fans crosses a guest path, and needs 3 m of ramp.",
  ]
}

test "a generator that's too small can be resized" {
  var plan = sound()
  plan.network.set_generator(1, Generator { frame: :kva_15, housing: :soundproof })
  expect texts(plan) == ["Generator is 15 kVA, but needs 15.6 kVA."]
  mend(edit plan)
  expect texts(plan).is_empty()
}

test "a cable that's too thin can be resized" {
  var plan = sound()
  plan.network.set_gauge(2, :mm_1_5)
  expect texts(plan) == [
    "C1 to Cooling van carries 13.1 A, but is rated for 13 A.",
    "Cooling van would start on only 188.2 V.",
  ]
  mend(edit plan)
  expect texts(plan).is_empty()
}

test "a cable that would be overloaded is a fault before it's live" {
  var plan = sound()
  plan.add(:board, at(15, 45))
  plan.network.refeed(2, Cable { from: 3, gauge: :mm_1_5 })
  expect texts(plan) == [
    "C1 to Cooling van carries 13.1 A, but is rated for 13 A.",
    "No power reaches Cooling van.",
    "Generator feeds nothing.",
  ]
}

// 13.04 A loses 30.5 V in 73 m of 1.5 mm² cable.
test "one fault doesn't hide another on the same generator or cable" {
  var plan = sound()
  plan.network.set_generator(1, Generator { frame: :kva_15, housing: :soundproof })
  plan.network.set_gauge(2, :mm_1_5)
  plan.network.place(2, at(75, 45))
  plan.add(:canopy(:guests), at(10, 38))
  plan.ground.paths.push(GuestPath { corners: [at(50, 30), at(50, 50)] })
  expect findings(plan, Survey.of(plan)).map(it => "{it.grade.name}: {it.text}") == [
    "bad: Generator is 15 kVA, but needs 15.6 kVA.",
    "bad: Generator is within 6 m of Guests. Its fumes can kill.",
    "bad: C1 to Cooling van carries 13.1 A, but is rated for 13 A.",
    "bad: Only 199.5 V reaches Cooling van.",
    "bad: Cooling van would start on only 77.6 V.",
    "warning: C1 to Cooling van crosses a guest path, and needs 3 m of ramp.",
  ]
}

// 13.04 A loses 18.1 V in 73 m of 2.5 mm² cable, and 11.4 V in 4 mm². Starting takes five times
// that current, which loses 37.1 V even in 6 mm².
test "a low voltage is mended by no more copper than it takes" {
  var plan = sound()
  plan.network.place(2, at(75, 45))
  expect texts(plan)
    == ["Cooling van would start on only 139.5 V.", "Only 211.9 V reaches Cooling van."]
  mend(edit plan, 1)
  expect texts(plan) == ["Cooling van would start on only 172.8 V."]
  expect plan.network.wiring.cable_to(2)?.gauge == :mm_4
  mend(edit plan)
  expect texts(plan).is_empty() and plan.network.wiring.cable_to(2)?.gauge == :mm_10
}

// The first 6 m lose 1.5 V, and the next 70 m lose 17.3 V.
test "it's the cable that loses most that's thickened" {
  var plan = sound()
  plan.network.place(2, at(75, 45))
  plan.add(:board, at(8, 45))
  for (from, to) in [(1, 3), (3, 2)] { plan.network.refeed(to, Cable { from }) }
  (finding, gauge) = each((0, catalog.Gauge.mm_10), (1, catalog.Gauge.mm_6))
  mend(edit plan, finding)
  expect [3, 2].map(to => plan.network.wiring.cable_to(to)?.gauge) == [none, some(gauge)]
}

// 65.2 A loses 35.2 V in 45 m of 4 mm² cable, and 34.4 V in 44 m.
test "a metre makes the difference between a motor that starts and one that may not" {
  var plan = sound()
  plan.network.place(1, at(70, 45))
  plan.network.place(2, at(28, 45))
  plan.network.set_gauge(2, :mm_4)
  expect texts(plan) == ["Cooling van would start on only 194.7 V."]
  plan.network.place(2, at(29, 45))
  expect Survey.of(plan).station(2)?.starting_millivolts == 195_565
  expect texts(plan).is_empty()
}

// The thickest cable loses 34.4 V in 406 m as the van starts, and 34.51 V in 407 m.
test "thicker cable is offered for a hard start just as far as the thickest would do" {
  var plan = sound()
  plan.network.bend(2, [80, 0, 80, 0, 80].map(x => at(x, 45)))
  plan.network.place(2, at(71, 45))
  expect voltage.cable_metres(plan, 2) == 407
  expect findings(plan, Survey.of(plan)).map(it => it.remedy) == [some(:thicken(2)), none]
  plan.network.place(2, at(72, 45))
  mend(edit plan, 1)
  expect texts(plan).is_empty() and plan.network.wiring.cable_to(2)?.gauge == :mm_35
}

test "the thickest cable is offered for a load that no generator could take" {
  var plan = sound()
  plan.network.set_appliance(2, equipment.Appliance {
    model: :food_warmer,
    watts: 14_375,
    count: 2,
  })

  plan.network.set_gauge(2, :mm_25)
  expect findings(plan, Survey.of(plan)).map(it => (it.text, it.remedy)) == [
    ("Generator is 30 kVA, but needs 34.5 kVA. Move some of its load to another generator.", none),
    ("C1 to Cooling van carries 125.0 A, but is rated for 100 A.", some(:resize_cable(2))),
  ]
}

test "no remedy is offered where none would work" {
  var plan = sound()
  plan.network.set_appliance(2, equipment.Appliance { model: :other, watts: 20_000, count: 9 })
  found = findings(plan, Survey.of(plan))
  expect found.size == 3 and found.all(it => it.remedy is none)
}

test "a generator keeps 6 m from a canopy's edge, and off the paths" {
  var plan = sound()
  plan.add(:canopy(:guests), at(19, 45))
  expect texts(plan).is_empty()
  plan.network.place(1, at(6, 45))
  plan.ground.paths.push(GuestPath { corners: [at(4, 30), at(4, 50)] })
  expect texts(plan) == [
    "Generator is within 6 m of Guests. Its fumes can kill.",
    "Generator is in the way of a guest path.",
  ]
}

test "a generator keeps 6 m from whatever someone stands at, powered or not, covered or not" {
  var plan = sound()
  model = catalog.Model.all[each(0..catalog.Model.all.size)]
  plan.add(:appliance(model), at(9, 41))
  plan.add(:board, at(6, 45))
  if each(false, true) { plan.network.lay(1, 3, []) }
  is_covered = each(false, true)
  if is_covered { plan.add(:canopy(:guests), at(17, 41)) }
  near = if is_covered { "Guests" } else { model.label }
  expect texts(plan).filter(it => it.contains("fumes")).join(" ")
    == if model is :cooling_van | :other_motor and not is_covered {
      ""
    } else {
      "Generator is within 6 m of {near}. Its fumes can kill."
    }
}

test "a generator keeps 1 m from the edge of each leg of each path" {
  var plan = sound()
  plan.ground.paths.push(GuestPath { corners: [at(70, 5), at(70, 40)] })
  plan.ground.paths.push(GuestPath { corners: [at(60, 30), at(2, 30), at(2, 50)] })
  plan.network.place(1, Point { x: 45, y: 450 })
  expect texts(plan).is_empty()
  plan.network.place(1, Point { x: 44, y: 450 })
  expect texts(plan) == ["Generator is in the way of a guest path."]
}

// The first makes 64.0 dB from 49.5 m. From 40 m, the second makes 64.9 dB, and then 62.9 dB.
test "the loudest generator is the one that's loudest at the couple's table" {
  var plan = sound()
  plan.network.set_generator(1, Generator { frame: :kva_20 })
  plan.add(:generator, at(40, 50))
  plan.network.set_generator(3, Generator { frame: :kva_15 })
  expect texts(plan)[0] == "The couple hear 67.5 dB, and Generator 2 is the loudest."
  plan.network.set_generator(3, Generator { frame: :kva_10 })
  expect texts(plan)[0] == "The couple hear 66.5 dB, and Generator is the loudest."
}

test "a generator with no load is pointed out" {
  var plan = sound()
  plan.remove(:equipment(2))
  expect texts(plan) == ["Generator feeds nothing."]
}

// What the plain version finds wrong with one piece and its cable, in the list's own words.
fn plain_findings(
  pieces: [Piece],
  lengths: [stock.Length],
  index: Int,
) -> List<(Part, Grade, Text)> {
  var found = List<(Part, Grade, Text)>()
  (part, load) = (Part.equipment(index + 1), plain.load(pieces, index))
  if plain.feeder(pieces, index) is not none and load > plain.gauge(pieces, index).amps * 230 {
    found.push((:cable(index + 1), :bad, "to P{index} carries"))
  }

  match pieces[index].role {
    :generator(_, _) => {
      if load == 0 { found.push((part, :warning, "P{index} feeds nothing")) }
      if plain.frame(pieces, index).va < plain.needed(pieces, index) {
        found.push((part, :bad, "but needs"))
      }

      if plain.is_by_the_canopy(pieces[index]) { found.push((part, :bad, "fumes")) }
      for other, piece in pieces {
        if plain.has_someone_in_the_open(piece)
            and plain.distance(piece.at, pieces[index].at) < 6.0 {
          found.push((part, :bad, "P{index} is within 6 m of P{other}. Its fumes can kill."))
        }
      }
    }
    :appliance(_, _) => match plain.millivolts(pieces, lengths, index) {
      none => found.push((part, :bad, "No power reaches P{index}"))
      some(0..=206_999) => found.push((part, :bad, "V reaches P{index}"))
      some(207_000..=218_499) => found.push((part, :warning, "V reaches P{index}"))
      else => {}
    }
    :board => {}
  }

  if plain.starting_millivolts(pieces, lengths, index) is some(gets) and gets < 195_500 {
    found.push((part, :bad, "P{index} would start on only {gets / 1000}.{gets / 100 % 10} V."))
  }

  found
}

test "the checks have what the plain version finds, and no false alarm" (layout: Layout) {
  lengths = layout.each_stock()
  pieces = layout.pieces()
  plan = plain.plan_of(pieces, lengths)
  found = findings(plan, Survey.of(plan))
  noisy = found.filter(it => it.text.starts_with("The couple hear"))
  level = plain.decibels(pieces)
  expect noisy.map(it => it.grade.name).join("")
    == if level < 60.05 { "" } else if level < 65.05 { "warning" } else { "bad" }

  expected =
    List.filled_by(pieces.size, index => plain_findings(pieces, lengths, index)).flat_map(it => it)
  expect found.size == expected.size + noisy.size
  for (part, grade, words) in expected {
    expect found.any(it => it.part == part and it.grade == grade and it.text.contains(words))
  }
}

test "a remedy mends its finding, and leaves no cable thinner and no voltage lower" (
  layout: Layout,
) {
  lengths = layout.each_stock()
  plan = plain.plan_of(layout.pieces(), lengths)
  before = Survey.of(plan)
  for finding in findings(plan, before) {
    remedy = finding.remedy else continue
    var mended = copy plan
    remedy.apply(edit mended)
    after = Survey.of(mended)
    match remedy {
      :thicken(id) => expect after.station(id)?.grade() == :good
      :thicken_to_start(id) =>
        expect after.station(id)?.starting_millivolts is some(it) and it >= 195_500
      :resize_cable(to) => expect after.run_to(to)?.check.is_overloaded == false
      :resize_generator(id) => expect after.supply(id)?.sizing.is_too_small() == false
    }

    expect after.supplies.map(it => it.housing) == before.supplies.map(it => it.housing)
    for i, run in before.runs {
      expect after.runs[i].line == run.line
        and after.runs[i].check.gauge.amps >= run.check.gauge.amps
    }

    for i, station in before.stations {
      expect after.stations[i].source == station.source
      expect (after.stations[i].millivolts else 0) >= (station.millivolts else 0)
    }
  }
}

test "thicker cable is offered just when the plain version's thickest would do" (layout: Layout) {
  lengths = layout.each_stock()
  plan = plain.plan_of(layout.pieces(), lengths)
  thickest = layout.pieces().map(it => Piece { ..it, gauge: :mm_35 })
  for finding in findings(plan, Survey.of(plan)) {
    :equipment(id) = finding.part else continue
    if finding.text.contains("would start") {
      would_do = plain.starting_millivolts(thickest, lengths, id - 1) is some(it) and it >= 195_500
      expect (finding.remedy == :thicken_to_start(id)) == would_do
    } else if finding.text.starts_with("Only") {
      would_do = plain.millivolts(thickest, lengths, id - 1) is some(it) and it >= 218_500
      expect (finding.remedy == :thicken(id)) == would_do
    }
  }
}

fn about_money(plan: Plan) -> Text {
  findings(plan, Survey.of(plan)).filter(it => it.part is none).map(it => it.text).join(" ")
}

test "a budget's warnings are the plain version's, to the naira" (
  layout: Layout,
  offer: plain.Offer,
) {
  var plan = plain.plan_of(layout.pieces(), [])
  plan.quote = offer.quote(layout.each_stock())
  expect about_money(plan) == ""
  costs = plain.costs(layout.pieces(), plan.quote)
  missing = if costs.has(none) { "Some prices are missing, so the plan may cost more." } else { "" }
  total = costs.sum(it => it else 0)
  plan.quote.budget = quote.Naira.of(total) else return
  expect about_money(plan) == missing
  plan.quote.budget = quote.Naira.of(total - 1) else return
  expect about_money(plan) == "The plan is ₦1 over budget. {missing}".trim()
}
