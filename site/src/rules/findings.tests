import ./equipment { Generator }
import ./example
import ./geometry { Point }
import ./ground { GuestPath }
import ./helpers { at, sound_plan, checks_of }
import ./plain { Layout, Piece }
import ./wiring { Cable }
import ./catalog
import ./stock

expect checks_of(sound_plan()).is_empty() and checks_of(Plan.empty()).is_empty()

test "the example leaves four things to see to" {
  expect checks_of(example.wedding()) == [
    "No power reaches Photo booth.",
    "The couple hear 61.9 dB, and Stage generator is the loudest.",
    "C4 to Bride's fans crosses a guest path, and needs 3 m of ramp.",
    "C9 to Couple's fans crosses a guest path, and needs 3 m of ramp.",
  ]
}

test "a cable that would be overloaded is a fault before it's live" {
  var plan = sound_plan()
  plan.add(:board, at(15, 45))
  plan.network.refeed(2, Cable { from: 3, gauge: :mm_1_5 })
  expect checks_of(plan) == [
    "C1 to Cooling van carries 13.1 A, but is rated for 13 A.",
    "No power reaches Cooling van.",
    "Generator feeds nothing.",
  ]
}

// 13.04 A loses 30.5 V in 73 m of 1.5 mm² cable.
test "one fault doesn't hide another on the same generator or cable" {
  var plan = sound_plan()
  plan.network.set_generator(1, Generator { frame: :kva_15, housing: :soundproof })
  plan.network.set_gauge(2, :mm_1_5)
  plan.network.place(2, at(75, 45))
  plan.add(:canopy(:guests), at(10, 38))
  plan.ground.paths.push(GuestPath { corners: [at(50, 30), at(50, 50)] })
  expect findings(plan, Survey.of(plan)).map(it => "{it.grade.name}: {it.text}") == [
    "bad: Generator is 15 kVA, but needs 15.6 kVA.",
    "bad: Generator is within 6 m of Guests. Its fumes can kill.",
    "bad: C1 to Cooling van carries 13.1 A, but is rated for 13 A.",
    "bad: Only 199.5 V reaches Cooling van.",
    "bad: Cooling van would start on only 77.6 V.",
    "warning: C1 to Cooling van crosses a guest path, and needs 3 m of ramp.",
  ]
}

// 65.2 A loses 35.2 V in 45 m of 4 mm² cable, and 34.4 V in 44 m.
test "a metre makes the difference between a motor that starts and one that may not" {
  var plan = sound_plan()
  plan.network.place(1, at(70, 45))
  plan.network.place(2, at(28, 45))
  plan.network.set_gauge(2, :mm_4)
  expect checks_of(plan) == ["Cooling van would start on only 194.7 V."]
  plan.network.place(2, at(29, 45))
  expect Survey.of(plan).station(2)?.starting_millivolts == 195_565
  expect checks_of(plan).is_empty()
}

test "a generator keeps 6 m from a canopy's edge, and off the paths" {
  var plan = sound_plan()
  plan.add(:canopy(:guests), at(19, 45))
  expect checks_of(plan).is_empty()
  plan.network.place(1, at(6, 45))
  plan.ground.paths.push(GuestPath { corners: [at(4, 30), at(4, 50)] })
  expect checks_of(plan) == [
    "Generator is within 6 m of Guests. Its fumes can kill.",
    "Generator is in the way of a guest path.",
  ]
}

test "a generator keeps 6 m from whatever someone stands at, powered or not, covered or not" {
  var plan = sound_plan()
  model = catalog.Model.all[each(0..catalog.Model.all.size)]
  plan.add(:appliance(model), at(9, 41))
  plan.add(:board, at(6, 45))
  if each(false, true) { plan.network.lay(1, 3, []) }
  is_covered = each(false, true)
  if is_covered { plan.add(:canopy(:guests), at(17, 41)) }
  near = if is_covered { "Guests" } else { model.label }
  expect checks_of(plan).filter(it => it.contains("fumes")).join(" ")
    == if model is :cooling_van | :other_motor and not is_covered {
      ""
    } else {
      "Generator is within 6 m of {near}. Its fumes can kill."
    }
}

test "a generator keeps 1 m from the edge of each leg of each path" {
  var plan = sound_plan()
  plan.ground.paths.push(GuestPath { corners: [at(70, 5), at(70, 40)] })
  plan.ground.paths.push(GuestPath { corners: [at(60, 30), at(2, 30), at(2, 50)] })
  plan.network.place(1, Point { x: 45, y: 450 })
  expect checks_of(plan).is_empty()
  plan.network.place(1, Point { x: 44, y: 450 })
  expect checks_of(plan) == ["Generator is in the way of a guest path."]
}

// The first makes 64.0 dB from 49.5 m. From 40 m, the second makes 64.9 dB, and then 62.9 dB.
test "the loudest generator is the one that's loudest at the couple's table" {
  var plan = sound_plan()
  plan.network.set_generator(1, Generator { frame: :kva_20 })
  plan.add(:generator, at(40, 50))
  plan.network.set_generator(3, Generator { frame: :kva_15 })
  expect checks_of(plan)[0] == "The couple hear 67.5 dB, and Generator 2 is the loudest."
  plan.network.set_generator(3, Generator { frame: :kva_10 })
  expect checks_of(plan)[0] == "The couple hear 66.5 dB, and Generator is the loudest."
}

test "a generator with no load is pointed out" {
  var plan = sound_plan()
  plan.remove(:equipment(2))
  expect checks_of(plan) == ["Generator feeds nothing."]
}

// What the plain version finds wrong with one piece and its cable, in the list's own words.
fn plain_findings(
  pieces: [Piece],
  lengths: [stock.Length],
  index: Int,
) -> List<(Subject, Grade, Text)> {
  var found = List<(Subject, Grade, Text)>()
  (subject, load) = (Subject.equipment(index + 1), plain.load(pieces, index))
  if plain.feeder(pieces, index) is not none and load > plain.gauge(pieces, index).amps * 230 {
    found.push((:cable(index + 1), :bad, "to P{index} carries"))
  }

  match pieces[index].role {
    :generator(_, _) => {
      if load == 0 { found.push((subject, :warning, "P{index} feeds nothing")) }
      if plain.frame(pieces, index).va < plain.needed(pieces, index) {
        found.push((subject, :bad, "but needs"))
      }

      if plain.is_by_the_canopy(pieces[index]) { found.push((subject, :bad, "fumes")) }
      for other, piece in pieces {
        if plain.has_someone_in_the_open(piece)
            and plain.distance(piece.at, pieces[index].at) < 6.0 {
          found.push((subject, :bad, "P{index} is within 6 m of P{other}. Its fumes can kill."))
        }
      }
    }
    :appliance(_, _) => match plain.millivolts(pieces, lengths, index) {
      none => found.push((subject, :bad, "No power reaches P{index}"))
      some(0..=206_999) => found.push((subject, :bad, "V reaches P{index}"))
      some(207_000..=218_499) => found.push((subject, :warning, "V reaches P{index}"))
      else => {}
    }
    :board => {}
  }

  if plain.starting_millivolts(pieces, lengths, index) is some(gets) and gets < 195_500 {
    found.push((subject, :bad, "P{index} would start on only {gets / 1000}.{gets / 100 % 10} V."))
  }

  found
}

test "the checks have what the plain version finds, and no false alarm" (layout: Layout) {
  lengths = layout.each_stock()
  pieces = layout.pieces()
  plan = plain.plan_of(pieces, lengths)
  found = findings(plan, Survey.of(plan))
  noisy = found.filter(it => it.text.starts_with("The couple hear"))
  level = plain.decibels(pieces)
  expect noisy.map(it => it.grade.name).join("")
    == if level < 60.05 { "" } else if level < 65.05 { "warning" } else { "bad" }

  expected =
    List.filled_by(pieces.size, index => plain_findings(pieces, lengths, index)).flat_map(it => it)
  expect found.size == expected.size + noisy.size
  for (subject, grade, words) in expected {
    expect found.any(it => it.subject == subject and it.grade == grade and it.text.contains(words))
  }
}

fn about_money(plan: Plan) -> Text {
  findings(plan, Survey.of(plan)).filter(it => it.subject == :quote).map(it => it.text).join(" ")
}

test "a budget's warnings are the plain version's, to the naira" (
  layout: Layout,
  offer: plain.Offer,
) {
  var plan = plain.plan_of(layout.pieces(), [])
  plan.quote = offer.quote(layout.each_stock())
  expect about_money(plan) == ""
  costs = plain.costs(layout.pieces(), plan.quote)
  missing = if costs.has(none) { "Some prices are missing, so the plan may cost more." } else { "" }
  total = costs.sum(it => it else 0)
  plan.quote.budget = quote.Naira.of(total) else return
  expect about_money(plan) == missing
  plan.quote.budget = quote.Naira.of(total - 1) else return
  expect about_money(plan) == "The plan is ₦1 over budget. {missing}".trim()
}
