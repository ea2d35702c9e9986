import ./catalog
import ./findings { findings }
import ./helpers { at, sound_plan, checks_of }
import ./plain { Layout, Piece }
import ./survey { Survey }
import ./wiring { Cable }

fn mend(edit plan: Plan, index: Size = 0) {
  remedy = findings(plan, Survey.of(plan))[index].remedy else panic("there's no remedy")
  remedy.apply(edit plan)
}

test "a generator that's too small can be resized" {
  var plan = sound_plan()
  plan.network.set_generator(1, Generator { frame: :kva_15, housing: :soundproof })
  expect checks_of(plan) == ["Generator is 15 kVA, but needs 15.6 kVA."]
  mend(edit plan)
  expect checks_of(plan).is_empty()
}

test "a cable that's too thin can be resized" {
  var plan = sound_plan()
  plan.network.set_gauge(2, :mm_1_5)
  expect checks_of(plan) == [
    "C1 to Cooling van carries 13.1 A, but is rated for 13 A.",
    "Cooling van would start on only 188.2 V.",
  ]
  mend(edit plan)
  expect checks_of(plan).is_empty()
}

// 13.04 A loses 18.1 V in 73 m of 2.5 mm² cable, and 11.4 V in 4 mm². Starting takes five times
// that current, which loses 37.1 V even in 6 mm².
test "a low voltage is mended by no more copper than it takes" {
  var plan = sound_plan()
  plan.network.place(2, at(75, 45))
  expect checks_of(plan)
    == ["Cooling van would start on only 139.5 V.", "Only 211.9 V reaches Cooling van."]
  mend(edit plan, 1)
  expect checks_of(plan) == ["Cooling van would start on only 172.8 V."]
  expect plan.network.wiring.cable_to(2)?.gauge == :mm_4
  mend(edit plan)
  expect checks_of(plan).is_empty() and plan.network.wiring.cable_to(2)?.gauge == :mm_10
}

// The first 6 m lose 1.5 V, and the next 70 m lose 17.3 V.
test "it's the cable that loses most that's thickened" {
  var plan = sound_plan()
  plan.network.place(2, at(75, 45))
  plan.add(:board, at(8, 45))
  for (from, to) in [(1, 3), (3, 2)] { plan.network.refeed(to, Cable { from }) }
  (finding, gauge) = each((0, catalog.Gauge.mm_10), (1, catalog.Gauge.mm_6))
  mend(edit plan, finding)
  expect [3, 2].map(to => plan.network.wiring.cable_to(to)?.gauge) == [none, some(gauge)]
}

// The thickest cable loses 34.4 V in 406 m as the van starts, and 34.51 V in 407 m.
test "thicker cable is offered for a hard start just as far as the thickest would do" {
  var plan = sound_plan()
  plan.network.bend(2, [80, 0, 80, 0, 80].map(x => at(x, 45)))
  plan.network.place(2, at(71, 45))
  expect voltage.cable_metres(plan, 2) == 407
  expect findings(plan, Survey.of(plan)).map(it => it.remedy) == [some(:thicken(2, :running)), none]
  plan.network.place(2, at(72, 45))
  mend(edit plan, 1)
  expect checks_of(plan).is_empty() and plan.network.wiring.cable_to(2)?.gauge == :mm_35
}

test "the thickest cable is offered for a load that no generator could take" {
  var plan = sound_plan()
  plan.network.set_appliance(2, equipment.Appliance {
    model: :food_warmer,
    watts: 14_375,
    count: 2,
  })

  plan.network.set_gauge(2, :mm_25)
  expect findings(plan, Survey.of(plan)).map(it => (it.text, it.remedy)) == [
    ("Generator is 30 kVA, but needs 34.5 kVA. Move some of its load to another generator.", none),
    ("C1 to Cooling van carries 125.0 A, but is rated for 100 A.", some(:resize_cable(2))),
  ]
}

test "no remedy is offered where none would work" {
  var plan = sound_plan()
  plan.network.set_appliance(2, equipment.Appliance { model: :other, watts: 20_000, count: 9 })
  found = findings(plan, Survey.of(plan))
  expect found.size == 3 and found.all(it => it.remedy is none)
}

test "a remedy mends its finding, and leaves no cable thinner and no voltage lower" (
  layout: Layout,
) {
  lengths = layout.each_stock()
  plan = plain.plan_of(layout.pieces(), lengths)
  before = Survey.of(plan)
  for finding in findings(plan, before) {
    remedy = finding.remedy else continue
    var mended = copy plan
    remedy.apply(edit mended)
    after = Survey.of(mended)
    match remedy {
      :thicken(id, :running) => expect after.station(id)?.grade() == :good
      :thicken(id, :starting) =>
        expect after.station(id)?.starting_millivolts is some(it) and it >= 195_500
      :resize_cable(to) => expect after.run_to(to)?.check.is_overloaded == false
      :resize_generator(id) => expect after.supply(id)?.sizing.is_too_small() == false
    }

    expect after.supplies.map(it => it.housing) == before.supplies.map(it => it.housing)
    for i, run in before.runs {
      expect after.runs[i].line == run.line
        and after.runs[i].check.gauge.amps >= run.check.gauge.amps
    }

    for i, station in before.stations {
      expect after.stations[i].source == station.source
      expect (after.stations[i].millivolts else 0) >= (station.millivolts else 0)
    }
  }
}

test "thicker cable is offered just when the plain version's thickest would do" (layout: Layout) {
  lengths = layout.each_stock()
  plan = plain.plan_of(layout.pieces(), lengths)
  thickest = layout.pieces().map(it => Piece { ..it, gauge: :mm_35 })
  for finding in findings(plan, Survey.of(plan)) {
    :equipment(id) = finding.subject else continue
    if finding.text.contains("would start") {
      would_do = plain.starting_millivolts(thickest, lengths, id - 1) is some(it) and it >= 195_500
      expect (finding.remedy == :thicken(id, :starting)) == would_do
    } else if finding.text.starts_with("Only") {
      would_do = plain.millivolts(thickest, lengths, id - 1) is some(it) and it >= 218_500
      expect (finding.remedy == :thicken(id, :running)) == would_do
    }
  }
}
