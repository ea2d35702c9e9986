import ./example
import ./ground { GuestPath }
import ./helpers { at }
import ./plain { Layout }
import ./units

test "the example's cables are numbered outward from each generator" {
  survey = Survey.of(example.wedding())
  expect survey.runs.map(it => "{it.tag} {survey.name_of(it.to)}")[..5]
    == ["C1 Stage board", "C2 Live band", "C3 Stage lights", "C4 Bride's fans", "C5 Kitchen board"]
}

test "a crew's reading is its weakest appliance, on whichever generator" {
  survey = Survey.of(example.wedding())
  expect survey.reading(:fans).weakest?.equipment.name == "Couple's fans"
  expect survey.reading(:fans).grade() == :good
}

test "one unpowered appliance spoils its crew's reading" {
  var plan = example.wedding()
  plan.network.unplug(4)
  reading = Survey.of(plan).reading(:band)
  expect reading.unpowered == 1 and reading.millivolts() is not none and reading.grade() == :bad
}

test "the example's motors all start" {
  starts = Survey.of(example.wedding()).stations
    .filter_map(it => "{it.equipment.name} {units.volts(try it.starting_millivolts)}")
  for it in ["Cooling van 198.4 V", "Freezers 215.6 V", "Couple's fans 216.7 V"] {
    expect starts.has(it)
  }
}

test "an empty field has no readings" {
  survey = Survey.of(Plan.empty())
  expect survey.decibels is none and survey.reading(:band).grade() is none
}

test "a cable needs a ramp for each time that it's on a path" {
  var plan = Plan.empty()
  plan.add(:generator, at(10, 10))
  plan.add(:board, at(10, 40))
  plan.network.lay(1, 2, [at(30, 10), at(30, 20)])
  plan.ground.paths.push(GuestPath { corners: [at(20, 0), at(20, 50)] })

  // It goes straight over, which takes 3 m, and comes back at a slant, which takes 5 m.
  expect Survey.of(plan).runs.map(it => it.ramp_metres()) == [8]
}

test "a survey has the plain version's lengths, voltages and noise" (layout: Layout) {
  lengths = layout.each_stock()
  pieces = layout.pieces()
  survey = Survey.of(plain.plan_of(pieces, lengths))
  expect survey.decibels is some(level) and level.is_near(plain.decibels(pieces), 1e-9)
  for index in 0..pieces.size {
    id = index + 1
    expect survey.name_of(id) == "P{index}"
    expect survey.station(id)?.millivolts == plain.millivolts(pieces, lengths, index)
    expect survey.station(id)?.starting_millivolts
      == plain.starting_millivolts(pieces, lengths, index)
    expect survey.run_to(id)?.metres
      == plain.feeder(pieces, index).map(_ => plain.metres(pieces, lengths, index))
    if pieces[index].role is :generator(_, _) {
      expect survey.supply(id)?.sizing.needed_va() == plain.needed(pieces, index)
    }
  }
}
