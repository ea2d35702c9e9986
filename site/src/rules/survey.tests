import ./example

test "the example's cables are numbered outward from each generator" {
  survey = Survey.of(example.wedding())
  expect survey.runs.map(it => "{it.tag} {survey.name_of(it.to)}")[..5]
    == ["C1 Stage board", "C2 Live band", "C3 Stage lights", "C4 Bride's fans", "C5 Kitchen board"]
}

test "a crew's reading is its weakest appliance, on whichever generator" {
  survey = Survey.of(example.wedding())
  expect survey.reading(:fans).weakest?.equipment.name == "Couple's fans"
  expect survey.reading(:fans).grade() == :good
}

test "one unpowered appliance spoils its crew's reading" {
  var plan = example.wedding()
  plan.network.unplug(4)
  reading = Survey.of(plan).reading(:band)
  expect reading.unpowered == 1 and reading.millivolts() is not none and reading.grade() == :bad
}

test "an empty field has no readings" {
  survey = Survey.of(Plan.empty())
  expect survey.decibels is none and survey.reading(:band).grade() is none
}
