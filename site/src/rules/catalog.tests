// The sums go by the catalog's figures, but what's rented goes by its labels.
fn figure_in(label: Str) -> F64 {
  label.cut(' ').0.to_float() else panic("it starts with a number")
}

test "each gauge carries more and loses less than the one before" {
  gauge = Gauge.all[each(0..Gauge.all.size - 1)]
  expect gauge.thicker() is some(next) and next.amps > gauge.amps and next.microhms < gauge.microhms
}

expect Gauge.mm_35.thicker() is none

// A metre of 1 mm² copper, out and back, is 41.3 mΩ at 70 °C. Flexible strands add up to a sixth.
test "each gauge has the resistance of warm copper, of the area on its label" {
  gauge = Gauge.all[each(0..Gauge.all.size)]
  expect 41_300.0 <= F64(gauge.microhms) * figure_in(gauge.label) <= 48_200.0
}

// A higher rating would pass a cable that used to be overloaded, so it takes a change here too.
expect Gauge.all.map(it => it.amps) == [13, 20, 25, 32, 50, 63, 100, 125]

test "each generator gives what its label says" {
  frame = Frame.all[each(0..Frame.all.size)]
  expect F64(frame.va) == figure_in(frame.label) * 1000.0
}

test "each generator is larger and louder than the one before" {
  index = each(1..Frame.all.size)
  (smaller, larger) = (Frame.all[index - 1], Frame.all[index])
  expect larger.va > smaller.va and larger.decibels > smaller.decibels
}

test "each model counts toward its own crew's meter" {
  crews = Crew.all.map(crew => Model.all.filter(it => it.crew == crew).map(it => it.name).join(" "))
  expect crews == [
    "live_band dj stage_lights",
    "mist_fan industrial_fan standing_ac",
    "freezer cooling_van food_warmer",
    "canopy_lights led_screen other_motor other",
  ]
}
