import test_tabs { css }
import ../rules/equipment { Generator }
import ../rules/helpers { appliance, at, generator }
import ../steps { generator_feeding, meter, one_band, open_plan, priced_stage, pull, rows, text_of }

with test_tabs

// 78 dB at 7 m is 66.0 at 28 m, and 62.1 at 43.4 m. The band draws 21.7 A through 4 mm² cable, and
// loses 5.22 V in 20 m of it, or 12.0 V in 46 m.
test "dragging a generator away quiets the couple and lowers the band's voltage" {
  tab = open_plan(one_band())
  expect (meter(tab, "noise"), meter(tab, "band")) == ("66.0 dB", "224.7 V")
  pull(tab, (40.0, 38.0), (65.0, 45.5))
  expect (meter(tab, "noise"), meter(tab, "band")) == ("62.1 dB", "218.0 V")
  tab.pointer_up()
  expect text_of(tab, ".change") == "▼ 3.9 | ▼ 6.7"
  expect text_of(tab, ".change.better") == "▼ 3.9"
  expect text_of(tab, ".verdict")
    == "Voices are raised | Low at Live band | None placed yet | None placed yet | No budget"
}

// 66.0 dB is 70% of the way from 45 to 75, and 224.8 V is 85% of the way from 195.5 to 230.
test "each gauge's needle is at its reading" {
  tab = open_plan(one_band())
  expect tab.attribute(css("#meter-noise i"), "style") == "left: 70%;"
  expect tab.attribute(css("#meter-band i"), "style") == "left: 85%;"
}

// 21.7 A loses 24.8 V in 60 m of 2.5 mm² cable. At 14 m, the generator makes 72.0 dB.
test "the meters turn red when the couple must shout, or the voltage is too low" {
  var plan = one_band()
  plan.network.place(1, at(26, 10))
  plan.network.place(2, at(80, 28))
  plan.network.set_gauge(2, :mm_2_5)
  tab = open_plan(plan)
  expect text_of(tab, ".meter[data-grade=bad] :is(strong, .verdict)")
    == "72.0 dB | They have to shout | 205.2 V | Too low at Live band"
}

test "the cost is a dash while nothing has a price" {
  tab = open_plan(generator_feeding(70, 45, appliance(:cooling_van, 40, 45)))
  expect text_of(tab, "#meter-cost :is(h2, p)") == "Cost | – | No budget"
}

// From 3 m further off, the board's cable is 50 m, which adds 25 m at ₦300.
test "the cost shows the budget, and follows a drag" {
  var plan = priced_stage()
  plan.quote.budget = 115_300
  tab = open_plan(plan)
  expect text_of(tab, "#meter-cost[data-grade=good] p") == "₦115,300 | Budget ₦115,300"
  pull(tab, (70.0, 45.0), (73.0, 45.0))
  expect text_of(tab, "#meter-cost[data-grade=warning] p") == "₦122,800 | Budget ₦115,300"
  tab.press("escape")
  expect meter(tab, "cost") == "₦115,300"
}

test "a free generator that feeds nothing still costs its fuel" {
  var plan = priced_stage()
  plan.network.add(generator(5, 45, Generator { frame: :kva_5, housing: :soundproof }))
  plan.quote.set_price(:generator(:kva_5, :soundproof), 0)
  tab = open_plan(plan)
  expect meter(tab, "cost") == "₦118,900"
  tab.click("Rental list")
  expect rows(tab, "Generators")[1].ends_with(" 5 kVA 3 litres OK")
  expect rows(tab, "To rent")[1] == "1 5 kVA generator, soundproof Generator ₦0"
  expect rows(tab, "To rent").last() == "22 Fuel, 1 litre Gen, Generator ₦26,400"
}

test "large sums fit the meter, the quote and the sheet, on a screen of any width" {
  set_time_limit(120s)
  var plan = priced_stage()
  for rate in plan.quote.prices.keys() { plan.quote.set_price(rate, 100_000_000) }
  plan.quote.set_price(:board, none)
  plan.quote.budget = 100_000_000
  tab = open_plan(plan)
  tab.resize(each(320, 700, 900, 1240), 800)
  expect meter(tab, "cost") == "At least ₦11,000,000,000"
  expect not tab.overflows_horizontally(css("html, main, .meter, #meter-cost p"))
  for screen in ["Quote", "Rental list"] {
    tab.click(screen)
    expect not tab.overflows_horizontally(css("html, main, .schedule"))
  }
}
