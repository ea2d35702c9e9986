import test_tabs { css }
import ../rules/equipment { Generator }
import ../rules/helpers { appliance, generator }
import ../steps { generator_feeding, meter, open_plan, priced_stage, pull, rows, text_of }

with test_tabs

test "the cost is a dash while nothing has a price" {
  tab = open_plan(generator_feeding(70, 45, appliance(:cooling_van, 40, 45)))
  expect text_of(tab, "#meter-cost :is(h2, p)") == "Cost | – | No budget"
}

// From 3 m further off, the board's cable is 50 m, which adds 25 m at ₦300.
test "the cost shows the budget, and follows a drag" {
  var plan = priced_stage()
  plan.quote.budget = 115_300
  tab = open_plan(plan)
  expect text_of(tab, "#meter-cost[data-grade=good] p") == "₦115,300 | Budget ₦115,300"
  pull(tab, (70.0, 45.0), (73.0, 45.0))
  expect text_of(tab, "#meter-cost[data-grade=warning] p") == "₦122,800 | Budget ₦115,300"
  tab.press("escape")
  expect meter(tab, "cost") == "₦115,300"
}

test "a free generator that feeds nothing still costs its fuel" {
  var plan = priced_stage()
  plan.network.add(generator(5, 45, Generator { frame: :kva_5, housing: :soundproof }))
  plan.quote.set_price(:generator(:kva_5, :soundproof), 0)
  tab = open_plan(plan)
  expect meter(tab, "cost") == "₦118,900"
  tab.click("Rental list")
  expect rows(tab, "Generators")[1].ends_with(" 5 kVA 3 litres OK")
  expect rows(tab, "To rent")[1] == "1 5 kVA generator, soundproof Generator ₦0"
  expect rows(tab, "To rent").last() == "22 Fuel, 1 litre Gen, Generator ₦26,400"
}

test "large sums fit the meter, the quote and the sheet, on a screen of any width" {
  set_time_limit(120s)
  var plan = priced_stage()
  for rate in plan.quote.prices.keys() { plan.quote.set_price(rate, 100_000_000) }
  plan.quote.set_price(:board, none)
  plan.quote.budget = 100_000_000
  tab = open_plan(plan)
  tab.resize(each(320, 700, 900, 1240), 800)
  expect meter(tab, "cost") == "At least ₦11,000,000,000"
  expect not tab.overflows_horizontally(css("html, main, .meter, #meter-cost p"))
  for screen in ["Quote", "Rental list"] {
    tab.click(screen)
    expect not tab.overflows_horizontally(css("html, main, .schedule"))
  }
}
