import test_tabs { BrowserTab, css, open_tab }
import ../rules/helpers { appliance, at }
import ../rules/plan { Plan }
import ../steps {
  all_clear, checks, click_at, column, drag, enter, enter_in_quote, generator_feeding, meter,
  one_band, open_on_phone, open_plan, priced_stage, rows, saved_plan, select, text_of,
}

with test_tabs

type Way = thicken | move | good_spot | undo

test "a stock length starves the band, and each way out leaves the plan all clear" {
  set_time_limit(120s)
  tab = open_plan(generator_feeding(70, 45, appliance(:live_band, 47, 45)))
  expect meter(tab, "band") == "223.2 V" and checks(tab) == all_clear
  enter_in_quote(tab, "Stock lengths in m", "10, 25, 50")
  expect checks(tab) == "Only 216.9 V reaches Live band."
  match Way.all[each(0..Way.all.size)] {
    :thicken => {
      tab.click("Use thicker cable")
      expect meter(tab, "band") == "221.5 V"
      tab.click("Rental list")
      expect rows(tab, "Cables") == ["C1 Gen → Live band 50 m 6 mm² 21.8 A 32 A 8.5 V OK"]
      tab.click("Ground plan")
    }
    :move => {
      drag(tab, (70.0, 45.0), (69.0, 45.0))
      expect meter(tab, "band") == "223.4 V"
    }
    :good_spot => {
      click_at(tab, 70.0, 45.0)
      tab.click("Move it to a good spot")
    }
    :undo => {
      tab.click("Undo")
      expect meter(tab, "band") == "223.2 V"
    }
  }

  expect checks(tab) == all_clear
}

test "a stock length makes the van hard to start, after a reload too" {
  var plan = generator_feeding(70, 45, appliance(:cooling_van, 40, 45))
  plan.network.set_gauge(2, :mm_4)
  tab = open_plan(plan)
  tab.click("Rental list")
  expect rows(tab, "Appliances") == ["Cooling van 2,400 W Gen C1 224.8 V 204.1 V OK"]
  enter_in_quote(tab, "Stock lengths in m", "10, 25, 50")
  tab.reload()
  expect meter(tab, "caterers") == "222.1 V"
  expect checks(tab) == "Cooling van would start on only 190.8 V."
}

test "a cable's panel and its row give its pieces" {
  set_time_limit(120s)
  (x, needs, rented) = each(
    (33, "31 m", "50 m"),
    (53, "51 m", "55 m (30 + 25)"),
    (58, "56 m", "60 m (50 + 10)"),
    (103, "101 m", "105 m (50 + 30 + 25)"),
  )
  var plan = generator_feeding(5, 45, appliance(:mist_fan, x, 45))
  plan.resize(120, 80)
  plan.quote.lengths = [10, 25, 30, 50]
  tab = open_plan(plan)
  select(tab, "Cable C1")
  expect text_of(tab, ".lengths dd") == "{needs} | {rented}"
  tab.click("Rental list")
  expect column(tab, "Cables", 3) == rented
}

test "a cable of many pieces fits its panel and the sheet" {
  set_time_limit(120s)
  var plan = generator_feeding(0, 45, appliance(:mist_fan, 80, 45))
  plan.network.bend(2, [at(0, 0)])
  plan.quote.lengths = [5]
  tab = open_plan(plan)
  tab.resize(each(1280, 360), 800)
  select(tab, "Cable C1")
  expect not tab.overflows_horizontally(css("#panel"))
  tab.click("Rental list")
  expect not tab.overflows_horizontally(css("main, .schedule, .schedule td"))
}

test "refused lengths change nothing, and are told what's allowed" {
  set_time_limit(120s)
  var plan = one_band()
  plan.quote.lengths = [10, 25]
  tab = open_plan(plan)
  tab.click("Quote")
  for typed in ["10, 4", "10, 201", "12.5", "5, 10, 15, 20, 25, 30, 35, 40, 45"] {
    enter(tab, "Stock lengths in m", typed)
    expect tab.has_text(css(".toast"), "up to 8 whole numbers from 5 to 200")
    expect tab.value("Stock lengths in m") == "10, 25" and tab.is_disabled("Undo")
    tab.click(css(".toast button"))
  }

  enter(tab, "Stock lengths in m", "25 10 25")
  expect tab.value("Stock lengths in m") == "10, 25" and tab.is_disabled("Undo")
}

test "Delete does nothing to the map while the quote is open" {
  tab = open_plan(one_band())
  click_at(tab, 40.0, 38.0)
  tab.click("Quote")
  tab.press("delete")
  expect tab.is_disabled("Undo")
}

test "a generator's panel, its row and the list give its fuel for the hours" {
  set_time_limit(120s)
  tab = open_plan(generator_feeding(70, 45, appliance(:cooling_van, 40, 45)))
  click_at(tab, 70.0, 45.0)
  expect text_of(tab, "#fuel :is(dt, dd)") == "Fuel for 8 hours | 15 litres"
  enter_in_quote(tab, "Hours of running", "10")
  expect text_of(tab, "#fuel :is(dt, dd)") == "Fuel for 10 hours | 18 litres"
  tab.click("Rental list")
  expect rows(tab, "Generators")[0].ends_with(" 20 kVA 18 litres OK")
  expect rows(tab, "To rent").last() == "18 Fuel, 1 litre Gen No price"
  expect text_of(tab, ".note") == "This is for 10 hours of running."
}

test "the prices that the plan needs come first, and typing them gives its total" {
  set_time_limit(120s)
  var plan = priced_stage()
  plan.quote.prices = Map()
  prices = [
    ("10 kVA generator, soundproof", "60,000"),
    ("A metre of 1.5 mm² cable", "100"),
    ("A metre of 6 mm² cable", "300"),
    ("Any board", "5000"),
    ("Any splitter", "1,500"),
    ("A metre of ramp", "2000"),
    ("A litre of fuel", "1200"),
  ]
  tab = open_plan(plan)
  tab.click("Quote")
  expect text_of(tab, "#needed label") == prices.map(it => it.0).join(" | ")
  for (field, typed) in prices { tab.type(field, typed) }
  tab.click("Rental list")
  expect text_of(tab, "#total strong") == "₦115,300"
  tab.click("Undo")
  expect text_of(tab, "#total strong") == "At least ₦92,500"
}

test "the empty field has 8 hours and the rest blank, with a field for every price" {
  tab = open_plan(Plan.empty())
  tab.click("Quote")
  tab.click(css("summary"))
  expect tab.value("Hours of running") == "8" and tab.value("Stock lengths in m") == ""
  expect tab.value("Budget in naira") == ""
  expect tab.count(css(".price")) == 28
  for rate in Rate.every_one() { expect tab.value(rate.label()) == "" }
}

test "each limit is kept once the quote is left, and only the hours can't be blank" {
  set_time_limit(120s)
  (field, least, most) = each(
    ("Hours of running", 1, 24),
    ("Any board", 0, 100_000_000),
    ("Budget in naira", 0, 100_000_000),
  )
  tab = open_plan(priced_stage())
  for typed in ["{least}", most.with_commas(), ""] {
    enter_in_quote(tab, field, typed)
    tab.click("Quote")
    expect tab.value(field)
      == if typed == "" and field == "Hours of running" { "24" } else { typed }
  }
}

test "the example has only sample prices, and each is marked until it's replaced" {
  tab = open_tab("/")
  tab.click("Quote")
  expect tab.value("Hours of running") == "8" and tab.value("Stock lengths in m") == ""
  expect tab.value("Budget in naira") == ""
  expect tab.count(css("#needed .price")) == 11 and tab.count(css("#needed .badge")) == 11
  enter(tab, "A litre of fuel", "1000")
  expect tab.count(css("#needed .badge")) == 10
  tab.click("Clear the sample prices")
  expect tab.count(css(".badge, .samples")) == 0
  tab.click("Rental list")
  expect text_of(tab, "#total strong, .note")
    == "At least ₦42,000 | This is for 8 hours of running."
}

fn is_sample(tab: BrowserTab, field: Str) -> Bool {
  tab.attribute(field, "aria-description") == "Sample"
}

test "a price that's typed over an equal sample is the firm's, and outlasts clearing the samples" {
  set_time_limit(120s)
  tab = open_tab("/")
  tab.click("Quote")
  prices = [("A metre of 6 mm² cable", "300"), ("A litre of fuel", "1,200"), ("Any board", "5000")]
  for (field, typed) in prices {
    enter(tab, field, typed)
    expect not is_sample(tab, field)
  }

  expect tab.count(css("#needed .badge")) == 8
  tab.click("Ground plan")
  expect meter(tab, "cost") == "₦326,000"
  for button in ["Quote", "Undo"] { tab.click(button) }
  expect is_sample(tab, "Any board") and tab.count(css("#needed .badge")) == 9
  tab.click("Redo")
  expect not is_sample(tab, "Any board")
  tab.press_in("Any board", "tab")
  expect tab.is_focused("Any splitter")
  tab.press("tab")
  tab.reload()
  for button in ["Quote", "Clear the sample prices"] { tab.click(button) }
  expect Rate.every_one().filter_map(it => saved_plan(tab).quote.price(it)) == [300, 5000, 1200]
  tab.click("Ground plan")
  expect meter(tab, "cost") == "At least ₦71,200"
}

type Leaving = enter | tab_key | click_a_field | tap_a_screen | press_clear

// The sample is "1,500".
test "clearing the samples keeps a price just if it was typed and accepted, however it was left" {
  set_time_limit(120s)
  (typed, kept): (Text?, Int?) = each(
    (some("1,500"), some(1500)),
    (some("1500"), some(1500)),
    (some("0"), some(0)),
    (some("1,50"), none),
    (none, none),
  )
  tab = open_tab("/")
  tab.click("Quote")
  if typed is some(text) { tab.type("Any splitter", text) } else { tab.click("Any splitter") }
  match Leaving.all[each(0..Leaving.all.size)] {
    :enter => for key in ["enter", "enter"] { tab.press(key) }
    :tab_key => tab.press("tab")
    :click_a_field => tab.click("Any board")
    :tap_a_screen => for screen in ["Rental list", "Quote"] { tab.tap(screen) }
    :press_clear => {}
  }

  tab.click("Clear the sample prices")
  expect saved_plan(tab).quote.prices.values().map(it => Int(it.naira))
    == [kept].filter_map(it => it)
  expect tab.count(css(".toast")) == Int(typed is not none and kept is none)

  // Clearing was one step, and an accepted price one more.
  for _ in 0..=Int(kept is not none) { tab.click("Undo") }
  expect tab.is_disabled("Undo") and is_sample(tab, "Any splitter")
}

test "when two tabs each type in the quote at once, both entries are kept" {
  set_time_limit(120s)
  (tab, other) = (open_plan(priced_stage()), open_tab("/"))
  for it in [tab, other] { it.click("Quote") }
  tab.type("Any board", "6000")
  other.type("Hours of running", "12")
  for it in [other, tab] { it.press("enter") }
  for it in [tab, other] {
    it.click("Rental list")
    expect text_of(it, "#total strong") == "₦127,100"
  }
}

const low_lights = "Only 218.4 V reaches Stage lights."
const ramp = "C1 to Board crosses a guest path, and needs 3 m of ramp."

test "the plan is over budget only if its total is more" {
  set_time_limit(120s)
  tab = open_plan(priced_stage())
  enter_in_quote(tab, "Budget in naira", "115,000")
  expect checks(tab) == "{low_lights} | {ramp} | The plan is ₦300 over budget."
  enter_in_quote(tab, "Budget in naira", "115,300")
  expect checks(tab) == "{low_lights} | {ramp}"
}

test "missing prices are only warned of while there's a budget" {
  set_time_limit(120s)
  tab = open_plan(priced_stage())
  enter_in_quote(tab, "Budget in naira", "115,300")
  click_at(tab, 70.0, 30.0)
  tab.type("How many", "2")
  tab.click("Rental list")
  expect rows(tab, "To rent").filter(it => it.ends_with("No price"))
    == ["1 15 kVA generator, soundproof Gen No price", "1 25 m of 2.5 mm² cable C4 No price"]
  expect rows(tab, "To rent").last() == "24 Fuel, 1 litre Gen ₦28,800"
  expect text_of(tab, "#total strong") == "At least ₦58,800"
  tab.click("Ground plan")
  expect checks(tab)
    == "{low_lights} | {ramp} | Some prices are missing, so the plan may cost more."
  enter_in_quote(tab, "Budget in naira", "")
  expect checks(tab) == "{low_lights} | {ramp}"
}

test "both warnings can be given at once, and each opens the quote" {
  var plan = priced_stage()
  plan.quote.set_price(:board, none)
  plan.quote.budget = 0
  tab = open_plan(plan)
  tab.click(
    each("The plan is ₦110,300 over budget.", "Some prices are missing, so the plan may cost more.")
  )
  expect tab.value("Budget in naira") == "0" and tab.is_focused(css("#quote"))
}

test "on a phone, what's being typed is saved when another screen is tapped" {
  tab = open_on_phone()
  tab.tap("Quote")
  tab.type("Budget in naira", "400000")
  tab.tap("Ground plan")
  expect text_of(tab, "#meter-cost .verdict") == "Budget ₦400,000, sample prices"
}
