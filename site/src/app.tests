import test_tabs { css, open_tab }
import ./rules/equipment { Appliance }
import ./rules/helpers { at }
import ./steps {
  click_at, enter, meter, one_band, open_on_phone, open_plan, pick_from_menu, pick_tool,
  priced_stage, rows, select, text_of,
}

with test_tabs

// README.md walks through this.
test "a first visitor quiets the stage generator, feeds the photo booth, and reads the list" {
  set_time_limit(120s)
  tab = open_tab("/")
  expect text_of(tab, ".meter strong") == "61.9 dB | 223.0 V | 220.3 V | 222.0 V | ₦326,000"
  click_at(tab, 23.0, 4.0)
  tab.click("Move it to a good spot")
  expect text_of(tab, ".meter strong") == "58.7 dB | 220.9 V | 219.6 V | 222.0 V | ₦332,500"
  pick_tool(tab, "Cable")
  click_at(tab, 59.0, 37.0)
  click_at(tab, 48.0, 45.0)
  expect text_of(tab, ".meter strong") == "59.0 dB | 220.9 V | 219.1 V | 221.7 V | ₦369,000"
  tab.click("Rental list")
  expect rows(tab, "Generators")[1].starts_with("Kitchen generator ")
  expect rows(tab, "Generators")[1].contains(" 20.3 kVA 25 kVA ")
  expect rows(tab, "Cables")[9].starts_with("C10 Groom's fans → Photo booth 17 m 1.5 mm² ")
  expect tab.texts(css(".outstanding li")) == [
    "C4 to Bride's fans crosses a guest path, and needs 3 m of ramp.",
    "C9 to Couple's fans crosses a guest path, and needs 3 m of ramp.",
  ]
}

test "every screen fits a phone, and a finger drags a generator there" {
  tab = open_on_phone()
  tab.finger_down(css("#field"), 230.0, 40.0)
  tab.finger_move(css("#field"), 70.0, 90.0)
  tab.finger_up()
  expect meter(tab, "noise") == "58.2 dB"
  for screen in Screen.all {
    tab.click(screen.label)
    expect not tab.overflows_horizontally(css("html, main"))
  }
}

test "the largest loads on the longest cables leave no voltage, and break nothing" {
  var plan = one_band()
  plan.resize(200, 200)
  plan.network.bend(2, List.filled_by(60, i => at(i % 2 * 200, i % 2 * 200)))
  plan.network.set_gauge(2, :mm_1_5)
  for i in 0..30 {
    :equipment(id) = plan.add(:appliance(:freezer), at(i * 6, 100)) else panic("it's equipment")
    plan.network.set_appliance(id, Appliance { model: :freezer, watts: 20_000, count: 50 })
    plan.network.lay(id - 1, id, [])
  }

  expect meter(open_plan(plan), "caterers") == "0.0 V"
}

test "nothing that someone does at random breaks the page" {
  set_time_limit(120s)
  open_tab("/").run_random_steps(80)
}

test "every number field gives its range for whatever it refuses, and takes its limit" {
  set_time_limit(120s)
  (place, field, least, most) = each(
    ("Live band", "Watts each", 1, 20_000),
    ("Live band", "How many", 1, 50),
    ("Couple's table", "Width in m", 2, 30),
    ("Couple's table", "Depth in m", 2, 30),
    ("Settings", "Field width in m", 30, 200),
    ("Settings", "Field depth in m", 30, 200),
    ("Quote", "Hours of running", 1, 24),
    ("Quote", "Budget in naira", 0, 100_000_000),
    ("Quote", "Any board", 0, 100_000_000),
  )
  tab = open_plan(priced_stage())
  match place {
    "Settings" => pick_from_menu(tab, "Wedding name and field size")
    "Quote" => tab.click("Quote")
    else => select(tab, place)
  }

  // A new field here needs a row above. "Any board" stands for all the prices.
  expect tab.count(css("input[inputmode=numeric]:not(.price *)")) == 2

  var refused: List<Text> = ["{least - 1}", "{most + 1}", "{least}.5", "7.5", "two"]
  if field is not "Budget in naira" | "Any board" { refused.push("") }
  before = tab.value(field)
  for typed in refused {
    enter(tab, field, typed)
    expect tab.has_text(
      css(if place == "Settings" { "dialog .alert" } else { ".toast" }),
      "{field} takes a whole number from {least} to {most.with_commas()}.",
    )
    expect tab.stored(:unsent, "plan") is none

    // The dialog keeps what was typed, for it to be corrected.
    if place == "Settings" { continue }
    expect tab.value(field) == before and tab.is_disabled("Undo")
    tab.click(css(".toast button"))
  }

  enter(tab, field, most.with_commas())
  expect tab.is_enabled("Undo") and tab.count(css(".toast, dialog")) == 0
}
