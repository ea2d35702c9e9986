import test_tabs { css, open_blank_tab, open_tab }
import ./rules/equipment { Appliance }
import ./rules/helpers { at }
import ./steps { meter, one_band, open_plan }

with test_tabs

test "both screens fit a phone, and a finger drags a generator there" {
  tab = open_blank_tab()
  tab.add_touch_screen()
  tab.resize(360, 740)
  tab.visit("/")
  tab.finger_down(css("#field"), 230.0, 40.0)
  tab.finger_move(css("#field"), 70.0, 90.0)
  tab.finger_up()
  expect meter(tab, "noise") == "58.2 dB"
  expect not tab.overflows_horizontally(css("html, main"))
  tab.click("Rental list")
  expect not tab.overflows_horizontally(css("html, main"))
}

test "the largest loads on the longest cables leave no voltage, and break nothing" {
  var plan = one_band()
  plan.resize(200, 200)
  plan.network.bend(2, List.filled_by(60, i => at(i % 2 * 200, i % 2 * 200)))
  plan.network.set_gauge(2, :mm_1_5)
  for i in 0..30 {
    :equipment(id) = plan.add(:appliance(:freezer), at(i * 6, 100)) else panic("it's equipment")
    plan.network.set_appliance(id, Appliance { model: :freezer, watts: 20_000, count: 50 })
    plan.network.lay(id - 1, id, [])
  }

  expect meter(open_plan(plan), "caterers") == "0.0 V"
}

test "nothing that someone does at random breaks the page" {
  set_time_limit(120s)
  open_tab("/").run_random_steps(80)
}
