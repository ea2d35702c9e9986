import json
import test_tabs { BrowserTab, css }
import ../rules/geometry { Point }
import ../rules/helpers { at }
import ../rules/plan { Plan }
import ../steps { open_plan }

with test_tabs

const guests = ".target[aria-label=Guests]"

// A canopy of 16 × 9 m is at (20, 30), with a fan (1) at its middle. A board (2) is at (31, 30).
fn canopy_and_board() -> Plan {
  var plan = Plan.empty()
  plan.add(:canopy(:guests), at(20, 30))
  plan.add(:appliance(:mist_fan), at(20, 30))
  plan.add(:board, at(31, 30))
  plan
}

fn saved_plan(tab: BrowserTab) -> Plan {
  json.try_decode<Plan>(tab.stored(:unsent, "plan") else "") else panic("a plan was saved")
}

// The canopy's place, and then each piece of equipment's.
fn places(tab: BrowserTab) -> List<Point> {
  plan = saved_plan(tab)
  [plan.ground.canopies[1].at] + plan.network.equipment.map((_, it) => it.at)
}

test "a canopy that's moved by the arrows leaves a board that it passes over" {
  set_time_limit(120s)
  tab = open_plan(canopy_and_board())
  tab.focus(css(guests))
  for _ in 0..25 { tab.press("right") }
  expect places(tab) == [at(45, 30), at(45, 30), at(31, 30)]
}
