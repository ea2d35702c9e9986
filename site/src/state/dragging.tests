import test_tabs { BrowserTab, open_tab }
import ../rules/geometry { Point, Spot }
import ../rules/helpers { at }
import ../rules/plan { Plan }
import ../steps { enter, on_map, open_plan, saved_plan, select }

with test_tabs

// A canopy of 16 × 9 m is at (20, 30), with a fan (1) at its middle. A board (2) is at (31, 30).
fn canopy_and_board() -> Plan {
  var plan = Plan.empty()
  plan.add(:canopy(:guests), at(20, 30))
  plan.add(:appliance(:mist_fan), at(20, 30))
  plan.add(:board, at(31, 30))
  plan
}

// The canopy's place, and then each piece of equipment's.
fn places(tab: BrowserTab) -> List<Point> {
  plan = saved_plan(tab)
  [plan.ground.canopies[1].at] + plan.network.equipment.map((_, it) => it.at)
}

test "a canopy that's moved by the arrows leaves a board that it passes over" {
  set_time_limit(120s)
  tab = open_plan(canopy_and_board())
  select(tab, "Guests")
  for _ in 0..25 { tab.press("right") }
  expect places(tab) == [at(45, 30), at(45, 30), at(31, 30)]
}

// The fan stops the canopy at the bottom fence, so one of those presses does nothing.
test "a run of presses in any direction does what one drag does" {
  set_time_limit(120s)
  var plan = canopy_and_board()
  for place in [at(9, 30), at(20, 23), at(20, 37), at(20, 48)] { plan.add(:board, place) }
  tab = open_plan(plan)
  select(tab, "Guests")
  for (key, times, x, y) in [
    ("left", 3, -15.0, 0.0),
    ("right", 6, 15.0, 0.0),
    ("left", 3, 0.0, 0.0),
    ("up", 3, 0.0, -15.0),
    ("down", 8, 0.0, 20.0),
    ("up", 1, 0.0, 15.0),
  ] {
    for _ in 0..times { tab.press("shift+{key}") }
    var dragged = copy plan
    dragged.shift(:canopy(1), Spot { x: x * 10.0, y: y * 10.0 })
    expect saved_plan(tab) == dragged
  }
}

type Between = refocus | select_board | let_go | resize | undo_and_redo | other_tab

test "selecting something else, or any other edit, ends a run of presses" {
  set_time_limit(120s)
  tab = open_plan(canopy_and_board())
  between = Between.all[each(0..Between.all.size)]
  tab.press_in(on_map("Guests"), "shift+right")
  match between {
    :refocus => tab.press("enter")
    :select_board => select(tab, "Board")
    :let_go => tab.press("escape")
    :resize => { enter(tab, "Depth in m", "10") }
    :undo_and_redo => for key in ["ctrl+z", "ctrl+shift+z"] { tab.press(key) }
    :other_tab => open_tab("/").press_in(on_map("Couple's table"), "left")
  }

  tab.press_in(on_map("Guests"), "shift+right")
  expect places(tab) == [at(30, 30), at(30, 30), at(if between == :refocus { 31 } else { 36 }, 30)]
}

test "a run can begin with the press that selects the canopy" {
  tab = open_plan(canopy_and_board())
  tab.press_in(on_map("Guests"), "escape")
  for _ in 0..2 { tab.press("shift+right") }
  expect places(tab) == [at(30, 30), at(30, 30), at(31, 30)]
}
