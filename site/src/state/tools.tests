import test_tabs { BrowserTab, css }
import ../steps { click_at, drag, meter, one_band, open_plan, pick_tool, point, text_of }
import ../rules/helpers { at }
import ../rules/plan { Plan }

with test_tabs

// A freezer draws 500 / 230 A, and loses 2.30 V in 20 + 10 + 3 m of 1.5 mm² cable.
test "someone places a freezer and a generator, and lays a bent cable between them" {
  tab = open_plan(Plan.empty())
  tab.click("Appliance")
  tab.click("Add Chest freezer")
  click_at(tab, 30.0, 30.0)
  expect text_of(tab, "#meter-caterers .verdict") == "Unpowered"
  pick_tool(tab, "Generator")
  click_at(tab, 10.0, 40.0)
  tab.click("Cable")
  click_at(tab, 10.0, 40.0)
  click_at(tab, 30.0, 40.0)
  point(tab, 30.5, 30.5)
  expect text_of(tab, "#loose-length") == "33 m"
  click_at(tab, 30.5, 30.5)
  expect meter(tab, "caterers") == "227.7 V"
  expect tab.attribute(css(".core"), "points") == "100,400 300,400 300,300"
}

test "a cable that's given up halfway leaves nothing behind" {
  var plan = one_band()
  plan.add(:generator, at(10, 38))
  tab = open_plan(plan)
  tab.click("Cable")
  click_at(tab, 10.0, 38.0)
  click_at(tab, 10.0, 20.0)
  expect tab.count(css(".loose")) == 1
  tab.click("Cancel")
  expect tab.count(css(".loose")) == 0 and tab.is_disabled("Undo")
}

test "a path that's drawn over a cable marks the crossing" {
  tab = open_plan(one_band())
  tab.click("Path")
  click_at(tab, 30.0, 20.0)
  click_at(tab, 30.0, 20.0)
  expect tab.is_disabled("Finish path")
  click_at(tab, 30.0, 45.0)
  tab.click("Finish path")
  expect tab.attribute(css(".crossing"), "transform") == "translate(300 380) scale(1)"
}

test "a canopy can be placed without the pointer" {
  tab = open_plan(Plan.empty())
  tab.click("Canopy")
  tab.click("Add canopy: Guests")
  tab.click("Put it in the middle")
  expect tab.attribute(css(".tent[data-purpose=guests]"), "transform") == "translate(320 205)"
}

test "a path that has been drawn over a cable gets its ramp on the rental list" {
  tab = open_plan(one_band())
  tab.click("Path")
  click_at(tab, 30.0, 20.0)
  click_at(tab, 30.0, 45.0)
  tab.click("Rental list")
  expect tab.is_visible("C1 to Live band crosses a guest path, and needs 3 m of ramp.")
}

test "Undo takes back a path's last corner, and not the edit before the path" {
  tab = open_plan(one_band())
  drag(tab, (40.0, 38.0), (65.0, 45.5))
  tab.click("Path")
  for y in [20.0, 30.0, 40.0] { click_at(tab, 10.0, y) }
  tab.press("ctrl+z")
  expect meter(tab, "noise") == "62.1 dB"
  tab.click("Finish path")
  expect tab.attribute(css(".footsteps"), "points") == "100,200 100,300"
}

fn draw_path(tab: BrowserTab, x: F64) {
  tab.click("Path")
  for y in [20.0, 30.0] { click_at(tab, x, y) }
}

test "a path that's being drawn is kept whatever is pressed next, unless it's canceled" {
  set_time_limit(120s)
  tab = open_plan(one_band())
  ways_out: List<List<Text>> = [
    ["Move"],
    ["Cable"],
    ["Path"],
    [css(".tool", text: "Generator")],
    ["Board"],
    ["Appliance", "Add Mist fan"],
    ["Canopy", "Add canopy: Guests"],
    [css(".finding")],
    ["Rental list", "Ground plan"],
    ["Plan", "How it works", "Close"],
    ["Plan", "Start with an empty field", "Undo"],
  ]

  for done, presses in ways_out {
    draw_path(tab, F64(done + 1) * 2.0)
    for target in presses { tab.click(target) }
    expect tab.count(css(".footsteps")) == done + 1
  }

  draw_path(tab, 70.0)
  tab.click("Cancel")
  draw_path(tab, 70.0)
  tab.press("escape")
  expect tab.count(css(".footsteps")) == ways_out.size and tab.count(css(".corner")) == 0
}

test "while anything is being drawn, Undo takes back one click at a time, and Redo waits" {
  tab = open_plan(one_band())
  drag(tab, (40.0, 38.0), (65.0, 45.5))
  drag(tab, (65.0, 45.5), (70.0, 45.5))
  tab.click("Undo")
  (button, line) = each(("Path", ".preview .path"), ("Cable", ".loose"))
  tab.click(button)
  for (x, y) in [(23.0, 38.0), (10.0, 30.0), (10.0, 20.0)] { click_at(tab, x, y) }
  tab.press("ctrl+shift+z")
  tab.click("Undo")
  expect tab.attribute(css(line), "points") == "230,380 100,300"
  for _ in 0..2 { tab.click("Undo") }
  expect meter(tab, "noise") == "62.1 dB"
  tab.click("Undo")
  expect meter(tab, "noise") == "66.0 dB" and tab.count(css(".footsteps")) == 0
}
