import test_tabs { BrowserTab, css, open_tab }
import ../steps {
  click_at, column, drag, meter, one_band, open_plan, pick_tool, point, rows, text_of,
}
import ../rules/equipment { Equipment }
import ../rules/helpers { appliance, at, board, field_with, quiet_generator }
import ../rules/plan { Plan }

with test_tabs

// A second generator (3) is at (10, 38), on the band's other side.
fn two_generators() -> BrowserTab {
  var plan = one_band()
  plan.add(:generator, at(10, 38))
  tab = open_plan(plan)
  tab.click("Cable")
  tab
}

// A freezer draws 500 / 230 A, and loses 2.30 V in 20 + 10 + 3 m of 1.5 mm² cable.
test "someone places a freezer and a generator, and lays a bent cable between them" {
  tab = open_plan(Plan.empty())
  tab.click("Appliance")
  tab.click("Add Chest freezer")
  click_at(tab, 30.0, 30.0)
  expect text_of(tab, "#meter-caterers .verdict") == "Unpowered"
  pick_tool(tab, "Generator")
  click_at(tab, 10.0, 40.0)
  tab.click("Cable")
  click_at(tab, 10.0, 40.0)
  click_at(tab, 30.0, 40.0)
  point(tab, 30.5, 30.5)
  expect text_of(tab, "#loose-length") == "33 m"
  click_at(tab, 30.5, 30.5)
  expect meter(tab, "caterers") == "227.7 V"
  expect tab.attribute(css(".core"), "points") == "100,400 300,400 300,300"
}

test "a cable can start at the photo booth, and end at the fans that will feed it" {
  tab = open_tab("/")
  tab.click("Cable")
  drag(tab, (48.0, 45.0), (59.0, 37.0))
  expect tab.count(css(".toast")) == 0
  expect tab.attribute(css("[data-tag=C10] .core"), "points") == "590,370 480,450"
}

test "a cable between two generators is refused" {
  tab = two_generators()
  drag(tab, (10.0, 38.0), (40.0, 38.0))
  expect tab.has_text(css(".toast"), "That would join Generator 2 and Generator.")
  expect tab.count(css(".wire")) == 1 and tab.is_disabled("Undo")
}

test "a second feed to the band is refused, but can take the place of the first" {
  tab = two_generators()
  (from, to) = each(((10.0, 38.0), (23.0, 38.0)), ((23.0, 38.0), (10.0, 38.0)))
  drag(tab, from, to)
  expect tab.attribute(css(".core"), "points") == "400,380 230,380"
  tab.click("Feed Live band this way instead")
  expect tab.attribute(css(".core"), "points") == "100,380 230,380"
}

// Lays a cable between two places, from each end in turn.
fn lay_either_way(tab: BrowserTab, one: (F64, F64), other: (F64, F64)) {
  pick_tool(tab, "Cable")
  (from, to) = each((one, other), (other, one))
  drag(tab, from, to)
}

test "a cable that would close a loop is offered in place of the feed to its far end" {
  set_time_limit(120s)
  tab = open_tab("/")
  lay_either_way(tab, (31.0, 4.0), (21.0, 18.0))
  expect tab.is_visible("Those two are already on the same circuit.") and tab.is_disabled("Undo")
  tab.click("Feed Stage lights this way instead")
  expect (meter(tab, "band"), meter(tab, "cost")) == ("223.5 V", "₦324,600")
  tab.click("Rental list")
  expect rows(tab, "Cables")[1].starts_with("C2 Stage board → Live band 18 m 4 mm² ")
  expect rows(tab, "Cables")[2].starts_with("C3 Stage board → Stage lights 21 m 1.5 mm² ")
}

test "a cable between two things that already have one is refused, with no offer" {
  tab = open_tab("/")
  lay_either_way(tab, (31.0, 4.0), (29.0, 18.0))
  expect tab.is_visible("Those two are already on the same circuit.") and tab.is_disabled("Undo")
  expect not tab.has_text(css(".toast"), "this way instead")
}

test "with no power, a second board is refused as a fan's feed, and offered in the first's place" {
  set_time_limit(120s)
  var plan = field_with([
    board(10, 40),
    appliance(:mist_fan, 20, 40),
    Equipment { ..board(30, 40), name: "Board 2" },
  ])
  plan.network.lay(1, 2, [])
  tab = open_plan(plan)
  lay_either_way(tab, (30.0, 40.0), (20.0, 40.0))
  expect tab.is_visible("Mist fan already has a cable that feeds it.")
  tab.click("Feed Mist fan this way instead")
  tab.click("Rental list")
  expect rows(tab, "Cables") == ["C1 Board 2 → Mist fan 13 m 1.5 mm² 1.6 A 13 A – Not live"]
}

test "a cable keeps its bends in order, from whichever end it's drawn" {
  var plan = one_band()
  plan.add(:generator, at(10, 38))
  is_fed = each(false, true)
  if not is_fed { plan.network.unplug(2) }
  tab = open_plan(plan)
  tab.click("Cable")
  clicks = [(10.0, 38.0), (10.0, 28.0), (23.0, 28.0), (23.0, 38.0)].list()
  for (x, y) in each(clicks, clicks.reversed()) { click_at(tab, x, y) }
  if is_fed { tab.click("Feed Live band this way instead") }
  expect tab.attribute(css(".core"), "points") == "100,380 100,280 230,280 230,380"
}

test "an offer lapses once the plan has changed" {
  tab = two_generators()
  drag(tab, (10.0, 38.0), (23.0, 38.0))
  tab.click("Move")
  drag(tab, (40.0, 38.0), (40.0, 30.0))
  tab.click("Feed Live band this way instead")
  expect tab.attribute(css(".core"), "points") == "400,300 230,380"
}

test "a cable that's given up halfway leaves nothing behind" {
  tab = two_generators()
  click_at(tab, 10.0, 38.0)
  click_at(tab, 10.0, 20.0)
  expect tab.count(css(".loose")) == 1
  tab.click("Cancel")
  expect tab.count(css(".loose")) == 0 and tab.is_disabled("Undo")
}

test "a path that's drawn over a cable marks the crossing" {
  tab = open_plan(one_band())
  tab.click("Path")
  click_at(tab, 30.0, 20.0)
  click_at(tab, 30.0, 20.0)
  expect tab.is_disabled("Finish path")
  click_at(tab, 30.0, 45.0)
  tab.click("Finish path")
  expect tab.attribute(css(".crossing"), "transform") == "translate(300 380) scale(1)"
}

test "a canopy can be placed without the pointer" {
  tab = open_plan(Plan.empty())
  tab.click("Canopy")
  tab.click("Add canopy: Guests")
  tab.click("Put it in the middle")
  expect tab.attribute(css(".tent[data-purpose=guests]"), "transform") == "translate(320 205)"
}

test "a path that has been drawn over a cable gets its ramp on the rental list" {
  tab = open_plan(one_band())
  tab.click("Path")
  click_at(tab, 30.0, 20.0)
  click_at(tab, 30.0, 45.0)
  tab.click("Rental list")
  expect tab.is_visible("C1 to Live band crosses a guest path, and needs 3 m of ramp.")
}

test "Undo takes back a path's last corner, and not the edit before the path" {
  tab = open_plan(one_band())
  drag(tab, (40.0, 38.0), (65.0, 45.5))
  tab.click("Path")
  for y in [20.0, 30.0, 40.0] { click_at(tab, 10.0, y) }
  tab.press("ctrl+z")
  expect meter(tab, "noise") == "62.1 dB"
  tab.click("Finish path")
  expect tab.attribute(css(".footsteps"), "points") == "100,200 100,300"
}

fn draw_path(tab: BrowserTab, x: F64) {
  tab.click("Path")
  for y in [20.0, 30.0] { click_at(tab, x, y) }
}

test "a path that's being drawn is kept whatever is pressed next, unless it's canceled" {
  set_time_limit(120s)
  tab = open_plan(one_band())
  ways_out: List<List<Text>> = [
    ["Move"],
    ["Cable"],
    ["Path"],
    [css(".tool", text: "Generator")],
    ["Board"],
    ["Appliance", "Add Mist fan"],
    ["Canopy", "Add canopy: Guests"],
    [css(".finding")],
    ["Rental list", "Ground plan"],
    ["Plan", "How it works", "Close"],
    ["Plan", "Start with an empty field", "Undo"],
  ]

  for done, presses in ways_out {
    draw_path(tab, F64(done + 1) * 2.0)
    for target in presses { tab.click(target) }
    expect tab.count(css(".footsteps")) == done + 1
  }

  draw_path(tab, 70.0)
  tab.click("Cancel")
  draw_path(tab, 70.0)
  tab.press("escape")
  expect tab.count(css(".footsteps")) == ways_out.size and tab.count(css(".corner")) == 0
}

test "while anything is being drawn, Undo takes back one click at a time, and Redo waits" {
  tab = open_plan(one_band())
  drag(tab, (40.0, 38.0), (65.0, 45.5))
  drag(tab, (65.0, 45.5), (70.0, 45.5))
  tab.click("Undo")
  (button, line) = each(("Path", ".preview .path"), ("Cable", ".loose"))
  tab.click(button)
  for (x, y) in [(23.0, 38.0), (10.0, 30.0), (10.0, 20.0)] { click_at(tab, x, y) }
  tab.press("ctrl+shift+z")
  tab.click("Undo")
  expect tab.attribute(css(line), "points") == "230,380 100,300"
  for _ in 0..2 { tab.click("Undo") }
  expect meter(tab, "noise") == "62.1 dB"
  tab.click("Undo")
  expect meter(tab, "noise") == "66.0 dB" and tab.count(css(".footsteps")) == 0
}

// The fans draw 6.1 A, and lose 4.5 V, 3.1 V and 2.5 V in the three cables.
test "a chain that's laid from its far end turns round to meet its generator" {
  set_time_limit(120s)
  var plan = field_with([
    Equipment { ..board(30, 45), name: "Far" },
    appliance(:mist_fan, 20, 45, 4),
    Equipment { ..board(50, 45), name: "Near" },
    quiet_generator(70, 45),
    Equipment { ..quiet_generator(10, 30), name: "Spare" },
  ])
  plan.network.lay(1, 2, [])
  plan.network.lay(1, 3, [at(30, 35), at(50, 35)])
  plan.network.set_gauge(3, :mm_4)
  tab = open_plan(plan)
  tab.click("Cable")
  drag(tab, (50.0, 45.0), (70.0, 45.0))
  expect meter(tab, "fans") == "219.8 V" and tab.count(css(".toast")) == 0
  expect tab.attribute(css("[data-tag=C2] .core"), "points") == "500,450 500,350 300,350 300,450"
  tab.click("Rental list")
  expect rows(tab, "Cables") == [
    "C1 Gen → Near 23 m 1.5 mm² 6.1 A 13 A 4.5 V OK",
    "C2 Near → Far 43 m 4 mm² 6.1 A 25 A 3.2 V OK",
    "C3 Far → Mist fan 13 m 1.5 mm² 6.1 A 13 A 2.6 V OK",
  ]
  tab.click("Undo")
  expect column(tab, "Cables", 2) == "Far → Mist fan | Far → Near"
  expect tab.is_visible("No power reaches Mist fan.") and tab.is_disabled("Undo")
  for button in ["Redo", "Ground plan", "Cable"] { tab.click(button) }
  drag(tab, (10.0, 30.0), (30.0, 45.0))
  expect tab.has_text(css(".toast"), "That would join Spare and Gen.")
  expect tab.count(css(".wire")) == 3
}
