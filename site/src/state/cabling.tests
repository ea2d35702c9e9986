import test_tabs { BrowserTab, css, open_tab }
import ../steps { click_at, column, drag, meter, one_band, open_plan, pick_tool, rows }
import ../rules/equipment { Equipment }
import ../rules/helpers { appliance, at, board, field_with, quiet_generator }

with test_tabs

// A second generator (3) is at (10, 38), on the band's other side.
fn two_generators() -> BrowserTab {
  var plan = one_band()
  plan.add(:generator, at(10, 38))
  tab = open_plan(plan)
  tab.click("Cable")
  tab
}

test "a cable can start at the photo booth, and end at the fans that will feed it" {
  tab = open_tab("/")
  tab.click("Cable")
  drag(tab, (48.0, 45.0), (59.0, 37.0))
  expect tab.count(css(".toast")) == 0
  expect tab.attribute(css("[data-tag=C10] .core"), "points") == "590,370 480,450"
}

test "a cable between two generators is refused" {
  tab = two_generators()
  drag(tab, (10.0, 38.0), (40.0, 38.0))
  expect tab.has_text(css(".toast"), "That would join Generator 2 and Generator.")
  expect tab.count(css(".wire")) == 1 and tab.is_disabled("Undo")
}

test "a second feed to the band is refused, but can take the place of the first" {
  tab = two_generators()
  (from, to) = each(((10.0, 38.0), (23.0, 38.0)), ((23.0, 38.0), (10.0, 38.0)))
  drag(tab, from, to)
  expect tab.attribute(css(".core"), "points") == "400,380 230,380"
  tab.click("Feed Live band this way instead")
  expect tab.attribute(css(".core"), "points") == "100,380 230,380"
}

// Lays a cable between two places, from each end in turn.
fn lay_either_way(tab: BrowserTab, one: (F64, F64), other: (F64, F64)) {
  pick_tool(tab, "Cable")
  (from, to) = each((one, other), (other, one))
  drag(tab, from, to)
}

test "a cable that would close a loop is offered in place of the feed to its far end" {
  set_time_limit(120s)
  tab = open_tab("/")
  lay_either_way(tab, (31.0, 4.0), (21.0, 18.0))
  expect tab.is_visible("Those two are already on the same circuit.") and tab.is_disabled("Undo")
  tab.click("Feed Stage lights this way instead")
  expect (meter(tab, "band"), meter(tab, "cost")) == ("223.5 V", "₦324,600")
  tab.click("Rental list")
  expect rows(tab, "Cables")[1].starts_with("C2 Stage board → Live band 18 m 4 mm² ")
  expect rows(tab, "Cables")[2].starts_with("C3 Stage board → Stage lights 21 m 1.5 mm² ")
}

test "a cable between two things that already have one is refused, with no offer" {
  tab = open_tab("/")
  lay_either_way(tab, (31.0, 4.0), (29.0, 18.0))
  expect tab.is_visible("Those two are already on the same circuit.") and tab.is_disabled("Undo")
  expect not tab.has_text(css(".toast"), "this way instead")
}

test "with no power, a second board is refused as a fan's feed, and offered in the first's place" {
  set_time_limit(120s)
  var plan = field_with([
    board(10, 40),
    appliance(:mist_fan, 20, 40),
    Equipment { ..board(30, 40), name: "Board 2" },
  ])
  plan.network.lay(1, 2, [])
  tab = open_plan(plan)
  lay_either_way(tab, (30.0, 40.0), (20.0, 40.0))
  expect tab.is_visible("Mist fan already has a cable that feeds it.")
  tab.click("Feed Mist fan this way instead")
  tab.click("Rental list")
  expect rows(tab, "Cables") == ["C1 Board 2 → Mist fan 13 m 1.5 mm² 1.6 A 13 A – Not live"]
}

test "a cable keeps its bends in order, from whichever end it's drawn" {
  var plan = one_band()
  plan.add(:generator, at(10, 38))
  is_fed = each(false, true)
  if not is_fed { plan.network.unplug(2) }
  tab = open_plan(plan)
  tab.click("Cable")
  clicks = [(10.0, 38.0), (10.0, 28.0), (23.0, 28.0), (23.0, 38.0)].list()
  for (x, y) in each(clicks, clicks.reversed()) { click_at(tab, x, y) }
  if is_fed { tab.click("Feed Live band this way instead") }
  expect tab.attribute(css(".core"), "points") == "100,380 100,280 230,280 230,380"
}

test "an offer lapses once the plan has changed" {
  tab = two_generators()
  drag(tab, (10.0, 38.0), (23.0, 38.0))
  tab.click("Move")
  drag(tab, (40.0, 38.0), (40.0, 30.0))
  tab.click("Feed Live band this way instead")
  expect tab.attribute(css(".core"), "points") == "400,300 230,380"
}

// The fans draw 6.1 A, and lose 4.5 V, 3.1 V and 2.5 V in the three cables.
test "a chain that's laid from its far end turns round to meet its generator" {
  set_time_limit(120s)
  var plan = field_with([
    Equipment { ..board(30, 45), name: "Far" },
    appliance(:mist_fan, 20, 45, 4),
    Equipment { ..board(50, 45), name: "Near" },
    quiet_generator(70, 45),
    Equipment { ..quiet_generator(10, 30), name: "Spare" },
  ])
  plan.network.lay(1, 2, [])
  plan.network.lay(1, 3, [at(30, 35), at(50, 35)])
  plan.network.set_gauge(3, :mm_4)
  tab = open_plan(plan)
  tab.click("Cable")
  drag(tab, (50.0, 45.0), (70.0, 45.0))
  expect meter(tab, "fans") == "219.8 V" and tab.count(css(".toast")) == 0
  expect tab.attribute(css("[data-tag=C2] .core"), "points") == "500,450 500,350 300,350 300,450"
  tab.click("Rental list")
  expect rows(tab, "Cables") == [
    "C1 Gen → Near 23 m 1.5 mm² 6.1 A 13 A 4.5 V OK",
    "C2 Near → Far 43 m 4 mm² 6.1 A 25 A 3.2 V OK",
    "C3 Far → Mist fan 13 m 1.5 mm² 6.1 A 13 A 2.6 V OK",
  ]
  tab.click("Undo")
  expect column(tab, "Cables", 2) == "Far → Mist fan | Far → Near"
  expect tab.is_visible("No power reaches Mist fan.") and tab.is_disabled("Undo")
  for button in ["Redo", "Ground plan", "Cable"] { tab.click(button) }
  drag(tab, (10.0, 30.0), (30.0, 45.0))
  expect tab.has_text(css(".toast"), "That would join Spare and Gen.")
  expect tab.count(css(".wire")) == 3
}
