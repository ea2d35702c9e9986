// The Duplicate button, from the press to the checks and the sheet.
import test_tabs { BrowserTab, css }
import ../rules/equipment { Appliance, Equipment, Generator }
import ../rules/geometry { Point }
import ../rules/ground { Canopy }
import ../rules/helpers { appliance, at, board, field_with, guests, quiet_generator }
import ../rules/plan { Plan }
import ../rules/wiring { Cable }
import ../steps {
  all_clear, checks, column, drag, meter, on_map, open_on_phone, open_plan, pick_tool, rows,
  saved_plan, select, text_of,
}

with test_tabs

fn press_duplicate(tab: BrowserTab, name: Str) {
  select(tab, name)
  tab.click("Duplicate")
}

// Each canopy but the couple's table.
fn canopies(tab: BrowserTab) -> List<(Text, Point)> {
  saved_plan(tab).ground.canopies[1..].map(it => (it.name, it.at))
}

fn guests_with_fans() -> Plan {
  things = [quiet_generator(5, 45), board(24, 42), appliance(:mist_fan, 15, 30, 3)]
  var plan = field_with(things, canopy: guests(15, 30))
  for to in [2, 3] { plan.network.refeed(to, Cable { from: to - 1 }) }
  plan
}

fn caterers() -> Plan {
  things = [
    quiet_generator(30, 46),
    Equipment { ..board(24, 33), name: "Kitchen board" },
    appliance(:freezer, 16, 28),
    appliance(:food_warmer, 27, 28),
  ]
  var plan = field_with(things, canopy: Canopy.of(:caterers, at(20, 30)))
  plan.network.set_appliance(3, Appliance { model: :freezer, watts: 500, count: 2 })
  plan.network.refeed(2, Cable { from: 1, bends: [at(20, 46)], gauge: :mm_6 })
  for to in [3, 4] { plan.network.refeed(to, Cable { from: 2 }) }
  (plan.quote.lengths, plan.quote.budget) = ([10, 25, 50], 100_000)
  plan.quote.set_price(:generator(:kva_7_5, :soundproof), 45_000)
  plan.quote.set_price(:generator(:kva_10, :soundproof), 60_000)
  plan.quote.set_price(:cable(:mm_6), 300)
  plan.quote.set_price(:cable(:mm_1_5), 100)
  plan.quote.set_price(:board, 5000)
  plan.quote.set_price(:splitter, 1500)
  plan.quote.set_price(:fuel, 1200)
  plan
}

fn kiosk() -> Plan {
  canopy = Canopy { ..Canopy.of(:caterers, at(10, 40)), name: "Kiosk", width: 6, depth: 6 }
  things = [quiet_generator(12, 42), appliance(:canopy_lights, 9, 39), appliance(:mist_fan, 8, 42)]
  var plan = field_with(things, canopy: canopy)
  plan.network.set_generator(1, Generator { frame: :kva_5, housing: :soundproof })
  plan.network.refeed(2, Cable { from: 1 })
  plan
}

test "a copy's fans are fed from the same board, and count in every sum" {
  set_time_limit(120s)
  tab = open_plan(guests_with_fans())
  expect meter(tab, "fans") == "224.0 V"
  select(tab, "Gen")
  expect text_of(tab, "option[value='']") == "Auto: 3 kVA"
  press_duplicate(tab, "Guests")
  expect canopies(tab) == [("Guests", at(15, 30)), ("Guests 2", at(33, 30))]
  expect tab.value("Name") == "Guests 2" and tab.count(css(".toast")) == 0
  expect tab.attribute(on_map("Guests 2"), "aria-pressed") == "true"
  expect saved_plan(tab).network.equipment[4]
    == Equipment { ..appliance(:mist_fan, 33, 30, 3), name: "Mist fan 2" }
  expect checks(tab) == all_clear
  tab.click("Rental list")
  expect column(tab, "Appliances", 5) == "220.6 V | 220.6 V"
  expect rows(tab, "Cables")[2] == "C3 Board → Mist fan 2 18 m 1.5 mm² 4.6 A 13 A 2.7 V OK"
  expect rows(tab, "To rent")[..2] == [
    "1 5 kVA generator, soundproof Gen No price",
    "1 Distribution board, 2 ways, 13 A Board No price",
  ]
}

test "pressing Duplicate again and again, by keys alone, makes a row that's kept" {
  set_time_limit(120s)
  tab = open_plan(guests_with_fans())
  select(tab, "Guests")
  for key in ["enter", "tab", "tab", "enter", "enter", "space", "enter"] { tab.press(key) }
  expect tab.value("Name") == "Guests 5" and tab.is_focused("Duplicate")
  if each(false, true) { tab.reload() }
  expect canopies(tab)[1..] == [
    ("Guests 2", at(33, 30)), ("Guests 3", at(51, 30)), ("Guests 4", at(69, 30)),
    ("Guests 5", at(69, 41)),
  ]
  expect checks(tab) == "Only 216.3 V reaches Mist fan 4. | Only 216.5 V reaches Mist fan 5."
  select(tab, "Gen")
  expect text_of(tab, "option[value='']") == "Auto: 7.5 kVA"
  tab.click("Rental list")
  expect rows(tab, "Cables")[0].starts_with("C1 Gen → Board 23 m 4 mm²")
  expect column(tab, "Cables", 2)
    .ends_with("Board → Mist fan 2 | Board → Mist fan 3 | Board → Mist fan 4 | Board → Mist fan 5")
}

test "a kitchen's copy keeps its chosen size, runs straight, and goes over the budget" {
  set_time_limit(120s)
  tab = open_plan(caterers())
  expect meter(tab, "cost") == "₦79,300"
  press_duplicate(tab, "Caterers")
  expect saved_plan(tab).ground.canopies[2]
    == Canopy { ..Canopy.of(:caterers, at(36, 30)), name: "Caterers 2" }
  expect saved_plan(tab).network.equipment[5]
    == Equipment { ..board(40, 33), name: "Kitchen board 2" }
  expect saved_plan(tab).network.wiring.cable_to(5) == Cable { from: 1, gauge: :mm_6 }
  expect meter(tab, "cost") == "₦119,000"
  expect checks(tab) == "The plan is ₦19,000 over budget."
  tab.click("Rental list")
  expect rows(tab, "Cables")[3..] == [
    "C4 Gen → Kitchen board 2 25 m 6 mm² 12.0 A 32 A 2.4 V OK",
    "C5 Kitchen board 2 → Chest freezer 2 25 m 1.5 mm² 5.5 A 13 A 4.4 V OK",
    "C6 Kitchen board 2 → Food warmer 2 10 m 1.5 mm² 6.6 A 13 A 2.1 V OK",
  ]
  expect column(tab, "Appliances", 5).ends_with("223.3 V | 225.5 V")
  expect rows(tab, "To rent")[..3] == [
    "1 10 kVA generator, soundproof Gen ₦60,000",
    "2 Distribution board, 2 ways, 32 A Kitchen board, Kitchen board 2 ₦10,000",
    "1 Splitter, 2 ways Gen ₦1,500",
  ]
}

test "one Undo takes back the whole copy, and once it's redone it's changed alone" {
  set_time_limit(120s)
  tab = open_plan(caterers())
  press_duplicate(tab, "Caterers")
  copied = saved_plan(tab)
  tab.click("Undo")
  expect saved_plan(tab) == caterers() and tab.is_disabled("Undo")
  expect meter(tab, "cost") == "₦79,300" and checks(tab) == all_clear
  tab.click("Redo")
  expect saved_plan(tab) == copied and meter(tab, "cost") == "₦119,000"
  select(tab, "Chest freezer 2")
  tab.type("How many", "3")
  select(tab, "Chest freezer")
  expect tab.value("How many") == "2"
  select(tab, "Chest freezer 2")
  expect tab.value("How many") == "3" and tab.value("Watts each") == "500"
}

test "a generator under the canopy is copied, and what had no cable has none" {
  set_time_limit(120s)
  tab = open_plan(kiosk())
  press_duplicate(tab, "Kiosk")
  expect canopies(tab) == [("Kiosk", at(10, 40)), ("Kiosk 2", at(18, 40))]
  settings = Generator { frame: :kva_5, housing: :soundproof }
  expect saved_plan(tab).network.equipment[4]
    == Equipment { name: "Gen 2", at: at(20, 42), kind: :generator(settings) }
  tab.click("Rental list")
  expect rows(tab, "Appliances")[2..]
    == ["Canopy lights 2 180 W Gen 2 C2 229.7 V – OK", "Mist fan 2 280 W None – – – Unpowered"]
}

test "a copied generator is never joined to the first, and the page says what was left out" {
  set_time_limit(120s)
  var plan = kiosk()
  plan.network.refeed(plan.network.add(appliance(:dj, 10, 25)), Cable { from: 1 })
  tab = open_plan(plan)
  press_duplicate(tab, "Kiosk")
  expect tab.is_visible(
    "The cable to DJ and speakers wasn't copied, since nothing can be fed twice."
  )
  tab.click("Rental list")
  expect column(tab, "Cables", 2)
    == "Gen → Canopy lights | Gen → DJ and speakers | Gen 2 → Canopy lights 2"
}

test "what a copied board fed outside keeps its one cable, and each is named" {
  var plan = caterers()
  for it in [appliance(:cooling_van, 10, 45), appliance(:dj, 10, 15)] {
    plan.network.refeed(plan.network.add(it), Cable { from: 2 })
  }

  tab = open_plan(plan)
  press_duplicate(tab, "Caterers")
  expect tab.is_visible(
    "The cables to Cooling van, DJ and speakers weren't copied, since nothing can be fed twice."
  )
  expect saved_plan(tab).network.wiring.feeds.map((to, it) => (it.cable.from, to))
    == [(1, 2), (2, 3), (2, 4), (2, 5), (2, 6), (1, 7), (7, 8), (7, 9)]
}

test "what a copy lands on is under it, and so is copied with it next time" {
  set_time_limit(120s)
  things = [
    quiet_generator(30, 47), appliance(:mist_fan, 15, 30, 3), appliance(:cooling_van, 38, 33),
  ]
  var plan = field_with(things, canopy: guests(15, 30))
  for to in [2, 3] { plan.network.lay(1, to, []) }
  tab = open_plan(plan)
  press_duplicate(tab, "Guests")
  tab.click("Duplicate")
  expect canopies(tab)[1..] == [("Guests 2", at(33, 30)), ("Guests 3", at(51, 30))]
  expect saved_plan(tab).network.equipment
    .values()
    .has(Equipment { ..appliance(:cooling_van, 56, 33), name: "Cooling van 2" })
  expect tab.count(css(".toast")) == 0
  expect checks(tab) == "Cooling van 2 would start on only 189.1 V."
  expect tab.texts(css("[role=treeitem]"))[0] == "Gen 25 kVA"
}

test "before there's power, a cable is copied or left out by the end that was clicked first" {
  set_time_limit(120s)
  things = [
    Equipment { ..board(20, 32), name: "Tent board" },
    Equipment { ..board(24, 42), name: "Main board" },
  ]
  tab = open_plan(field_with(things, canopy: guests(15, 30)))
  tent = (20.0, 32.0)
  main = (24.0, 42.0)
  is_tent_first = each(true, false)
  pick_tool(tab, "Cable")
  if is_tent_first { drag(tab, tent, main) } else { drag(tab, main, tent) }
  pick_tool(tab, "Move")
  press_duplicate(tab, "Guests")
  expect tab.count(css(".toast")) == Int(is_tent_first)
  tab.click("Rental list")
  if is_tent_first {
    expect tab.is_visible("The cable to Main board wasn't copied, since nothing can be fed twice.")
    expect column(tab, "Cables", 2) == "Tent board → Main board"
  } else {
    expect rows(tab, "Cables")[1].starts_with("C2 Main board → Tent board 2 21 m ")
  }
}

test "a copy may touch the fence, and goes elsewhere if it would cross it" {
  (x, second, third) =
    each((540, at(72, 45), at(36, 45)), (545, Point { x: 365, y: 450 }, Point { x: 545, y: 340 }))
  tab = open_plan(field_with([], canopy: Canopy.of(:guests, Point { x, y: 450 })))
  for _ in 0..2 { press_duplicate(tab, "Guests") }
  expect canopies(tab)[1..] == [("Guests 2", second), ("Guests 3", third)]
}

test "with no room nothing changes, and the couple's table has no Duplicate" {
  tab = open_plan(field_with([], canopy: Canopy { ..guests(40, 30), width: 30, depth: 30 }))
  press_duplicate(tab, "Guests")
  expect tab.is_visible("There's no room next to Guests.")
  expect tab.is_disabled("Undo") and tab.stored(:unsent, "plan") is none
  expect tab.value("Name") == "Guests" and tab.is_visible("Duplicate")
  select(tab, "Couple's table")
  expect tab.value("Name") == "Couple's table" and not tab.is_visible("Duplicate")
}

test "a finger makes a row on a phone, with the name that was being typed" {
  set_time_limit(120s)
  tab = open_on_phone(plan: guests_with_fans())
  tab.finger_down(css("#field"), 90.0, 270.0)
  tab.finger_up()
  tab.type("Name", "In-laws")
  for _ in 0..2 { tab.tap("Duplicate") }
  expect canopies(tab).map(it => it.0) == ["In-laws", "In-laws 2", "In-laws 3"]
  expect not tab.overflows_horizontally(css("html, main, #panel"))
}
