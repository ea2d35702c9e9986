import test_tabs { BrowserTab, css, open_tab }
import ../rules/equipment { Generator }
import ../rules/ground { Canopy }
import ../rules/geometry { Point }
import ../rules/helpers { appliance, at, board, field_with, generator, guests }
import ../rules/plan { Plan }
import ../steps {
  all_clear, checks, click_at, drag, generator_feeding, meter, one_band, open_plan, pick_tool, pull,
  saved_plan, select, text_of,
}

with test_tabs

// Soundproofed, it's quiet from 17.6 m out. The band's cable may be 41 m on the ground.
fn soundproof() -> BrowserTab {
  var plan = one_band()
  plan.network.set_generator(1, Generator { frame: :kva_10, housing: :soundproof })
  plan.network.place(1, at(40, 24))
  tab = open_plan(plan)
  click_at(tab, 40.0, 24.0)
  tab
}

test "the chart follows a drag, and shades the metres that suit both" {
  tab = soundproof()
  expect text_of(tab, ".trade .figure, #distance") == "62.0 dB | 223.2 V | 14 m away"
  expect tab.count(css(".suits")) == 23
  pull(tab, (40.0, 24.0), (40.0, 38.0))
  expect text_of(tab, ".trade .figure, #distance") == "56.0 dB | 224.7 V | 28 m away"
}

test "the hatching ends where the noise or the voltage would be wrong" {
  hatched = soundproof().attribute(css("#zone"), "d") else ""
  expect hatched.contains("400 276") and not hatched.contains("400 263")
  expect hatched.contains("638 375") and not hatched.contains("650 375")
}

test "the suggested spot makes both meters good" {
  tab = soundproof()
  tab.click("Move it to a good spot")
  expect tab.count(css(".meter[data-grade=good]")) == 2
    and tab.is_disabled("Move it to a good spot")
  tab.click("Undo")
  expect meter(tab, "noise") == "62.0 dB"
}

test "the page says so when no spot suits" {
  tab = soundproof()
  expect tab.count(css("#no-spot")) == 0
  tab.type("Housing", "Open frame")
  tab.type("Size", "15 kVA")
  expect tab.has_text(css("#no-spot"), "Try a soundproof housing") and tab.count(css("#zone")) == 0
}

// As an open frame it's quiet from 55.6 m out, and the corner is 56.6 m from the couple.
test "a spot by the fence is suggested if no other suits" {
  tab = soundproof()
  tab.type("Housing", "Open frame")
  tab.click("Move it to a good spot")
  expect tab.attribute(css(".core"), "points") == "0,500 230,380" and tab.count(css("#zone")) == 1
  expect tab.count(css(".finding")) == 0
}

test "the page says so when another generator is the trouble" {
  tab = open_tab("/")
  click_at(tab, 75.0, 44.0)
  expect tab.has_text(css("#no-spot"), "Move another generator first.")
}

// The plots are 64 high, from y = 16. One spans 85.9 down to 51.9 dB, and the other 225.8 to 217.5
// V.
test "each plot's dot is on its line, and above its limit" {
  tab = soundproof()
  expect text_of(tab, ".trade .limit + .axis") == "60 dB at most | 218.5 V at least"
  for (plot, dot, limit) in [("noise", "61", "64.7"), ("volts", "35.8", "72.3")] {
    expect tab.attribute(css(".trade .{plot} circle"), "cy") == dot
    expect tab.attribute(css(".trade .{plot} .limit"), "y1") == limit
    expect (tab.attribute(css(".trade .{plot} polyline"), "points") else "").contains(
      " 102.4,{dot} "
    )
  }
}

fn select_generator(plan: Plan) -> BrowserTab {
  tab = open_plan(plan)
  select(tab, "Gen")
  tab
}

fn is_shaded_where_it_stands(tab: BrowserTab) -> Bool {
  now = tab.bounding_box(css(".trade .now"))
  tab.bounding_boxes(css(".suits")).any(it => it.x <= now.x + now.width / 2.0 <= it.x + it.width)
}

// It's quiet from 14 m out, and clear of the band up to 29 m.
test "the chart isn't shaded beside a band in the open, and the suggested spot is all clear" {
  tab = select_generator(generator_feeding(40, 45, appliance(:live_band, 37, 45)))
  expect tab.count(css(".suits")) == 16 and not is_shaded_where_it_stands(tab)
  expect tab.has_text(css("#shading"), "Shaded where")
  tab.click("Move it to a good spot")
  expect is_shaded_where_it_stands(tab)
  tab.click("All checks")
  expect text_of(tab, ".all-clear") == all_clear
}

fn hatching_ends_at(tab: BrowserTab) -> Int? {
  corners = (tab.attribute(css("#zone"), "d") else "").replace("M", "L").replace("z", "").split('L')
  corners.list().filter_map(it => it.cut(' ').0.to_int()).max()
}

// The van starts on 196.5 V through 27 m of cable, and on 195.3 V through 28 m.
test "the hatching ends where a motor would be hard to start" {
  tab = select_generator(generator_feeding(70, 45, appliance(:cooling_van, 28, 45)))
  expect hatching_ends_at(tab) is some(520..=530)
}

// A piece of 25 m covers 22 m of ground. One of 50 m leaves the band 216.9 V.
test "the hatching ends where a longer stock length would be needed, on a field of any size" {
  var plan = generator_feeding(70, 45, appliance(:live_band, 47, 45))
  plan.quote.lengths = [10, 25, 50]
  if each(false, true) { plan.resize(200, 200) }
  tab = select_generator(plan)
  expect hatching_ends_at(tab) == 690
  expect text_of(tab, ".trade .volts .figure") == "216.9 V"
}

// Wherever the generator is quiet enough, it's under a canopy.
test "nothing is shaded above the words that no spot was found" {
  var plan = generator_feeding(40, 45, appliance(:live_band, 40, 10))
  for x in [10, 40, 70] {
    plan.ground.canopies.push(Canopy { ..Canopy.of(:guests, at(x, 35)), width: 30, depth: 30 })
    plan.ground.canopies.push(Canopy { ..Canopy.of(:guests, at(x, 10)), width: 30, depth: 20 })
  }

  tab = select_generator(plan)
  expect tab.has_text(css("#no-spot"), "No safe spot was found")
  expect tab.count(css(".suits, #zone")) == 0
}

test "where no spot suits, the advice goes by the housing, and thicker cable finds one" {
  set_time_limit(120s)
  var plan = generator_feeding(40, 45, appliance(:cooling_van, 40, 10))
  plan.network.set_gauge(2, :mm_2_5)
  tab = select_generator(plan)
  no_spot = "No safe spot was found that's both quiet and near enough."
  expect tab.count(css(".suits, #zone")) == 0
  expect text_of(tab, "#no-spot") == "{no_spot} Try less load, or thicker cable."
  tab.type("Housing", "Open frame")
  expect text_of(tab, "#no-spot") == "{no_spot} Try a soundproof housing, or thicker cable."
  tab.type("Housing", "Soundproof")
  select(tab, "Cable C1")
  tab.type("Cable size", "4 mm², 25 A")
  expect move_to_a_good_spot(tab, "Gen", 1) == at(4, 10)
  expect meter(tab, "noise") == "56.8 dB" and checks(tab) == all_clear
}

// An open frame (1) feeds a fan under a canopy. Its good spot is (2.5, 47.5) if nothing is there.
fn one_fan() -> Plan {
  var plan = field_with([generator(5, 25), appliance(:mist_fan, 18, 38)], canopy: guests(22, 38))
  plan.network.lay(1, 2, []) catch _ { panic("the fan can be fed") }
  plan
}

const corner = Point { x: 25, y: 475 }

fn move_to_a_good_spot(tab: BrowserTab, name: Str, id: Int) -> Point {
  select(tab, name)
  tab.click("Move it to a good spot")
  saved_plan(tab).network.equipment[id].at
}

// A line to the left from inside the hatching crosses its edges an odd number of times.
fn is_hatched(tab: BrowserTab, place: Point) -> Bool {
  (x, y) = (F64(place.x) + 0.01, F64(place.y) + 0.02)
  var is_inside = false
  for polygon in (tab.attribute(css("#zone"), "d") else "").replace("M", "").split('z') {
    corners = polygon.split('L').list().filter_map(it => {
      (across, down) = it.cut(' ')
      (try across.to_float(), try (try down).to_float())
    })

    for i, (x1, y1) in corners {
      (x2, y2) = corners[(i + 1) % corners.size]
      if (y1 > y) != (y2 > y) and x1 + (y - y1) / (y2 - y1) * (x2 - x1) < x {
        is_inside = not is_inside
      }
    }
  }

  is_inside
}

test "two generators get good spots that are 5 m apart, but can be put closer by hand" {
  set_time_limit(120s)
  var plan = one_fan()
  plan.add(:generator, at(45, 45))
  plan.add(:appliance(:canopy_lights), at(26, 38))
  plan.network.lay(3, 4, [])
  tab = open_plan(plan)
  expect move_to_a_good_spot(tab, "Generator", 1) == corner
  spot = move_to_a_good_spot(tab, "Generator 2", 3)
  expect spot.distance_to(corner) >= 50.0
  expect is_hatched(tab, spot) and not is_hatched(tab, at(4, 46))
  expect checks(tab) == all_clear
  drag(tab, (F64(spot.x) / 10.0, F64(spot.y) / 10.0), (4.0, 46.0))
  expect saved_plan(tab).network.equipment[3].at == at(4, 46)
  expect checks(tab) == all_clear
}

test "a good spot is 5 m from a board or a van that has no cable" {
  var plan = one_fan()
  plan.network.place(plan.network.add(each(board(), appliance(:cooling_van))), corner)
  expect move_to_a_good_spot(open_plan(plan), "Generator", 1).distance_to(corner) >= 50.0
}

test "the example's stage generator has its good spot at (10, 4)" {
  tab = open_tab("/")
  expect move_to_a_good_spot(tab, "Stage generator", 1) == at(10, 4)
  expect meter(tab, "noise") == "58.7 dB"
}

// With no board, 23 metres are shaded. Those from 26 to 34 m out are within 5 m of this one.
test "the chart isn't shaded within 5 m of a board" {
  tab = soundproof()
  pick_tool(tab, "Board")
  click_at(tab, 40.0, 40.0)
  click_at(tab, 40.0, 24.0)
  expect tab.count(css(".suits")) == 14
}
