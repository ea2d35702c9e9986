import test_tabs { css, open_tab }
import ../rules/example
import ../rules/helpers { at }
import ../steps { click_at, enter, meter, on_map, one_band, open_plan, saved_plan, select, text_of }

with test_tabs

// The van draws 3000 VA, the freezers 1500, and the fans 1400 and 500.
test "a generator's sum has the van's surge, and not the freezers'" {
  tab = open_tab("/")
  select(tab, "Kitchen generator")
  expect tab.texts(css(".panel .facts > div")) == [
    "Everything running 6.4 kVA",
    "Starting surge: Cooling van 12.0 kVA",
    "Reserve of 20% 1.3 kVA",
    "Needs 19.7 kVA",
    "Fuel for 8 hours 20 litres",
  ]
  tab.type("Size", "15 kVA")
  expect tab.is_visible("Kitchen generator is 15 kVA, but needs 19.7 kVA.")
  tab.click("Resize the generator")
  expect tab.value("Size") == ""
}

test "a generator's panel has the findings on its own circuit alone" {
  tab = open_tab("/")
  select(tab, "Kitchen generator")
  expect text_of(tab, ".finding")
    == "C9 to Couple's fans crosses a guest path, and needs 3 m of ramp."
}

test "a generator's panel has the low voltage of what it feeds" {
  var plan = one_band()
  plan.network.place(1, at(80, 38))
  tab = open_plan(plan)
  select(tab, "Generator")
  expect tab.texts(css(".finding")).has("Only 214.3 V reaches Live band.")
}

test "a cable's panel has just its own finding, which has nowhere further to go" {
  tab = open_tab("/")
  ramp = "C9 to Couple's fans crosses a guest path, and needs 3 m of ramp."
  tab.click(ramp)
  expect text_of(tab, ".panel h2") == "Cable to Couple's fans"
  expect text_of(tab, "span.finding") == ramp and tab.count(css("button.finding")) == 0
  select(tab, "Cable C8")
  expect tab.count(css(".finding")) == 0
}

test "a cable lists all that's downstream of it" {
  tab = open_tab("/")
  select(tab, "Cable C8")
  expect text_of(tab, ".carried > div")
    == "Groom's fans ×4 6.1 A | Couple's fans ×2 2.2 A | In all 8.3 A of 20 A | Lost along it 3.3 V"
}

test "more load overloads a cable whose size was chosen" {
  tab = open_plan(one_band())
  select(tab, "Live band")
  tab.type("Cable size", "4 mm², 25 A")
  expect tab.count(css(".wire.overloaded")) == 0
  enter(tab, "Watts each", "5400")
  expect tab.is_visible("C1 to Live band carries 26.1 A, but is rated for 25 A.")
  expect tab.count(css(".wire.overloaded")) == 1
}

test "Auto is offered at the size that would do, and an overload is shown in red" {
  tab = open_plan(one_band())
  select(tab, "Generator")
  expect text_of(tab, "option[value='']") == "Auto: 7.5 kVA"
  select(tab, "Live band")
  expect text_of(tab, ".carried [data-grade=good]") == "In all 21.8 A of 25 A"
  tab.type("Cable size", "2.5 mm², 20 A")
  expect text_of(tab, "option[value='']") == "Nothing | Auto: 4 mm²"
  expect text_of(tab, ".carried [data-grade=bad]") == "In all 21.8 A of 20 A"
}

test "soundproofing takes 10 dB off" {
  tab = open_plan(one_band())
  select(tab, "Generator")
  tab.type("Housing", "Soundproof")
  expect meter(tab, "noise") == "56.0 dB"
}

test "a feed is chosen without the pointer, and never from downstream" {
  tab = open_tab("/")
  select(tab, "Groom's fans")
  expect tab.count(css("option", text: "Couple's fans")) == 0
  expect tab.count(css("option", text: "Freezers")) == 1
  tab.type("Fed from", "Nothing")
  expect text_of(tab, "#meter-fans .verdict") == "2 unpowered"
  tab.type("Fed from", "Stage board")
  expect tab.count(css(".marker.circuit-1")) == 7
}

test "a number that's out of range, or a blank name, changes nothing" {
  tab = open_plan(one_band())
  select(tab, "Live band")
  enter(tab, "How many", each("0", "51", "two", ""))
  enter(tab, "Name", "  ")
  expect tab.value("Name") == "Live band" and tab.is_disabled("Undo")
}

test "an entry goes to the thing that it was typed for, when another is pressed" {
  tab = open_plan(one_band())
  select(tab, "Live band")
  tab.type("Name", "Juju band")
  if each(true, false) { click_at(tab, 40.0, 38.0) } else { tab.tap(on_map("Generator")) }

  expect text_of(tab, ".marker .name") == "Generator | Juju band"
}

test "a canopy is resized about its middle" {
  tab = open_plan(one_band())
  select(tab, "Couple's table")
  enter(tab, "Width in m", "20")
  expect tab.attribute(css(".tent"), "transform") == "translate(300 65)"
  expect text_of(tab, ".panel dd") == "66.0 dB"
}

test "three freezers draw for three, and surge for one" {
  tab = open_tab("/")
  select(tab, "Freezers")
  expect tab.texts(css(".panel .facts > div"))[..3]
    == ["Draws 1.5 kVA", "Surge as one starts 2.5 kVA", "Gets 222.7 V"]
}

// At 1500 W it runs on 1875 VA, and starts on six times that. With no surge, 3 kVA would pass.
test "a pump, which the catalog doesn't list, is sized with its surge" {
  var plan = one_band()
  plan.remove(:equipment(2))
  tab = open_plan(plan)
  tab.click("Appliance")
  tab.click("Add Other motor or pump")
  click_at(tab, 23.0, 38.0)
  enter(tab, "Watts each", "1500")
  tab.type("Fed from", "Generator")
  select(tab, "Generator")
  expect tab.texts(css(".finding")).has("Generator is 10 kVA, but needs 11.7 kVA.")
}

test "an appliance that's given no surge says so" {
  tab = open_tab("/")
  select(tab, "Photo booth")
  expect tab.texts(css(".panel .facts > div"))
    == ["Draws 0.5 kVA", "Surge as one starts No motor", "Gets No power"]
}

test "stepping through the feeds by the arrows, and back, leaves the cable as it was" {
  tab = open_tab("/")
  select(tab, "Bride's fans")
  tab.press_in("Fed from", "down")
  tab.press("up")
  expect tab.attribute(css("[data-tag=C4] .core"), "points") == "310,40 340,140 340,370"
  expect tab.value("Cable size") == "mm_2_5"
}

test "a cable's own list of feeds can't remove it, but an appliance's can" {
  tab = open_tab("/")
  select(tab, "Cable C4")
  tab.press_in("Fed from", "up")
  tab.press("up")
  expect text_of(tab, ".panel h2") == "Cable to Bride's fans"
  expect tab.value("Fed from") == "1" and tab.count(css("option", text: "Nothing")) == 0
  tab.press("down")
  expect tab.value("Fed from") == "2" and tab.value("Cable size") == "mm_2_5"
  expect tab.attribute(css("[data-tag=C4] .core"), "points") == "310,40 340,140 340,370"
  expect tab.is_visible("C4 is 37 m long, and carries") and meter(tab, "cost") == "₦326,000"
  select(tab, "Bride's fans")
  expect text_of(tab, ".panel .total[data-grade] dd").starts_with("221.7 V")
  tab.type("Fed from", "Nothing")
  expect text_of(tab, ".panel .total dd") == "No power"
}

// It finds the panels and their lists on the page, so a new one is tried too.
test "going to each end of any list in a panel, and back, leaves the plan as it was" {
  set_time_limit(120s)
  tab = open_tab("/")
  name = tab.name_of(css(".target:nth-child({each(1..=28)} of .target)"))
  expect tab.count(css(".target")) == 28
  select(tab, name)
  for number in 1..=tab.count(css(".panel select")) {
    list = css(".panel label:nth-child({number}) > select")
    chosen = tab.value(list)
    tab.press_in(list, "end")
    tab.press("home")
    expect tab.count(list) == 1 and tab.is_focused(list)
    for _ in 0..12 {
      if tab.value(list) != chosen { tab.press("down") }
    }

    expect saved_plan(tab) == example.wedding()
  }
}

test "watts that are refused change nothing, and the message gives the range" {
  tab = open_plan(one_band())
  select(tab, "Live band")
  enter(tab, "Watts each", "30000")
  expect tab.is_visible("Watts each takes a whole number from 1 to 20,000.")
  expect tab.value("Watts each") == "4500" and tab.is_disabled("Undo")
}
