import test_tabs { css, open_tab }
import ../rules/equipment { Generator }
import ../rules/geometry { Point }
import ../rules/ground { GuestPath }
import ../rules/helpers { appliance, at }
import ../rules/plan { Plan }
import ../steps {
  all_clear, checks, column, generator_feeding, meter, one_band, open_plan, pull, select, text_of,
}

with test_tabs

test "the checks and the circuits list the forgotten photo booth as unpowered" {
  tab = open_tab("/")
  expect tab.texts(css(".finding"))[0] == "No power reaches Photo booth."
  rows = tab.texts(css("[role=treeitem]"))
  expect rows[0] == "Stage generator 15 kVA"
  expect rows[rows.size - 2..] == ["Unpowered", "Photo booth"]
}

// 21.7 A loses 15.7 V in 60 m of 4 mm² cable, and 10.2 V in 6 mm².
test "a low voltage is mended from the list, which can be undone" {
  var plan = one_band()
  plan.network.place(1, at(80, 38))
  tab = open_plan(plan)
  expect tab.is_visible("Only 214.3 V reaches Live band.")
  tab.click("Use thicker cable")
  expect meter(tab, "band") == "219.8 V" and not tab.is_visible("Use thicker cable")
  tab.click("Undo")
  expect meter(tab, "band") == "214.3 V"
}

test "an overloaded cable is resized from the list" {
  var plan = generator_feeding(70, 45, appliance(:live_band, 53, 45))
  plan.network.set_gauge(2, :mm_2_5)
  tab = open_plan(plan)
  expect meter(tab, "band") == "221.7 V"
  expect checks(tab) == "C1 to Live band carries 21.8 A, but is rated for 20 A."
  tab.click("Resize the cable")
  expect meter(tab, "band") == "224.7 V" and checks(tab) == all_clear
  tab.click("Rental list")
  expect column(tab, "Cables", 4) == "4 mm²"
}

test "the checks follow a drag before it's let go" {
  tab = open_plan(one_band())
  pull(tab, (40.0, 38.0), (65.0, 45.5))
  expect text_of(tab, ".finding")
    == "Only 218.0 V reaches Live band. | The couple hear 62.1 dB, and Generator is the loudest."
}

test "a finding selects what it's about" {
  tab = open_tab("/")
  tab.click("No power reaches Photo booth.")
  expect tab.attribute(css(".target[aria-pressed=true]"), "aria-label") == "Photo booth"
}

test "an empty field says so" {
  expect text_of(open_plan(Plan.empty()), ".panel p")
    == "Nothing to check yet. | There's no equipment on the field."
}

test "the circuits give each appliance's voltage, under what feeds it" {
  tab = open_plan(one_band())
  expect text_of(tab, "[role=treeitem]") == "Generator 10 kVA | Live band 224.7 V"
  expect text_of(tab, "[role=treeitem][aria-level='2']") == "Live band 224.7 V"
}

test "the page says All clear until any one thing is wrong" {
  var plan = one_band()
  plan.network.set_generator(1, Generator { frame: :kva_10, housing: :soundproof })
  tab = open_plan(plan)
  expect text_of(tab, ".all-clear") == all_clear and tab.count(css(".finding")) == 0

  (name, field, choice, finding) = each(
    ("Generator", "Size", "5 kVA", "Generator is 5 kVA, but needs 6.0 kVA."),
    (
      "Live band",
      "Cable size",
      "2.5 mm², 20 A",
      "C1 to Live band carries 21.8 A, but is rated for 20 A.",
    ),
    ("Live band", "Fed from", "Nothing", "No power reaches Live band."),
    (
      "Generator",
      "Housing",
      "Open frame",
      "The couple hear 66.0 dB, and Generator is the loudest.",
    ),
  )
  select(tab, name)
  tab.type(field, choice)
  tab.click("All checks")
  expect text_of(tab, ".findings [data-grade=bad] .finding") == finding
  expect tab.count(css(".all-clear")) == 0
}

test "a warning alone is enough to keep back All clear" {
  var plan = one_band()
  plan.network.set_generator(1, Generator { frame: :kva_10, housing: :soundproof })
  for x in [28, 34] {
    plan.ground.paths.push(GuestPath { corners: [at(x, 30), at(x, 50)] })
  }

  tab = open_plan(plan)
  expect text_of(tab, ".findings [data-grade=warning] .finding")
    == "C1 to Live band crosses a guest path, and needs 6 m of ramp."
  expect tab.count(css(".all-clear")) == 0
  expect tab.count(css(".crossing")) == 2 and tab.count(css(".wire .ramp")) == 2
}

test "the checks list every finding, however many there are" {
  var plan = Plan.empty()
  for i in 0..40 { plan.add(:appliance(:mist_fan), at(i, 30)) }
  tab = open_plan(plan)
  expect tab.count(css(".finding")) == 40
  tab.click("Rental list")
  expect tab.count(css(".outstanding li")) == 40
}

// As it starts, the van draws 65.2 A. That loses 55.8 V in 45 m of 2.5 mm², and 22.9 V in 6 mm².
test "a van that runs well but may not start is a fault, which thicker cable mends" {
  tab = open_plan(generator_feeding(70, 45, appliance(:cooling_van, 28, 45)))
  expect text_of(tab, ".findings [data-grade=bad] .finding")
    == "Cooling van would start on only 174.2 V."
  expect tab.count(css(".finding")) == 1
  expect text_of(tab, "#meter-caterers[data-grade=bad] :is(strong, .verdict)")
    == "218.8 V | Hard to start at Cooling van"
  expect text_of(tab, ".marker .figure") == "20 kVA | 218.8 V"
  tab.click("Use thicker cable")
  expect text_of(tab, ".all-clear") == all_clear
  expect text_of(tab, "#meter-caterers .verdict") == "Healthy at Cooling van"
  select(tab, "Cooling van")
  expect tab.value("Cable size") == "mm_6"
  expect tab.texts(css(".panel .facts > div"))[2..4] == ["Gets 225.4 V", "Starts on 207.1 V"]
}

// The warmer gets 212.6 V through 83 m of cable, or 204.3 V through 123 m.
test "a crew's meter names a motor that's hard to start, unless another gets too little to run" {
  var plan = generator_feeding(70, 45, appliance(:cooling_van, 28, 45))
  (bend, reading) = each(
    (at(30, 45), "212.6 V | Hard to start at Cooling van"),
    (at(10, 45), "204.3 V | Too low at Food warmer"),
  )
  plan.network.lay(1, plan.network.add(appliance(:food_warmer, 70, 45)), [bend])
  expect text_of(open_plan(plan), "#meter-caterers[data-grade=bad] :is(strong, .verdict)")
    == reading
}

test "a generator within 6 m of a band in the open is a fault" {
  (x, findings) = each(
    (370, "Gen is within 6 m of Live band. Its fumes can kill."),
    (345, "Gen is within 6 m of Live band. Its fumes can kill."),
    (340, ""),
  )
  var plan = generator_feeding(40, 45, appliance(:live_band))
  plan.network.place(2, Point { x, y: 450 })
  tab = open_plan(plan)
  expect text_of(tab, ".finding") == findings
  expect tab.count(css(".all-clear")) + tab.count(css(".findings [data-grade=bad]")) == 1
}

test "nobody stands at a cooling van" {
  tab = open_plan(generator_feeding(40, 45, appliance(:cooling_van, 37, 45)))
  expect text_of(tab, ".all-clear") == all_clear
}
