import test_tabs { css, open_tab }
import ../rules/helpers { at }
import ../rules/plan { Plan }
import ../steps { meter, one_band, open_plan, text_of }

with test_tabs

test "the checks and the circuits list the forgotten photo booth as unpowered" {
  tab = open_tab("/")
  expect tab.texts(css(".finding"))[0] == "No power reaches Photo booth."
  rows = tab.texts(css("[role=treeitem]"))
  expect rows[0] == "Stage generator 15 kVA"
  expect rows[rows.size - 2..] == ["Unpowered", "Photo booth"]
}

// 21.7 A loses 15.7 V in 60 m of 4 mm² cable, and 10.2 V in 6 mm².
test "a low voltage is mended from the list, which can be undone" {
  var plan = one_band()
  plan.network.place(1, at(80, 38))
  tab = open_plan(plan)
  expect tab.is_visible("Only 214.3 V reaches Live band.")
  tab.click("Use thicker cable")
  expect meter(tab, "band") == "219.8 V" and not tab.is_visible("Use thicker cable")
  tab.click("Undo")
  expect meter(tab, "band") == "214.3 V"
}

test "a finding selects what it's about" {
  tab = open_tab("/")
  tab.click("No power reaches Photo booth.")
  expect tab.attribute(css(".target[aria-pressed=true]"), "aria-label") == "Photo booth"
}

test "an empty field says so" {
  expect text_of(open_plan(Plan.empty()), ".panel p")
    == "Nothing to check yet. | There's no equipment on the field."
}

test "the circuits give each appliance's voltage, under what feeds it" {
  tab = open_plan(one_band())
  expect text_of(tab, "[role=treeitem]") == "Generator 10 kVA | Live band 224.7 V"
  expect text_of(tab, "[role=treeitem][aria-level='2']") == "Live band 224.7 V"
}
