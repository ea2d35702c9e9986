import test_tabs { BrowserTab, css, open_tab }
import ../steps { click_at, meter, on_map, one_band, open_plan, select }

with test_tabs

fn reshape(tab: BrowserTab, name: Str) {
  tab.press_in(on_map(name), "enter")
  tab.press_in("Reshape by keys", "enter")
}

// The path starts from (35, 25) to (45, 25), and the band's cable runs from (40, 38) to (23, 38).
test "by keys alone, a path is laid over a cable, and the cable is bent round it" {
  tab = open_plan(one_band())
  tab.press("p")
  tab.press_in("Put it in the middle", "enter")
  reshape(tab, "Guest path 1")
  for key in ["tab", "shift+down", "shift+down", "shift+down", "shift+left"] { tab.press(key) }
  expect tab.attribute(css(".footsteps"), "points") == "300,400 450,250"
  expect tab.count(css(".crossing")) == 1
  reshape(tab, "Cable C1")
  for key in ["enter", "shift+down", "shift+down", "up"] { tab.press(key) }
  expect tab.attribute(css(".core"), "points") == "400,380 315,470 230,380"
  expect tab.count(css(".crossing")) == 0
}

test "all that a pointer can take hold of on the map is a named stop for Tab" {
  tab = open_tab("/")
  select(tab, each("Guest path 2", "Cable C9", "Caterers"))
  expect tab.count(css("#field :is(.target, .grip):not([tabindex='0'][aria-label])")) == 0
}

test "whatever a tool puts on the field can be put there by keys" {
  tab = open_plan(one_band())
  picks: List<List<Text>> = [
    ["Path"],
    [css(".tool", text: "Generator")],
    ["Board"],
    ["Appliance", "Add Mist fan"],
    ["Canopy", "Add canopy: Guests"],
  ]

  // The other two are Move, which the arrows do, and Cable, which "Fed from" does.
  expect tab.count(css(".tool")) == picks.size + 2
  for presses in picks {
    before = tab.count(css(".target"))
    for target in presses + ["Put it in the middle"] { tab.press_in(target, "enter") }
    expect tab.count(css(".target")) == before + 1
  }
}

test "Enter takes out the one bend that it's on, and the keys stay on the cable" {
  tab = open_tab("/")
  reshape(tab, "Cable C9")
  tab.press_in("Bend 2", "enter")
  expect tab.attribute(css("[data-tag=C9] .core"), "points") == "590,370 590,250 530,80"
  expect tab.is_focused("Add a point to leg 1")
}

test "Delete on a bend removes its whole cable, and one Undo brings back both" {
  set_time_limit(120s)
  tab = open_tab("/")
  select(tab, "Cable C4")
  click_at(tab, 34.0, 14.0)
  expect tab.is_focused("Bend 1")
  tab.press("delete")
  expect tab.count(css(".wire")) == 8 and tab.is_visible("No power reaches Bride's fans.")
  expect (meter(tab, "noise"), meter(tab, "cost")) == ("58.9 dB", "₦257,000")
  tab.click("Undo")
  expect tab.attribute(css("[data-tag=C4] .core"), "points") == "310,40 340,140 340,370"
  expect meter(tab, "cost") == "₦326,000" and tab.is_disabled("Undo")
}
