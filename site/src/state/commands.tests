import test_tabs { css }
import ../steps { click_at, drag, meter, on_map, one_band, open_plan, point, pull, text_of }

with test_tabs

test "Escape puts back what's being dragged" {
  tab = open_plan(one_band())
  pull(tab, (40.0, 38.0), (65.0, 45.5))
  tab.press("escape")
  point(tab, 66.0, 45.0)
  tab.pointer_up()
  expect meter(tab, "noise") == "66.0 dB" and tab.is_disabled("Undo")
}

test "deleting a generator, even in the middle of a drag, leaves its band unpowered" {
  tab = open_plan(one_band())
  pull(tab, (40.0, 38.0), (65.0, 45.5))
  tab.press("delete")
  point(tab, 66.0, 45.0)
  tab.pointer_up()
  expect text_of(tab, ".verdict").starts_with("No generator yet | Unpowered")
  tab.press("ctrl+z")
  expect (meter(tab, "noise"), meter(tab, "band")) == ("66.0 dB", "224.7 V")
}

test "the arrows move by a metre, or by five with Shift" {
  tab = open_plan(one_band())
  tab.press_in(on_map("Generator"), "right")
  tab.press("shift+up")
  expect tab.attribute(css(".core"), "points") == "410,330 230,380"
}

test "the couple's table can't be deleted" {
  tab = open_plan(one_band())
  tab.press_in(on_map("Couple's table"), "delete")
  expect tab.count(css(".tent")) == 1 and tab.is_disabled("Undo")
}

test "a cable is bent by its grip, and straightened by a double click" {
  tab = open_plan(one_band())
  click_at(tab, 28.0, 38.0)
  drag(tab, (31.5, 38.0), (31.5, 45.0))
  expect tab.attribute(css(".core"), "points") == "400,380 315,450 230,380"
  tab.double_click(css(".grip:not(.hollow)"))
  expect tab.attribute(css(".core"), "points") == "400,380 230,380"
}

test "a path is drawn with the keys' help, and keeps at least two corners" {
  tab = open_plan(one_band())
  tab.press("p")
  click_at(tab, 30.0, 20.0)
  click_at(tab, 30.0, 45.0)
  tab.press("f")
  expect tab.count(css(".crossing")) == 1
  drag(tab, (30.0, 45.0), (30.0, 30.0))
  expect tab.count(css(".crossing")) == 0
  tab.double_click(css(".grip[cy='300']"))
  expect tab.attribute(css(".footsteps"), "points") == "300,200 300,300"
}

test "a double click finishes a path, and keeps its last corner" {
  tab = open_plan(one_band())
  tab.press("p")
  click_at(tab, 10.0, 20.0)
  click_at(tab, 30.0, 20.0)
  point(tab, 30.0, 30.0)
  tab.double_click(css("#field"))
  expect tab.attribute(css(".footsteps"), "points") == "100,200 300,200 300,300"
  expect tab.is_disabled("Zoom out")
}

test "Enter goes from a thing on the map to its settings, and Backspace removes it" {
  tab = open_plan(one_band())
  tab.press_in(on_map("Generator"), "enter")
  tab.press("tab")
  expect tab.is_focused("All checks") and tab.value("Name") == "Generator"
  tab.press("backspace")
  expect text_of(tab, ".marker .name") == "Live band"
}

test "a letter that's typed in a field or a list picks no tool" {
  tab = open_plan(one_band())
  tab.press_in(css("[role=tree]"), "c")
  click_at(tab, 23.0, 38.0)
  tab.press_in(each("Name", "Fed from"), "p")
  expect tab.attribute("Move", "aria-pressed") == "true"
  tab.press_in("Move", "p")
  expect tab.attribute("Move", "aria-pressed") == "false"
}
