import test_tabs { BrowserTab, css, open_tab }
import ../steps { one_band, open_plan, text_of }

with test_tabs

fn reshape(tab: BrowserTab, name: Str) {
  tab.press_in(css(".target[aria-label='{name}']"), "enter")
  tab.press_in("Reshape by keys", "enter")
}

// The path starts from (35, 25) to (45, 25), and the band's cable runs from (40, 38) to (23, 38).
test "by keys alone, a path is laid over a cable, and the cable is bent round it" {
  tab = open_plan(one_band())
  tab.press("p")
  tab.press_in("Put it in the middle", "enter")
  reshape(tab, "Guest path 1")
  for key in ["tab", "shift+down", "shift+down", "shift+down", "shift+left"] { tab.press(key) }
  expect tab.attribute(css(".footsteps"), "points") == "300,400 450,250"
  expect tab.count(css(".crossing")) == 1
  reshape(tab, "Cable C1")
  for key in ["enter", "shift+down", "shift+down", "up"] { tab.press(key) }
  expect tab.attribute(css(".core"), "points") == "400,380 315,470 230,380"
  expect tab.count(css(".crossing")) == 0
}
