import test_tabs { BrowserTab, css, open_blank_tab }
import ../steps { meter }

with test_tabs

// It's in metres, on the example's field as that is before any zoom.
type Place = (F64, F64)

const grass: Place = (48.0, 22.0)
const more_grass: Place = (12.0, 30.0)
const canopy: Place = (25.0, 37.0)
const aisle: Place = (42.0, 45.0)
const generator: Place = (23.0, 4.0)

// On this phone, a metre of the whole field is this many pixels.
const metre = 374.0 / 80.0

fn open_on_phone() -> BrowserTab {
  tab = open_blank_tab()
  tab.add_touch_screen()
  tab.resize(390, 800)
  tab.visit("/")
  tab
}

fn land(tab: BrowserTab, finger: Int, at: Place) {
  tab.finger_down(css("#map"), at.0 * metre, at.1 * metre, finger: finger)
}

fn slide(tab: BrowserTab, finger: Int, to: Place) {
  tab.finger_move(css("#map"), to.0 * metre, to.1 * metre, finger: finger)
}

// Spreads two fingers sideways by 40 px each, and lets go.
fn pinch(tab: BrowserTab, first: Place, second: Place) {
  step = (if first.0 < second.0 { -40.0 } else { 40.0 }) / metre
  land(tab, 1, first)
  land(tab, 2, second)
  slide(tab, 1, (first.0 + step, first.1))
  slide(tab, 2, (second.0 - step, second.1))
  for finger in [1, 2] { tab.finger_up(finger: finger) }
}

fn zoom(tab: BrowserTab) -> F64 { tab.bounding_box(css("#field")).width / (80.0 * metre) }

fn pick(tab: BrowserTab, tool: Str) { tab.click(css(".tool", text: tool)) }

test "a pinch zooms and changes nothing, on a canopy, on a path or with a tool in hand" {
  set_time_limit(120s)
  (tool, first, second) = each(
    ("Move", canopy, grass),
    ("Move", grass, canopy),
    ("Move", aisle, grass),
    ("Generator", more_grass, grass),
    ("Cable", more_grass, grass),
    ("Path", more_grass, grass),
  )
  tab = open_on_phone()
  pick(tab, tool)
  pinch(tab, first, second)
  expect meter(tab, "cost") == "₦326,000" and tab.is_disabled("Undo")
  expect zoom(tab) > 1.2
}

test "a second finger drops the first one's drag for good, and one finger then drags as before" {
  tab = open_on_phone()
  land(tab, 1, generator)
  slide(tab, 1, (7.0, 9.0))
  expect meter(tab, "noise") == "58.2 dB"
  land(tab, 2, grass)
  tab.finger_up(finger: 2)
  slide(tab, 1, (7.0, 20.0))
  tab.finger_up()
  expect tab.attribute(css("[data-tag=C1] .core"), "points") == "230,40 310,40"
  expect meter(tab, "noise") == "61.9 dB" and tab.is_disabled("Undo")
  land(tab, 1, generator)
  slide(tab, 1, (7.0, 9.0))
  tab.finger_up()
  expect meter(tab, "noise") == "58.2 dB" and tab.is_enabled("Undo")
}
