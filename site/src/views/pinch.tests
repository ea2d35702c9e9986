import test_tabs { BrowserTab, css }
import ../steps { drag, meter, one_band, open_on_phone, open_plan, pick_tool, select }

with test_tabs

// It's in metres, on the example's field as that is before any zoom.
type Place = (F64, F64)

const grass: Place = (48.0, 22.0)
const more_grass: Place = (12.0, 30.0)
const canopy: Place = (25.0, 37.0)
const aisle: Place = (42.0, 45.0)
const generator: Place = (23.0, 4.0)

const phone_width = 390
const phone_height = 800

// On that phone, a metre of the whole field is this many pixels.
const metre = 374.0 / 80.0

fn land(tab: BrowserTab, finger: Int, at: Place) {
  tab.finger_down(css("#map"), at.0 * metre, at.1 * metre, finger: finger)
}

fn slide(tab: BrowserTab, finger: Int, to: Place) {
  tab.finger_move(css("#map"), to.0 * metre, to.1 * metre, finger: finger)
}

// Spreads two fingers sideways by 40 px each, and lets go.
fn pinch(tab: BrowserTab, first: Place, second: Place) {
  step = (if first.0 < second.0 { -40.0 } else { 40.0 }) / metre
  land(tab, 1, first)
  land(tab, 2, second)
  slide(tab, 1, (first.0 + step, first.1))
  slide(tab, 2, (second.0 - step, second.1))
  for finger in [1, 2] { tab.finger_up(finger: finger) }
}

fn zoom(tab: BrowserTab) -> F64 { tab.bounding_box(css("#field")).width / (80.0 * metre) }

test "a pinch zooms and changes nothing, on a canopy, on a path or with a tool in hand" {
  set_time_limit(120s)
  (tool, first, second) = each(
    ("Move", canopy, grass),
    ("Move", grass, canopy),
    ("Move", aisle, grass),
    ("Generator", more_grass, grass),
    ("Cable", more_grass, grass),
    ("Path", more_grass, grass),
  )
  tab = open_on_phone(width: phone_width, height: phone_height)
  pick_tool(tab, tool)
  pinch(tab, first, second)
  expect meter(tab, "cost") == "₦326,000" and tab.is_disabled("Undo")
  expect zoom(tab) > 1.2
}

test "a second finger drops the first one's drag for good, and one finger then drags as before" {
  tab = open_on_phone(width: phone_width, height: phone_height)
  land(tab, 1, generator)
  slide(tab, 1, (7.0, 9.0))
  expect meter(tab, "noise") == "58.2 dB"
  land(tab, 2, grass)
  tab.finger_up(finger: 2)
  slide(tab, 1, (7.0, 20.0))
  tab.finger_up()
  expect tab.attribute(css("[data-tag=C1] .core"), "points") == "230,40 310,40"
  expect meter(tab, "noise") == "61.9 dB" and tab.is_disabled("Undo")
  land(tab, 1, generator)
  slide(tab, 1, (7.0, 9.0))
  tab.finger_up()
  expect meter(tab, "noise") == "58.2 dB" and tab.is_enabled("Undo")
}

test "a second finger drops the first one's drag, and starts none of its own" {
  tab = open_plan(one_band())
  tab.finger_down(css("#field"), 400.0, 380.0)
  tab.finger_move(css("#field"), 650.0, 455.0)
  tab.finger_down(css("#field"), 230.0, 380.0, finger: 2)
  tab.finger_move(css("#field"), 130.0, 380.0, finger: 2)
  tab.finger_up()
  tab.finger_up(finger: 2)
  expect tab.attribute(css(".core"), "points") == "400,380 230,380" and tab.is_disabled("Undo")
}

// What has been done before the fingers land.
type Before = nothing | select_cable | pick_generator | pick_cable | begin_cable | begin_path

fn prepare(tab: BrowserTab, before: Before) {
  match before {
    :nothing => {}
    :select_cable => select(tab, "Cable C4")
    :pick_generator => pick_tool(tab, "Generator")
    :pick_cable => pick_tool(tab, "Cable")
    :begin_cable | :begin_path => {
      pick_tool(tab, if before == :begin_cable { "Cable" } else { "Path" })
      for at in [(48.0, 45.0), (15.0, 45.0)] {
        land(tab, 1, at)
        tab.finger_up()
      }
    }
  }
}

// Each kind of thing has a place on each side of the field, but for C4's grips, which are on the
// left.
table Under | left: Place  | right: Place {
  grass     | (18.0, 30.0) | (48.0, 22.0)
  canopy    | (25.0, 37.0) | (50.0, 37.0)
  path      | (27.0, 28.0) | (50.0, 28.0)
  generator | (23.0, 4.0)  | (75.0, 44.0)
  appliance | (21.0, 18.0) | (59.0, 37.0)
  bend      | (34.0, 14.0) | (59.0, 25.0)
  leg       | (34.0, 25.5) | (67.0, 33.0)
}

// The plan as it's saved and as it's drawn, and whatever is being drawn on it.
fn work(tab: BrowserTab) -> List<Text?> {
  [
    tab.stored(:unsent, "plan"),
    tab.texts(css("#hint, .meter strong")).join(" | "),
    "{tab.count(css(".marker, .corner, .picked"))}",
  ]
    + [".loose", ".preview .path", "[data-tag=C4] .core"].map(line => {
      if tab.count(css(line)) > 0 { tab.attribute(css(line), "points") } else { none }
    })
}

fn toward(from: Place, to: Place, fraction: F64) -> Place {
  (from.0 + (to.0 - from.0) * fraction, from.1 + (to.1 - from.1) * fraction)
}

// A run takes seconds, so each start is tried with each thing on the left, and the rest take turns.
test "any two fingers zoom by as much as they spread, and change nothing until both have lifted" {
  set_time_limit(120s)
  (row, column) = (each(0..Before.all.size), each(0..Under.all.size))
  (left, right) = (Under.all[column].left, Under.all[(row + column) % Under.all.size].right)
  turn = row * Under.all.size + column
  (is_left_first, drags_first, lifts_first) = (turn % 3 != 2, turn % 2 == 0, turn % 4 < 2)
  tab = open_on_phone(width: phone_width, height: phone_height)
  prepare(tab, Before.all[row])
  kept = work(tab)

  (start, second) = if is_left_first { (left, right) } else { (right, left) }
  first = if drags_first { (start.0 + 3.0, start.1 + 3.0) } else { start }
  land(tab, 1, start)
  if drags_first { slide(tab, 1, first) }
  land(tab, 2, second)

  // The one on the left goes a quarter as far again from the other.
  (still, moving) = if is_left_first { (second, first) } else { (first, second) }
  slide(tab, if is_left_first { 1 } else { 2 }, toward(still, moving, 1.25))
  expect zoom(tab).is_near(1.25, 0.02) and work(tab) == kept

  // One finger stays down and slides on, while the other lifts and taps.
  (lifted, held) = if lifts_first { (1, 2) } else { (2, 1) }
  tab.finger_up(finger: lifted)
  slide(tab, held, (40.0, 20.0))
  land(tab, lifted, canopy)
  for finger in [lifted, held] { tab.finger_up(finger: finger) }
  expect zoom(tab).is_near(1.25, 0.02) and work(tab) == kept
}

test "a pinch keeps the ground under its fingers, and one finger then pans" {
  tab = open_on_phone(width: phone_width, height: phone_height)
  before = tab.bounding_box(css("#field"))
  pinch(tab, (25.0, 37.0), (45.0, 37.0))
  after = tab.bounding_box(css("#field"))
  expect (after.x + 25.0 * metre * zoom(tab)).is_near(before.x + 25.0 * metre - 40.0, 1.0)
  expect (after.y + 37.0 * metre * zoom(tab)).is_near(before.y + 37.0 * metre, 1.0)
  land(tab, 1, (60.0, 5.0))
  slide(tab, 1, (50.0, 5.0))
  expect tab.bounding_box(css("#field")).x.is_near(after.x - 10.0 * metre, 1.0)
}

test "a double tap zooms in with one finger, and not with two" {
  tab = open_on_phone(width: phone_width, height: phone_height)
  places: List<Place> = each([grass].list(), [grass, canopy].list())
  for _ in 0..2 {
    for i, at in places { land(tab, i + 1, at) }
    for i in reverse 0..places.size { tab.finger_up(finger: i + 1) }
  }

  test_tabs.wait(1s)
  expect zoom(tab) == if places.size == 1 { 2.0 } else { 1.0 }
}

test "after a pinch that's interrupted, a finger or the mouse drags as before" {
  tab = open_on_phone(width: phone_width, height: phone_height)
  land(tab, 1, canopy)
  land(tab, 2, grass)
  tab.cancel_touch()
  if each(true, false) {
    land(tab, 1, generator)
    slide(tab, 1, (7.0, 9.0))
    tab.finger_up()
  } else {
    drag(tab, generator, (7.0, 9.0))
  }

  expect meter(tab, "noise") == "58.2 dB"
}
