import test_tabs { BoundingBox, BrowserTab, css, open_tab }
import ../rules/helpers { appliance, at, board, field_with }
import ../steps { click_at, drag, meter, on_map, one_band, open_plan, point, pull, select }

with test_tabs

// The couple hear the generator at 66.0 dB from (40, 38), and at 62.1 dB from (65, 45.5).
test "a whole drag is one step to undo, and is saved" {
  tab = open_plan(one_band())
  pull(tab, (40.0, 38.0), (50.0, 40.0))
  point(tab, 65.0, 45.5)
  tab.pointer_up()
  tab.click("Undo")
  expect meter(tab, "noise") == "66.0 dB" and tab.is_disabled("Undo")
  tab.click("Redo")
  tab.reload()
  expect meter(tab, "noise") == "62.1 dB"
}

test "a click selects, and moves nothing" {
  tab = open_plan(one_band())
  drag(tab, (41.0, 38.0), (41.2, 38.0))
  expect tab.attribute(on_map("Generator"), "aria-pressed") == "true"
  expect tab.is_disabled("Undo")
}

test "a touch that's interrupted puts the generator back" {
  tab = open_plan(one_band())
  tab.finger_down(css("#field"), 400.0, 380.0)
  tab.finger_move(css("#field"), 650.0, 455.0)
  expect meter(tab, "noise") == "62.1 dB"
  tab.cancel_touch()
  expect meter(tab, "noise") == "66.0 dB" and tab.is_disabled("Undo")
}

test "a drag doesn't overwrite what another tab saves meanwhile" {
  tab = open_plan(one_band())
  other = open_tab("/")
  pull(tab, (23.0, 38.0), (10.0, 10.0))
  drag(other, (40.0, 38.0), (40.0, 24.0))
  point(tab, 12.0, 12.0)
  tab.pointer_up()
  expect meter(tab, "noise") == "72.0 dB" and meter(tab, "band") == meter(other, "band")
}

test "a drag follows the pointer while the map is zoomed in" {
  tab = open_plan(one_band())
  tab.click("Zoom in")
  test_tabs.wait(1s)
  drag(tab, (40.0, 37.3), (40.0, 23.3))
  expect meter(tab, "noise") == "72.0 dB"
}

test "Undo can't erase another tab's work" {
  tab = open_plan(one_band())
  drag(tab, (40.0, 38.0), (65.0, 45.5))
  expect tab.is_enabled("Undo")
  drag(open_tab("/"), (23.0, 38.0), (10.0, 10.0))
  expect tab.is_disabled("Undo")
}

// A test can't kill the browser. Of a page's areas of storage, only :unsent outlasts that.
test "an edit is saved where a crash can't take it" {
  tab = open_tab("/")
  drag(tab, (23.0, 4.0), (7.0, 9.0))
  expect (tab.stored(:unsent, "plan") else "").contains(`"at":{"x":70,"y":90}`)
}

fn zoom_in(tab: BrowserTab) {
  tab.click("Zoom in")
  test_tabs.wait(1s)
}

// Letters are fitted to whole pixels, so they may be out by one.
fn are_as_large(now: [BoundingBox], before: [BoundingBox]) -> Bool {
  now.size == before.size
    and List
      .filled_by(now.size, i => (now[i], before[i]))
      .all(
        ((one, other)) => one.width.is_near(other.width, 1.0)
          and one.height.is_near(other.height, 1.0)
      )
}

test "zooming in parts a crowded band stand" {
  var plan = field_with([
    board(30, 12), appliance(:live_band, 36, 16), appliance(:dj, 41, 12),
    appliance(:stage_lights, 31, 17),
  ])
  plan.resize(120, 80)
  tab = open_plan(plan)
  whole = tab.bounding_boxes(css(".marker"))
  expect whole[1].overlaps(whole[3])
  for _ in 0..2 { zoom_in(tab) }
  close = tab.bounding_boxes(css(".marker"))
  expect are_as_large(close, whole)
  for i in 1..4 { expect not close[..i].any(it => it.overlaps(close[i])) }
}

test "every mark and caption on the map keeps its size at any zoom, on a phone too" {
  set_time_limit(120s)
  tab = open_tab("/")
  tab.resize(each(1280, 360), 800)
  if each(true, false) { select(tab, "Cable C9") } else { tab.click("Cable") }

  marks = css(
    "#field :is(.body, .figure, .crossing, .couple, .tent text, .scale-bar text, .ring, .grip, .socket)"
  )
  whole = tab.bounding_boxes(marks)
  expect whole.size > 40
  for _ in 0..3 {
    zoom_in(tab)
    expect are_as_large(tab.bounding_boxes(marks), whole)
  }
}

// The band's marker reaches 2.2 m in the whole view, and 0.55 m at four times that.
test "once zoomed in, a click beside a marker makes a bend and doesn't end the cable" {
  var plan = one_band()
  plan.network.unplug(2)
  plan.network.place(1, at(36, 25))
  plan.network.place(2, at(44, 25))
  tab = open_plan(plan)
  for _ in 0..2 { zoom_in(tab) }
  tab.click("Cable")
  for (x, y) in [(36.0, 25.0), (44.0, 23.5), (44.0, 25.0)] { click_at(tab, x, y) }
  expect tab.attribute(css(".core"), "points") == "360,250 440,235 440,250"
}
