import test_tabs { BrowserTab, css }
import ../steps { drag, meter, open_on_phone, pick_tool, select }

with test_tabs

// Turns the wheel over the page's margin, to bring the top of something to `y`, if it can.
fn scroll_to(tab: BrowserTab, selector: Str, y: F64) {
  tab.point_at(css("main"), 3.0, 3.0)
  tab.scroll_by(css("main"), 0.0, tab.bounding_box(css(selector)).y - y)
}

// Where a place on the field is within `main`. A step that aimed at the field itself would scroll
// it into sight, and follow it if it moved.
fn on_screen(tab: BrowserTab, metres: (F64, F64)) -> (F64, F64) {
  (main, field) = (tab.bounding_box(css("main")), tab.bounding_box(css("#field")))
  metre = field.width / 80.0
  (field.x - main.x + metres.0 * metre, field.y - main.y + metres.1 * metre)
}

test "on a phone on its side, the field is 400 px wide, and everything can be reached" {
  set_time_limit(120s)
  (width, height) = each((915, 330), (932, 350), (915, 412), (1024, 500), (640, 320))
  tab = open_on_phone(width: width, height: height)
  expect tab.bounding_box(css("#field")).width >= 400.0
  expect not tab.overflows_horizontally(css("html, main"))
  for name in ["noise", "band", "fans", "caterers", "cost"] { tab.click(css("#meter-{name}")) }
  for (menu, last) in [("Appliance", "Add Other appliance"), ("Canopy", "Add canopy: Caterers")] {
    for target in [menu, last] { tab.click(target) }
  }

  for tool in ["Board", "Generator", "Path", "Cable", "Move"] { pick_tool(tab, tool) }

  tab.click("C9 to Couple's fans crosses a guest path, and needs 3 m of ramp.")
  tab.click("All checks")
  scroll_to(tab, "#field", F64(height) - 100.0)
  if each(true, false) {
    (from, to) = (on_screen(tab, (23.0, 4.0)), on_screen(tab, (7.0, 9.0)))
    tab.finger_down(css("main"), from.0, from.1)
    tab.finger_move(css("main"), to.0, to.1)
    tab.finger_up()
  } else {
    drag(tab, (23.0, 4.0), (7.0, 9.0))
  }

  expect meter(tab, "noise") == "58.2 dB"
}

test "a map that's partly out of sight stays still under a press, whatever is pressed" {
  set_time_limit(120s)
  tab = open_on_phone(width: each(915, 640), height: 330)
  is_finger = each(true, false)
  scroll_to(tab, "#field", 200.0)
  before = tab.bounding_box(css("#field"))

  // These are a generator, the grass, a canopy and a cable.
  for place in [(23.0, 4.0), (10.0, 5.0), (42.0, 7.0), (33.1, 11.0)] {
    (x, y) = on_screen(tab, place)
    if is_finger {
      tab.finger_down(css("main"), x, y)
      tab.finger_up()
    } else {
      tab.point_at(css("main"), x, y)
      tab.pointer_down()
      tab.pointer_up()
    }

    expect tab.bounding_box(css("#field")) == before
  }
}

// The sizes are on each side of every step in the styles, and spread between those.
test "in any window from 640 × 320 px, the field is 400 px wide, and nothing scrolls sideways" {
  set_time_limit(120s)
  tab = open_on_phone(width: 1280, height: 800)
  if each(false, true) { select(tab, "Stage generator") }
  for width in [640, 760, 899, 900, 1000, 1120, 1239, 1240, 1280, 1920, 3840] {
    for height in [320, 400, 480, 560, 640, 719, 720, 1080] {
      tab.resize(width, height)
      field = tab.bounding_box(css("#field"))
      expect field.width >= 400.0 and not tab.overflows_horizontally(css("html, main"))
      neighbours = tab.bounding_boxes(css(".meter, .tool, .hint, .map-key, #panel"))
      expect not neighbours.any(it => it.overlaps(field))
    }
  }
}
