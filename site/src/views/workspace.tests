import test_tabs { BrowserTab, css, open_blank_tab }
import ../steps { drag, meter }

with test_tabs

fn open_at(width: Int, height: Int) -> BrowserTab {
  tab = open_blank_tab()
  tab.add_touch_screen()
  tab.resize(width, height)
  tab.visit("/")
  tab
}

// Turns the wheel over the page's margin, to bring the top of something to `y`, if it can.
fn scroll_to(tab: BrowserTab, selector: Str, y: F64) {
  tab.point_at(css("main"), 3.0, 3.0)
  tab.scroll_by(css("main"), 0.0, tab.bounding_box(css(selector)).y - y)
}

test "on a phone on its side, the field is 400 px wide, and everything can be reached" {
  set_time_limit(120s)
  (width, height) = each((915, 330), (932, 350), (915, 412), (1024, 500), (640, 320))
  tab = open_at(width, height)
  expect tab.bounding_box(css("#field")).width >= 400.0
  expect not tab.overflows_horizontally(css("html, main"))
  for name in ["noise", "band", "fans", "caterers", "cost"] { tab.click(css("#meter-{name}")) }
  for (menu, last) in [("Appliance", "Add Other appliance"), ("Canopy", "Add canopy: Caterers")] {
    for target in [menu, last] { tab.click(target) }
  }

  for tool in ["Board", "Generator", "Path", "Cable", "Move"] {
    tab.click(css(".tool", text: tool))
  }

  tab.click("C9 to Couple's fans crosses a guest path, and needs 3 m of ramp.")
  tab.click("All checks")

  // The bottom of the map is out of sight, and mustn't be scrolled in under the finger.
  scroll_to(tab, "#field", F64(height) - 100.0)
  if each(true, false) {
    tab.finger_down(css("#field"), 230.0, 40.0)
    tab.finger_move(css("#field"), 70.0, 90.0)
    tab.finger_up()
  } else {
    drag(tab, (23.0, 4.0), (7.0, 9.0))
  }

  expect meter(tab, "noise") == "58.2 dB"
}

// The sizes are on each side of every step in the styles, and spread between those.
test "in any window from 640 × 320 px, the field is 400 px wide, and nothing scrolls sideways" {
  set_time_limit(120s)
  tab = open_at(1280, 800)
  if each(false, true) { tab.focus(css(".target[aria-label='Stage generator']")) }
  for width in [640, 760, 899, 900, 1000, 1120, 1239, 1240, 1280, 1920, 3840] {
    for height in [320, 400, 480, 560, 640, 719, 720, 1080] {
      tab.resize(width, height)
      field = tab.bounding_box(css("#field"))
      expect field.width >= 400.0 and not tab.overflows_horizontally(css("html, main"))
      neighbours = tab.bounding_boxes(css(".meter, .tool, .hint, .map-key, #panel"))
      expect not neighbours.any(it => it.overlaps(field))
    }
  }
}
