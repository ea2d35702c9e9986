import test_tabs { BrowserTab, css, open_tab }
import ../rules/equipment
import ../rules/geometry { Rectangle, Spot }
import ../rules/ground
import ../rules/wiring
import ../rules/helpers { appliance, at, board }
import ../rules/plan { Plan }
import ../steps {
  click_at, drag, generator_feeding, one_band, open_plan, priced_stage, rows, text_of,
}

with test_tabs

// The band's plan, with a van and two freezers behind a board, a path, and a fan with no cable.
fn open_sheet() -> BrowserTab {
  var plan = one_band()
  plan.add(:board, at(60, 38))
  plan.add(:appliance(:cooling_van), at(60, 21))
  plan.add(:appliance(:freezer), at(67, 38))
  plan.add(:appliance(:mist_fan), at(5, 5))
  for (from, to) in [(1, 3), (3, 4), (3, 5)] { plan.network.refeed(to, wiring.Cable { from }) }
  plan.network.set_appliance(5, equipment.Appliance { model: :freezer, watts: 400, count: 2 })
  plan.network.set_gauge(3, :mm_1_5)
  plan.ground.paths.push(ground.GuestPath { corners: [at(30, 20), at(30, 50)] })
  tab = open_plan(plan)
  tab.click("Rental list")
  tab
}

test "the list has everything to rent" {
  expect rows(open_sheet(), "To rent") == [
    "1 10 kVA generator, open frame Generator No price",
    "1 Distribution board, 2 ways, 13 A Board No price",
    "1 Splitter, 2 ways Generator No price",
    "1 20 m of 4 mm² cable C1 No price",
    "1 20 m of 2.5 mm² cable C3 No price",
    "1 23 m of 1.5 mm² cable C2 No price",
    "1 10 m of 1.5 mm² cable C4 No price",
    "3 Cable ramp, 1 m long C1 No price",
    "21 Fuel, 1 litre Generator No price",
  ]
}

// C2 carries 4000 / 230 A, and loses 12.80 V. C3 loses 4.96 V more, and C4 1.39 V. As the van
// starts, C2 loses 51.20 V and C3 24.78 V. As a freezer does, C2 loses 20.80 V and C4 4.87 V.
test "the schedules show the working, and flag each fault" {
  tab = open_sheet()
  expect rows(tab, "Generators")
    == ["Generator 9.0 kVA 12.0 kVA (Cooling van) 1.8 kVA 22.8 kVA 10 kVA 21 litres Too small"]
  expect rows(tab, "Cables") == [
    "C1 Generator → Live band 20 m 4 mm² 21.8 A 25 A 5.3 V 3 m of ramp",
    "C2 Generator → Board 23 m 1.5 mm² 17.4 A 13 A 12.8 V Overloaded",
    "C3 Board → Cooling van 20 m 2.5 mm² 13.1 A 20 A 5.0 V OK",
    "C4 Board → Chest freezer 10 m 1.5 mm² 4.4 A 13 A 1.4 V OK",
  ]
  expect rows(tab, "Appliances") == [
    "Live band 4,500 W Generator C1 224.7 V – OK",
    "Cooling van 2,400 W Generator C3 212.2 V 154.0 V Hard to start",
    "Chest freezer ×2 800 W Generator C4 215.8 V 204.3 V Low",
    "Mist fan 280 W None – – – Unpowered",
  ]
  expect tab.count(css(".outstanding li")) == 8
}

test "the printout spells out each fault, and flags it in its schedule" {
  tab = open_sheet()
  tab.set_printing(true)
  expect tab.texts(css(".outstanding li[data-grade=bad]")) == [
    "Generator is 10 kVA, but needs 22.8 kVA.",
    "C2 to Board carries 17.4 A, but is rated for 13 A.",
    "No power reaches Mist fan.",
    "Cooling van would start on only 154.0 V.",
    "The couple hear 66.0 dB, and Generator is the loudest.",
  ]
  expect tab.texts(css(".outstanding li[data-grade=warning]")) == [
    "Only 212.2 V reaches Cooling van.",
    "Only 215.8 V reaches Chest freezer.",
    "C1 to Live band crosses a guest path, and needs 3 m of ramp.",
  ]
  expect tab.texts(css(".flagged"))
    == ["Too small", "3 m of ramp", "Overloaded", "Hard to start", "Low", "Unpowered"]
}

test "the copied list carries its warnings" {
  tab = open_plan(one_band())
  tab.click("Rental list")
  tab.click("Copy as text")
  expect tab.copied() == """
    Rental list: Our wedding

    1 × 10 kVA generator, open frame (Generator): No price
    1 × 20 m of 4 mm² cable (C1): No price
    14 × Fuel, 1 litre (Generator): No price
    Total: –
    This is for 8 hours of running.

    Still to see to:
    - The couple hear 66.0 dB, and Generator is the loudest.

    These are estimates. An electrician must check them.
    """
}

test "the printout has the list, and none of the controls" {
  tab = open_tab("/")
  tab.click("Rental list")
  expect tab.is_visible("Print") and tab.is_visible("Undo")
  tab.set_printing(true)
  expect not tab.is_visible("Print") and not tab.is_visible("Undo")
  expect rows(tab, "Cables").size == 9 and rows(tab, "Appliances").size == 8
}

test "the sheet and its map show the plan as it is after an edit" {
  tab = open_plan(one_band())
  drag(tab, (40.0, 38.0), (65.0, 45.5))
  tab.click("Rental list")
  expect rows(tab, "Appliances") == ["Live band 4,500 W Generator C1 218.0 V – Low"]
  expect tab.texts(css(".sheet .marker .figure")) == ["10 kVA", "218.0 V"]
}

test "no cell is cut off on the screen" {
  tab = open_tab("/")
  tab.resize(each(1280, 360), 800)
  tab.click("Rental list")
  expect not tab.overflows_horizontally(css(".schedule, .schedule td, .schedule th"))
}

test "Delete does nothing while the map is out of sight" {
  tab = open_plan(one_band())
  click_at(tab, 40.0, 38.0)
  tab.click("Rental list")
  tab.press("delete")
  expect tab.is_disabled("Undo")
}

test "a long schedule is printed whole" {
  var plan = Plan.empty()
  for i in 0..70 { plan.add(:appliance(:mist_fan), at(i, 30)) }
  tab = open_plan(plan)
  tab.click("Rental list")
  tab.set_printing(true)
  expect rows(tab, "Appliances").size == 70
}

test "each appliance is listed once, with its own generator" {
  tab = open_tab("/")
  tab.click("Rental list")
  sources = tab.texts(css("table[aria-label=Appliances] td:nth-child(3)")).map(it => it.cut(' ').0)
  expect sources == ["Stage", "Stage", "Stage", "Kitchen", "Kitchen", "Kitchen", "Kitchen", "None"]
}

test "in a row of freezers, one starts while the rest and the warmer run" {
  var plan = generator_feeding(70, 45, board(40, 45))
  for it in [appliance(:freezer, 10, 45, 3), appliance(:food_warmer, 40, 35)] {
    plan.network.lay(2, plan.network.add(it), [])
  }

  tab = open_plan(plan)
  tab.click("Rental list")
  expect tab.texts(css("table[aria-label=Appliances] th"))[4..] == ["Gets", "Starts on", "Check"]
  expect rows(tab, "Appliances") == [
    "Chest freezer ×3 1,200 W Gen C2 214.9 V 196.6 V Low",
    "Food warmer 1,500 W Gen C3 219.1 V – OK",
  ]
  expect tab.texts(css(".outstanding li")) == ["Only 214.9 V reaches Chest freezer."]
  expect rows(tab, "Generators")
    == ["Gen 3.0 kVA 2.5 kVA (Chest freezer) 0.6 kVA 6.1 kVA 7.5 kVA 9 litres OK"]
}

test "the sheet says what a starting voltage leaves out, and how to switch the motors on" {
  tab = open_sheet()
  expect tab.has_text(css(".sign-off"), "the generator's own dip isn't counted")
  expect tab.texts(css(".ticks li"))
    .has("Motors are switched on one at a time, even those in a row.")
}

test "the printout and the copied text have each amount, and the total" {
  tab = open_plan(priced_stage())
  tab.click("Rental list")
  tab.click("Copy as text")
  expect (tab.copied() else "").lines()[2..12] == [
    "1 × 10 kVA generator, soundproof (Gen): ₦60,000",
    "1 × Distribution board, 1 way, 32 A (Board): ₦5,000",
    "2 × Splitter, 2 ways (Gen, Live band): ₦3,000",
    "2 × 25 m of 6 mm² cable (C1, C2): ₦15,000",
    "1 × 25 m of 1.5 mm² cable (C4): ₦2,500",
    "1 × 10 m of 1.5 mm² cable (C3): ₦1,000",
    "3 × Cable ramp, 1 m long (C1): ₦6,000",
    "19 × Fuel, 1 litre (Gen): ₦22,800",
    "Total: ₦115,300",
    "This is for 8 hours of running.",
  ]
  tab.set_printing(true)
  expect rows(tab, "To rent") == [
    "1 10 kVA generator, soundproof Gen ₦60,000",
    "1 Distribution board, 1 way, 32 A Board ₦5,000",
    "2 Splitter, 2 ways Gen, Live band ₦3,000",
    "2 25 m of 6 mm² cable C1, C2 ₦15,000",
    "1 25 m of 1.5 mm² cable C4 ₦2,500",
    "1 10 m of 1.5 mm² cable C3 ₦1,000",
    "3 Cable ramp, 1 m long C1 ₦6,000",
    "19 Fuel, 1 litre Gen ₦22,800",
  ]
  expect text_of(tab, "#total strong") == "₦115,300"
  expect rows(tab, "Appliances").has("Stage lights 900 W Gen C3 218.4 V – Low")
}

test "the example's total is said to use sample prices, in print and in the copied text" {
  tab = open_tab("/")
  tab.click("Rental list")
  tab.click("Copy as text")
  expect (tab.copied() else "").contains("sample prices")
  tab.set_printing(true)
  expect tab.has_text(css(".note"), "sample prices")
}

fn boxes(tab: BrowserTab, selector: Str) -> List<Rectangle> {
  tab.bounding_boxes(css(selector)).map(it => Rectangle {
    left: it.x,
    top: it.y,
    right: it.x + it.width,
    bottom: it.y + it.height,
  })
}

fn middle(box: Rectangle) -> Spot {
  Spot { x: (box.left + box.right) / 2.0, y: (box.top + box.bottom) / 2.0 }
}

test "a crowded band stand is printed enlarged, with each tag on its own cable and nothing hidden" {
  var plan = generator_feeding(5, 5, equipment.Equipment { ..board(30, 12), name: "Stage board" })
  plan.resize(120, 80)
  plan.add(:canopy(:band), at(36, 14))
  for it in [
    appliance(:live_band, 36, 16), appliance(:dj, 41, 12), appliance(:stage_lights, 31, 17, 2),
    appliance(:led_screen, 48, 20),
  ] {
    plan.network.lay(2, plan.network.add(it), [])
  }

  tab = open_plan(plan)
  tab.click("Rental list")
  tab.resize(700, 1000)
  tab.set_printing(true)
  expect text_of(tab, ".outline text, .enlarged h3") == "Close-up 1 | Close-up 1, 32 × 20 m"
  expect text_of(tab, ".enlarged .tag text") == "C1 | C2 | C3 | C4 | C5"
  expect text_of(tab, ".enlarged .name")
    == "Stage board | Live band | DJ and speakers | Stage lights ×2 | LED screen"
  expect tab.texts(css(".enlarged .figure")).filter(it => it != "")
    == tab.texts(css("table[aria-label=Appliances] td:nth-child(5)"))
  expect boxes(tab, ".enlarged :is(.tag text, .name)").all(it => it.bottom - it.top >= 8.0)

  frame = boxes(tab, ".enlarged > svg")[0]
  drawn = boxes(tab, ".enlarged :is(.tag, .marker, .tent text)")
  for it in boxes(tab, ".enlarged :is(.tag, .marker)") {
    expect drawn.count(other => other.overlaps(it)) == 1
    expect frame.contains(Spot { x: it.left, y: it.top })
      and frame.contains(Spot { x: it.right, y: it.bottom })
  }

  ends = boxes(tab, ".enlarged .body").map(middle)
  for tagged, tag in boxes(tab, ".enlarged .tag rect") {
    for cable in 1..5 {
      gap = middle(tag).distance_to_leg(ends[0], ends[cable])
      expect if cable == tagged { gap < 1.0 } else { gap > 11.0 }
    }
  }
}

const whole_map = "svg[aria-label='A map of the ground']"

// An SVG is painted in order, so these are all that could hide an outline or its label.
const over_an_outline = "{whole_map} :is(.outline ~ :not(.outline), :has(.outline) ~ *)"

test "a close-up's outline and label are printed over the canopy or the path at its corner" {
  var plan = generator_feeding(70, 45, board(36, 35))
  plan.network.lay(2, plan.network.add(appliance(:mist_fan, 38, 35)), [])
  plan.add(:canopy(:guests), at(40, 35))
  under = each(".tent", ".path")
  if under == ".tent" {
    friends = ground.Canopy { ..ground.Canopy.of(:guests, at(24, 24)), name: "Friends" }
    plan.ground.canopies.push(friends)
  } else {
    plan.ground.paths.push(ground.GuestPath { corners: [at(10, 25), at(60, 25)] })
  }

  tab = open_plan(plan)
  tab.click("Rental list")
  tab.set_printing(true)
  expect text_of(tab, ".outline text") == "Close-up 1"
  expect tab.attribute(css(".outline text"), "transform") == "translate(210 250) scale(1)"
  expect tab.count(css("{whole_map} {under}")) > 0 and tab.count(css(over_an_outline)) == 0
}

// Canopies and paths are all over the field, and there's a crowd at each corner and in the middle.
test "nothing on the printed map is over any outline, and each label is whole, on any field" {
  set_time_limit(120s)
  (width, depth) = each((80, 50), (200, 200), (30, 200), (200, 30))
  var plan = Plan.empty()
  plan.ground.canopies[0].at = at(15, 15)
  plan.resize(width, depth)
  for x in 10..width by 20 {
    for y in 10..depth by 20 { plan.add(:canopy(:guests), at(x, y)) }
    plan.ground.paths.push(ground.GuestPath { corners: [at(x, 0), at(0, depth)] })
  }

  for (x, y) in [(1, 1), (width - 2, 1), (width / 2, depth / 2), (1, depth), (width - 2, depth)] {
    from = plan.network.add(helpers.quiet_generator(x, y))
    plan.network.lay(from, plan.network.add(appliance(:dj, x + 1, y)), [])
  }

  tab = open_plan(plan)
  tab.click("Rental list")
  tab.set_printing(true)
  labels = tab.texts(css(".outline text"))
  expect labels.size >= 3 and labels == tab.texts(css(".enlarged h3")).map(it => "{it.cut(',').0}")
  expect boxes(tab, ".outline text").all(it => boxes(tab, whole_map)[0].encloses(it))
  expect tab.count(css(over_an_outline)) == 0
}
