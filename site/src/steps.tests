// Steps and readings that the page tests share. Positions are in metres.
import json
import test_tabs { BrowserTab, css, open_blank_tab }
import ./rules/equipment { Appliance, Equipment, Generator }
import ./rules/ground { GuestPath }
import ./rules/helpers { appliance, at, board, field_with, quiet_generator }
import ./rules/plan { Plan }

pub const all_clear = "All clear. Let the music play."

// The couple are at (40, 10). A 10 kVA open generator (1) is 28 m below them, and a live band (2)
// is on a cable 17 m to its left.
pub fn one_band() -> Plan {
  var plan = Plan.empty()
  plan.add(:generator, at(40, 38))
  plan.add(:appliance(:live_band), at(23, 38))
  plan.network.set_generator(1, Generator { frame: :kva_10 })
  plan.network.lay(1, 2, []) catch _ { panic("the band can be fed") }
  plan
}

// A soundproof generator (1) at (x, y) feeds one thing (2).
pub fn generator_feeding(x: Int, y: Int, fed: Equipment) -> Plan {
  var plan = field_with([quiet_generator(x, y), fed])
  plan.network.lay(1, 2, []) catch _ { panic("it can be fed") }
  plan
}

// Gen (1) feeds a board (2) and a warmer (3). The board feeds a band (4), which feeds lights (5).
// The quote has just the prices that this needs, and they come to ₦115,300.
pub fn priced_stage() -> Plan {
  var plan = generator_feeding(70, 45, board(50, 45))
  for (from, it) in [
    (1, appliance(:food_warmer, 70, 30)), (2, appliance(:live_band, 35, 45)),
    (4, appliance(:stage_lights, 30, 45)),
  ] {
    plan.network.lay(from, plan.network.add(it), []) catch _ { panic("it can be fed") }
  }

  plan.ground.paths.push(GuestPath { corners: [at(60, 35), at(60, 50)] })
  plan.quote.lengths = [10, 25, 50]
  plan.quote.set_price(:generator(:kva_10, :soundproof), 60_000)
  plan.quote.set_price(:board, 5000)
  plan.quote.set_price(:splitter, 1500)
  plan.quote.set_price(:cable(:mm_6), 300)
  plan.quote.set_price(:cable(:mm_1_5), 100)
  plan.quote.set_price(:ramp, 2000)
  plan.quote.set_price(:fuel, 1200)
  plan
}

pub fn open_plan(plan: Plan) -> BrowserTab {
  tab = open_blank_tab()
  tab.store(:local, "plan", json.encode(plan))
  tab.visit("/")
  tab
}

// It has a touch screen. With no plan, it's a first visit.
pub fn open_on_phone(width: Int = 360, height: Int = 740, plan: Plan? = none) -> BrowserTab {
  tab = open_blank_tab()
  tab.add_touch_screen()
  tab.resize(width, height)
  if plan is some(it) { tab.store(:local, "plan", json.encode(it)) }
  tab.visit("/")
  tab
}

pub fn saved_plan(tab: BrowserTab) -> Plan {
  json.try_decode<Plan>(tab.stored(:unsent, "plan") else "") else panic("a plan was saved")
}

// The target for a thing on the map, such as "Guests" or "Cable C4".
pub fn on_map(name: Str) -> Text { css(".target[aria-label=\"{name}\"]") }

pub fn select(tab: BrowserTab, name: Str) { tab.focus(on_map(name)) }

pub fn pick_tool(tab: BrowserTab, tool: Str) { tab.click(css(".tool", text: tool)) }

pub fn pick_from_menu(tab: BrowserTab, item: Str) {
  tab.click("Plan")
  tab.click(item)
}

pub fn point(tab: BrowserTab, x: F64, y: F64) { tab.point_at(css("#field"), x * 10.0, y * 10.0) }

pub fn click_at(tab: BrowserTab, x: F64, y: F64) {
  point(tab, x, y)
  tab.pointer_down()
  tab.pointer_up()
}

// Drags, and doesn't yet let go.
pub fn pull(tab: BrowserTab, from: (F64, F64), to: (F64, F64)) {
  point(tab, from.0, from.1)
  tab.pointer_down()
  point(tab, to.0, to.1)
}

pub fn drag(tab: BrowserTab, from: (F64, F64), to: (F64, F64)) {
  pull(tab, from, to)
  tab.pointer_up()
}

pub fn meter(tab: BrowserTab, name: Str) -> Text { tab.texts(css("#meter-{name} strong")).join("") }

pub fn text_of(tab: BrowserTab, selector: Str) -> Text { tab.texts(css(selector)).join(" | ") }

pub fn rows(tab: BrowserTab, label: Str) -> List<Text> {
  tab.texts(css("table[aria-label='{label}'] tbody tr:has(span)"))
}

// Its number counts from 1.
pub fn column(tab: BrowserTab, label: Str, number: Int) -> Text {
  text_of(tab, "table[aria-label='{label}'] td:nth-child({number})")
}

// What the panel says, once nothing is selected.
pub fn checks(tab: BrowserTab) -> Text {
  if tab.is_visible("All checks") { tab.click("All checks") }
  text_of(tab, ".finding, .all-clear")
}

pub fn enter(tab: BrowserTab, field: Str, text: Str) {
  tab.type(field, text)
  tab.press("enter")
}

// Fills in one field of the quote, and goes back to the ground plan.
pub fn enter_in_quote(tab: BrowserTab, field: Str, typed: Str) {
  tab.click("Quote")
  tab.type(field, typed)
  tab.click("Ground plan")
}
