import json
import test_tabs { BrowserTab, TabStorageArea, css, in_row, open_blank_tab, open_tab, role }
import ../rules/plan { Plan }
import ../steps { drag, meter, one_band, open_plan }

with test_tabs

fn choose(tab: BrowserTab, item: Str) {
  tab.click("Plan")
  tab.click(item)
}

fn open_file(tab: BrowserTab, contents: Str) {
  tab.add_file("plan.json", "application/json", contents.bytes)
  choose(tab, "Save or open a file")
  tab.type(css("input[type=file]"), "plan.json")
}

test "a saved file opens as the same plan in another browser" {
  tab = open_plan(one_band())
  choose(tab, "Save or open a file")
  tab.click("Save a file")
  other = open_tab("/", browser: "phone")
  open_file(other, tab.downloads()[0].text())
  expect (meter(other, "noise"), meter(other, "band")) == ("66.0 dB", "224.7 V")
}

test "a file's field grows to hold what's beyond its fence" {
  var plan = one_band()
  plan.ground.depth = 30
  tab = open_tab("/")
  open_file(tab, json.encode(plan))
  expect tab.attribute(css("#field"), "viewBox") == "0 0 800 380"
}

test "a file that joins two generators is refused" {
  band = `{"appliance":{"model":"live_band","watts":4500,"count":1}}`
  joined = json.encode(one_band()).replace(band, `{"generator":{}}`)
  expect not joined.contains("live_band")
  tab = open_tab("/")
  open_file(tab, joined)
  expect tab.has_text(css(".toast"), "isn't a sound plan") and tab.is_disabled("Undo")
}

test "a saved plan that joins two generators isn't shown" {
  band = `{"appliance":{"model":"live_band","watts":4500,"count":1}}`
  tab = open_tab("/")
  tab.store(
    each(TabStorageArea.unsent, :local),
    "plan",
    json.encode(one_band()).replace(band, `{"generator":{}}`),
  )
  tab.reload()
  expect tab.has_text(role(:alert), "couldn't be read") and meter(tab, "noise") == "61.9 dB"
}

test "starting over can be undone" {
  tab = open_plan(one_band())
  choose(tab, "Start with an empty field")
  expect tab.count(css(".marker")) == 0
  tab.click("Undo")
  expect tab.count(css(".marker")) == 2
}

test "distances are still right on a larger field" {
  tab = open_plan(one_band())
  choose(tab, "Wedding name and field size")
  tab.type("Wedding name", "Ngozi weds Femi")
  tab.type("Field depth in m", "100")
  tab.click("Save")
  drag(tab, (40.0, 38.0), (40.0, 80.0))
  expect meter(tab, "noise") == "58.0 dB" and tab.is_visible("Ngozi weds Femi")
}

test "a field that's too small for the plan is turned down, and Cancel keeps nothing" {
  tab = open_plan(one_band())
  choose(tab, "Wedding name and field size")
  tab.type("Field depth in m", "30")
  tab.click("Save")
  expect tab.has_text(css("dialog .alert"), "80 × 38 m")
  tab.click("Cancel")
  expect tab.is_disabled("Undo")
}

test "the page says so when what was saved can't be read" {
  tab = open_tab("/")
  tab.store(each(TabStorageArea.unsent, :local), "plan", "\{")
  tab.reload()
  expect tab.has_text(role(:alert), "couldn't be read") and meter(tab, "noise") == "61.9 dB"
}

test "a plan that an older version saved is opened, and its edits are kept" {
  tab = open_blank_tab()
  tab.store(:local, "plan", json.encode(one_band()))
  tab.visit("/")
  expect meter(tab, "noise") == "66.0 dB"
  drag(tab, (40.0, 38.0), (65.0, 45.5))
  tab.reload()
  expect meter(tab, "noise") == "62.1 dB"
}

test "the help lists the keys" {
  tab = open_tab("/")
  choose(tab, "How it works")
  expect tab.has_text(role(:dialog), "Lay a cable")
}

test "a plan that the example replaced can be brought back after a reload" {
  tab = open_plan(one_band())
  choose(tab, "Load the example")
  tab.reload()
  choose(tab, "Earlier plans")
  tab.click(in_row("Our wedding", "Bring back"))
  expect (meter(tab, "noise"), meter(tab, "band")) == ("66.0 dB", "224.7 V")
}

type Replacement = empty | example | file

fn titled(title: Str) -> Text { json.encode(Plan { ..one_band(), title }) }

fn replace_by(tab: BrowserTab, replacement: Replacement) {
  match replacement {
    :empty => choose(tab, "Start with an empty field")
    :example => choose(tab, "Load the example")
    :file => open_file(tab, titled("Theirs"))
  }
}

fn saved_file(tab: BrowserTab) -> Text {
  choose(tab, "Save or open a file")
  tab.click("Save a file")
  tab.downloads().last()?.text() else panic("a file was saved")
}

test "however a plan is replaced, and in whichever tab, all of it can be had back" {
  set_time_limit(120s)
  first = open_plan(Plan { ..one_band(), title: "Ours" })
  second = open_tab("/")
  turn = each(0..Replacement.all.size)
  replace_by(first, Replacement.all[turn])
  replace_by(second, Replacement.all[(turn + 1) % Replacement.all.size])
  for tab in [first, second] { tab.close() }
  later = open_tab("/")
  choose(later, "Earlier plans")
  later.click(in_row("Ours", "Bring back"))
  expect saved_file(later) == titled("Ours")
}

test "each earlier plan is listed once, the latest first, and the example isn't" {
  tab = open_tab("/")
  for title in ["First", "Second", "First"] {
    open_file(tab, titled(title))
    test_tabs.wait(1m)
  }

  replace_by(tab, :empty)
  replace_by(tab, :example)
  choose(tab, "Earlier plans")
  expect tab.texts(css("dialog li strong")) == ["Second", "First"]
}

test "saving the field's size keeps a name that another tab has given meanwhile" {
  tab = open_plan(one_band())
  other = open_tab("/")
  for it in [tab, other] { choose(it, "Wedding name and field size") }
  other.type("Wedding name", "Ngozi weds Femi")
  other.click("Save")
  tab.type("Field width in m", "90")
  tab.click("Save")
  expect other.is_visible("Ngozi weds Femi")
}

test "when two tabs each change one setting at once, both changes are kept" {
  set_time_limit(120s)
  settings = [("Wedding name", "Ours"), ("Field width in m", "90"), ("Field depth in m", "60")]
  turn = each(0..3)
  changes = [(open_plan(one_band()), settings[turn]), (open_tab("/"), settings[(turn + 1) % 3])]

  for (tab, _) in changes { choose(tab, "Wedding name and field size") }
  for (tab, (field, text)) in changes {
    tab.type(field, text)
    tab.click("Save")
  }

  later = open_tab("/")
  choose(later, "Wedding name and field size")
  for (_, (field, text)) in changes { expect later.value(field) == text }
}
