import json
import test_tabs { BrowserTab, TabStorageArea, css, in_row, open_blank_tab, open_tab, role }
import ../rules/plan { Plan }
import ../steps {
  checks, column, drag, enter_in_quote, meter, one_band, open_plan, pick_from_menu, priced_stage,
  rows, text_of,
}

with test_tabs

fn open_file(tab: BrowserTab, contents: Str) {
  tab.add_file("plan.json", "application/json", contents.bytes)
  pick_from_menu(tab, "Save or open a file")
  tab.type(css("input[type=file]"), "plan.json")
}

test "a saved file opens as the same plan in another browser" {
  tab = open_plan(one_band())
  pick_from_menu(tab, "Save or open a file")
  tab.click("Save a file")
  other = open_tab("/", browser: "phone")
  open_file(other, tab.downloads()[0].text())
  expect (meter(other, "noise"), meter(other, "band")) == ("66.0 dB", "224.7 V")
}

test "a file's field grows to hold what's beyond its fence" {
  var plan = one_band()
  plan.ground.depth = 30
  tab = open_tab("/")
  open_file(tab, json.encode(plan))
  expect tab.attribute(css("#field"), "viewBox") == "0 0 800 380"
}

test "a file that joins two generators is refused" {
  band = `{"appliance":{"model":"live_band","watts":4500,"count":1}}`
  joined = json.encode(one_band()).replace(band, `{"generator":{}}`)
  expect not joined.contains("live_band")
  tab = open_tab("/")
  open_file(tab, joined)
  expect tab.has_text(css(".toast"), "isn't a sound plan") and tab.is_disabled("Undo")
}

test "a saved plan that joins two generators isn't shown" {
  band = `{"appliance":{"model":"live_band","watts":4500,"count":1}}`
  tab = open_tab("/")
  tab.store(
    each(TabStorageArea.unsent, :local),
    "plan",
    json.encode(one_band()).replace(band, `{"generator":{}}`),
  )
  tab.reload()
  expect tab.has_text(role(:alert), "couldn't be read") and meter(tab, "noise") == "61.9 dB"
}

test "starting over can be undone" {
  tab = open_plan(one_band())
  pick_from_menu(tab, "Start with an empty field")
  expect tab.count(css(".marker")) == 0
  tab.click("Undo")
  expect tab.count(css(".marker")) == 2
}

test "distances are still right on a larger field" {
  tab = open_plan(one_band())
  pick_from_menu(tab, "Wedding name and field size")
  tab.type("Wedding name", "Ngozi weds Femi")
  tab.type("Field depth in m", "100")
  tab.click("Save")
  drag(tab, (40.0, 38.0), (40.0, 80.0))
  expect meter(tab, "noise") == "58.0 dB" and tab.is_visible("Ngozi weds Femi")
}

test "a field that's too small for the plan is turned down, and Cancel keeps nothing" {
  tab = open_plan(one_band())
  pick_from_menu(tab, "Wedding name and field size")
  tab.type("Field depth in m", "30")
  tab.click("Save")
  expect tab.has_text(css("dialog .alert"), "80 × 38 m")
  tab.click("Cancel")
  expect tab.is_disabled("Undo")
}

test "the page says so when what was saved can't be read" {
  tab = open_tab("/")
  tab.store(each(TabStorageArea.unsent, :local), "plan", "\{")
  tab.reload()
  expect tab.has_text(role(:alert), "couldn't be read") and meter(tab, "noise") == "61.9 dB"
}

test "a plan that an older version saved is opened, and its edits are kept" {
  tab = open_blank_tab()
  tab.store(:local, "plan", json.encode(one_band()))
  tab.visit("/")
  expect meter(tab, "noise") == "66.0 dB"
  drag(tab, (40.0, 38.0), (65.0, 45.5))
  tab.reload()
  expect meter(tab, "noise") == "62.1 dB"
}

test "the help gives the limits, and lists the keys" {
  tab = open_tab("/")
  pick_from_menu(tab, "How it works")
  expect tab.has_text(role(:dialog), "Lay a cable")
  expect tab.has_text(
    role(:dialog),
    "Aim for at most 60 dB at the couple's table, and at least 218.5 V everywhere, which is 5% under 230 V. A motor also needs 195.5 V as it starts.",
  )
}

test "a plan that the example replaced can be brought back after a reload" {
  tab = open_plan(one_band())
  pick_from_menu(tab, "Load the example")
  tab.reload()
  pick_from_menu(tab, "Earlier plans")
  tab.click(in_row("Our wedding", "Bring back"))
  expect (meter(tab, "noise"), meter(tab, "band")) == ("66.0 dB", "224.7 V")
}

type Replacement = empty | example | file

fn titled(title: Str) -> Text { json.encode(Plan { ..one_band(), title }) }

fn replace_by(tab: BrowserTab, replacement: Replacement) {
  match replacement {
    :empty => pick_from_menu(tab, "Start with an empty field")
    :example => pick_from_menu(tab, "Load the example")
    :file => open_file(tab, titled("Theirs"))
  }
}

fn saved_file(tab: BrowserTab) -> Text {
  pick_from_menu(tab, "Save or open a file")
  tab.click("Save a file")
  tab.downloads().last()?.text() else panic("a file was saved")
}

test "however a plan is replaced, and in whichever tab, all of it can be had back" {
  set_time_limit(120s)
  first = open_plan(Plan { ..one_band(), title: "Ours" })
  second = open_tab("/")
  turn = each(0..Replacement.all.size)
  replace_by(first, Replacement.all[turn])
  replace_by(second, Replacement.all[(turn + 1) % Replacement.all.size])
  for tab in [first, second] { tab.close() }
  later = open_tab("/")
  pick_from_menu(later, "Earlier plans")
  later.click(in_row("Ours", "Bring back"))
  expect saved_file(later) == titled("Ours")
}

test "each earlier plan is listed once, the latest first, and the example isn't" {
  tab = open_tab("/")
  for title in ["First", "Second", "First"] {
    open_file(tab, titled(title))
    test_tabs.wait(1m)
  }

  replace_by(tab, :empty)
  replace_by(tab, :example)
  pick_from_menu(tab, "Earlier plans")
  expect tab.texts(css("dialog li strong")) == ["Second", "First"]
}

test "saving the field's size keeps a name that another tab has given meanwhile" {
  tab = open_plan(one_band())
  other = open_tab("/")
  for it in [tab, other] { pick_from_menu(it, "Wedding name and field size") }
  other.type("Wedding name", "Ngozi weds Femi")
  other.click("Save")
  tab.type("Field width in m", "90")
  tab.click("Save")
  expect other.is_visible("Ngozi weds Femi")
}

test "when two tabs each change one setting at once, both changes are kept" {
  set_time_limit(120s)
  settings = [("Wedding name", "Ours"), ("Field width in m", "90"), ("Field depth in m", "60")]
  turn = each(0..3)
  changes = [(open_plan(one_band()), settings[turn]), (open_tab("/"), settings[(turn + 1) % 3])]

  for (tab, _) in changes { pick_from_menu(tab, "Wedding name and field size") }
  for (tab, (field, text)) in changes {
    tab.type(field, text)
    tab.click("Save")
  }

  later = open_tab("/")
  pick_from_menu(later, "Wedding name and field size")
  for (_, (field, text)) in changes { expect later.value(field) == text }
}

test "the quote is the same after a reload, and in a saved file" {
  set_time_limit(120s)
  tab = open_plan(priced_stage())
  enter_in_quote(tab, "Budget in naira", "115,300")
  enter_in_quote(tab, "Hours of running", "12")
  tab.reload()
  other = open_tab("/", browser: "phone")
  open_file(other, saved_file(tab))
  for it in [tab, other] {
    expect (meter(it, "cost"), meter(it, "band")) == ("₦126,100", "218.4 V")
    expect checks(it).ends_with("| The plan is ₦10,800 over budget.")
    it.click("Rental list")
    expect rows(it, "To rent").last() == "28 Fuel, 1 litre Gen ₦33,600"
  }
}

test "a file whose quote is out of range is refused" {
  set_time_limit(120s)
  (sound, unsound) = each((`"hours":8`, `"hours":0`), ("[10,25,50]", "[0]"), (":60000", ":-1"))
  tab = open_tab("/")
  open_file(tab, json.encode(priced_stage()).replace(sound, unsound))
  expect tab.has_text(css(".toast"), "isn't a sound plan") and tab.is_disabled("Undo")
}

// The example, as the page saved it before there was a quote.
const older_example = `{"title":"Adaeze weds Tunde","ground":{"width":80,"depth":50,"canopies":[{"name":"Couple's table","purpose":"couple","at":{"x":420,"y":90},"width":12,"depth":7},{"name":"Band stand","purpose":"band","at":{"x":250,"y":180},"width":14,"depth":9},{"name":"Caterers","purpose":"caterers","at":{"x":670,"y":180},"width":14,"depth":10},{"name":"Bride's family","purpose":"guests","at":{"x":290,"y":370},"width":16,"depth":9},{"name":"Groom's family","purpose":"guests","at":{"x":540,"y":370},"width":16,"depth":9}],"paths":[{"corners":[{"x":420,"y":500},{"x":420,"y":150}]},{"corners":[{"x":240,"y":280},{"x":620,"y":280},{"x":640,"y":250}]}]},"network":{"equipment":[[1,{"name":"Stage generator","at":{"x":230,"y":40},"kind":{"generator":{"housing":"soundproof"}}}],[2,{"name":"Stage board","at":{"x":310,"y":40},"kind":"board"}],[3,{"name":"Live band","at":{"x":290,"y":180},"kind":{"appliance":{"model":"live_band","watts":4500,"count":1}}}],[4,{"name":"Stage lights","at":{"x":210,"y":180},"kind":{"appliance":{"model":"stage_lights","watts":900,"count":1}}}],[5,{"name":"Bride's fans","at":{"x":340,"y":370},"kind":{"appliance":{"model":"mist_fan","watts":280,"count":6}}}],[6,{"name":"Kitchen generator","at":{"x":750,"y":440},"kind":{"generator":{"housing":"soundproof"}}}],[7,{"name":"Kitchen board","at":{"x":750,"y":290},"kind":"board"}],[8,{"name":"Cooling van","at":{"x":760,"y":70},"kind":{"appliance":{"model":"cooling_van","watts":2400,"count":1}}}],[9,{"name":"Freezers","at":{"x":690,"y":180},"kind":{"appliance":{"model":"freezer","watts":400,"count":3}}}],[10,{"name":"Groom's fans","at":{"x":590,"y":370},"kind":{"appliance":{"model":"mist_fan","watts":280,"count":4}}}],[11,{"name":"Couple's fans","at":{"x":530,"y":80},"kind":{"appliance":{"model":"industrial_fan","watts":200,"count":2}}}],[12,{"name":"Photo booth","at":{"x":480,"y":450},"kind":{"appliance":{"model":"other","watts":450,"count":1}}}]],"wiring":{"feeds":[[2,{"cable":{"from":1,"bends":[]},"upstream":[1]}],[3,{"cable":{"from":2,"bends":[]},"upstream":[1,2]}],[4,{"cable":{"from":3,"bends":[]},"upstream":[1,2,3]}],[5,{"cable":{"from":2,"bends":[{"x":340,"y":140}],"gauge":"mm_2_5"},"upstream":[1,2]}],[7,{"cable":{"from":6,"bends":[]},"upstream":[6]}],[8,{"cable":{"from":7,"bends":[],"gauge":"mm_4"},"upstream":[6,7]}],[9,{"cable":{"from":7,"bends":[]},"upstream":[6,7]}],[10,{"cable":{"from":7,"bends":[],"gauge":"mm_2_5"},"upstream":[6,7]}],[11,{"cable":{"from":10,"bends":[{"x":590,"y":250},{"x":530,"y":190}]},"upstream":[6,7,10]}]]}}}`

type Kept = browser | file | shelf

test "a plan from before the quote opens as it was, with splitters and fuel and no prices" {
  set_time_limit(120s)
  tab = open_tab("/")
  match each(Kept.browser, :file, :shelf) {
    :browser => {
      tab.store(:unsent, "plan", older_example)
      tab.reload()
    }
    :file => open_file(tab, older_example)
    :shelf => {
      shelved = `{"replaced_at":"2027-01-01T09:00:00Z","plan":` + older_example + "}"
      tab.store_file("earlier/older", shelved.bytes)
      tab.reload()
      pick_from_menu(tab, "Earlier plans")
      tab.click("Bring back")
    }
  }

  expect text_of(tab, ".meter strong") == "61.9 dB | 223.0 V | 220.3 V | 222.0 V | –"
  expect tab.texts(css(".finding")) == [
    "No power reaches Photo booth.",
    "The couple hear 61.9 dB, and Stage generator is the loudest.",
    "C4 to Bride's fans crosses a guest path, and needs 3 m of ramp.",
    "C9 to Couple's fans crosses a guest path, and needs 3 m of ramp.",
  ]
  tab.click("Rental list")
  expect column(tab, "Cables", 3) == "11 m | 18 m | 11 m | 37 m | 18 m | 26 m | 16 m | 21 m | 35 m"
  expect column(tab, "Generators", 7) == "22 litres | 20 litres"
  expect rows(tab, "To rent").filter(it => it.contains("Splitter") or it.contains("Fuel")) == [
    "2 Splitter, 2 ways Live band, Groom's fans No price",
    "42 Fuel, 1 litre Stage generator, Kitchen generator No price",
  ]
}
