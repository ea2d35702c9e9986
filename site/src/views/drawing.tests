import test_tabs { css, open_tab }
import ../rules/example
import ../rules/ground { GuestPath }
import ../rules/helpers { at }
import ../steps { one_band, open_plan, text_of }

with test_tabs

// The couple's fans hang off the groom's, by a cable that goes over the path at (59 m, 28 m).
test "the map draws each cable's line, and marks where it's on a guest path" {
  tab = open_tab("/")
  expect tab.attribute(css("[data-tag=C9] .core"), "points") == "590,370 590,250 530,190 530,80"
  expect (tab.attribute(css("[data-tag=C9] .ramp"), "stroke-dasharray") else "").starts_with(
    "0 75 30 "
  )
  expect tab.count(css(".crossing")) == 2
  expect tab.count(css(".crossing[transform^='translate(590 280)']")) == 1
}

// The kitchen generator makes 71 dB at 7 m. With the other's help, 70 dB reaches 7.9 m above it.
test "the ground is shaded round each generator, out to where the noise falls" {
  tab = open_tab("/")
  outline = tab.attribute(css("path.level-70"), "d") else ""
  expect outline.contains("750 361")
}

test "the markers give each generator's size and each appliance's voltage" {
  tab = open_plan(one_band())
  expect text_of(tab, ".marker text") == "Generator | 10 kVA | Live band | 224.7 V"
  expect text_of(tab, ".couple text") == "66.0 dB"
}

test "a caption in the field's corner isn't cut off" {
  var plan = one_band()
  plan.network.place(1, at(0, 50))
  tab = open_plan(plan)
  (field, caption) =
    (tab.bounding_box(css("#field")), tab.bounding_box(css(".marker .name", text: "Generator")))
  expect caption.x >= field.x and caption.y + caption.height <= field.y + field.height
}

test "a circuit with no generator is drawn and listed as unpowered, crossings and all" {
  var plan = one_band()
  plan.remove(:equipment(1))
  plan.add(:board, at(40, 38))
  plan.network.lay(1, 2, [])
  plan.ground.paths.push(GuestPath { corners: [at(30, 20), at(30, 50)] })
  tab = open_plan(plan)
  expect tab.texts(css(".marker[data-grade=bad] .figure")).has("Unpowered")
  expect tab.count(css(".crossing")) == 1 and text_of(tab, ".tag text") == "C1"
  expect ["1", "2", "3"].map(level => text_of(tab, "[role=treeitem][aria-level='{level}']"))
    == ["Unpowered", "Board", "Live band"]
}

// A line's box is taller than its letters, and a shape's may count the line round it, so each is
// let off a little.
test "each marker, caption, tag and sign is drawn within the room that the close-ups allow it" {
  plan = example.wedding()
  (survey, field) = (Survey.of(plan), plan.ground.bounds())
  room = marks.fixed(plan, survey, field, 1.0)
    + survey.runs.map(it => marks.of_tag(marks.tag_spot(it), 1.0))
  tab = open_tab("/")
  frame = tab.bounding_box(css("#field"))
  unit = frame.width / field.right
  drawn = tab.bounding_boxes(
    css(".body, .marker text:not(:empty), .tag, .crossing path, .tent text, .couple")
  )
  expect drawn.size == room.size
  for it in drawn {
    (left, top) = ((it.x - frame.x) / unit, (it.y - frame.y) / unit)
    box = Rectangle {
      left: left + 0.5,
      top: top + 1.5,
      right: left + it.width / unit - 0.5,
      bottom: top + it.height / unit - 1.5,
    }

    expect room.any(mark => mark.covers.encloses(box))
  }
}
