// Where the map's markers, captions and tags go, and the ground that each covers. The sizes are
// those that views/drawing and views/scenery draw, before they're enlarged by `scale`.
import ./crossings { Stretch }
import ./equipment { Equipment }
import ./geometry { Rectangle, Spot, length_of, spot_along }
import ./plan { Plan }
import ./survey { Run, Survey }

// `at` is the place that it's about. A label is a cable's tag, or a line of a caption.
pub data Mark { at: Spot, covers: Rectangle, is_label: Bool }

// A tag goes halfway along its cable, unless that's on a ramp.
pub fn tag_distance(run: Run) -> F64 {
  half = length_of(run.line) / 2.0
  ramp = run.crossings.first_where(it => it.from - 15.0 < half < it.to + 15.0) else return half
  if ramp.from > 50.0 { ramp.from - 20.0 } else { ramp.to + 20.0 }
}

pub fn warning_spot(run: Run, crossing: Stretch) -> Spot {
  spot_along(run.line, (crossing.from + crossing.to) / 2.0)
}

// A caption goes under its marker, but is moved where the map's edge would cut it off.
pub fn caption_offset(equipment: Equipment, shown: Rectangle, scale: F64) -> (F64, F64) {
  at = equipment.at.spot()
  half_width = max(28.0, F64(equipment.label().char_count()) * 2.7)
  x = max(0.0, half_width - (at.x - shown.left) / scale)
    - max(0.0, half_width - (shown.right - at.x) / scale)
  below = if equipment.is_generator() { 27.0 } else { 25.0 }
  (x, if (shown.bottom - at.y) / scale < 42.0 { -32.0 } else { below })
}

fn mark(
  at: Spot,
  scale: F64,
  size: (F64, F64),
  offset: (F64, F64) = (0.0, 0.0),
  is_label: Bool = false,
) -> Mark {
  (x, y) = (at.x + offset.0 * scale, at.y + offset.1 * scale)
  (across, down) = (size.0 * scale / 2.0, size.1 * scale / 2.0)
  covers = Rectangle { left: x - across, top: y - down, right: x + across, bottom: y + down }
  Mark { at, covers, is_label }
}

// A generous guess for a caption's letters, since the font is the reader's.
fn width_of(text: Str) -> F64 {
  var width = 4.0
  for char in text.chars {
    width += if char is 'a'..='z' | ' ' { 5.4 } else { 7.2 }
  }

  width
}

pub fn tag(at: Spot, scale: F64) -> Mark { mark(at, scale, (24.0, 15.0), is_label: true) }

pub fn of_equipment(it: Equipment, shown: Rectangle, scale: F64) -> List<Mark> {
  at = it.at.spot()
  (x, y) = caption_offset(it, shown, scale)
  name = mark(at, scale, (width_of(it.label()), 11.0), (x, y - 3.5), is_label: true)
  if it.kind is :board { return [mark(at, scale, (19.0, 19.0)), name] }
  figure = mark(at, scale, (58.0, 11.0), (x, y + 8.5), is_label: true)
  [mark(at, scale, if it.is_generator() { (41.0, 29.0) } else { (27.0, 27.0) }), name, figure]
}

// All that's on a map of this part of the field, except the tags.
pub fn fixed(plan: Plan, survey: Survey, shown: Rectangle, scale: F64) -> List<Mark> {
  equipment = plan.network.equipment.values()
    .filter(it => shown.contains(it.at.spot()))
    .flat_map(it => of_equipment(it, shown, scale))
  warnings = survey.runs.flat_map(
    run => run.crossings.map(it => mark(warning_spot(run, it), scale, (18.0, 18.0)))
  )
  canopy_names = plan.ground.canopies.map(it => {
    at = Spot { x: F64(it.at.x), y: it.bounds().top + 7.0 }
    mark(at, scale, (width_of(it.name) * 1.2, 13.0), (0.0, 5.0))
  })

  couple = mark(plan.ground.couple(), scale, (46.0, 36.0), (0.0, 8.0))
  (equipment + warnings + canopy_names + [couple]).filter(it => it.covers.overlaps(shown))
}
