// The map's markers, captions and tags: how large each is, where it goes, and the ground that it
// covers. The views draw by these sizes, and the close-ups are chosen by them. They're all as they
// are before a mark is enlarged by `scale`.
import ./crossings { Stretch }
import ./equipment { Equipment }
import ./geometry { Rectangle, Spot, length_of, spot_along }
import ./ground { Canopy }
import ./plan { Plan }
import ./survey { Run, Survey }

// A shape is drawn with its middle at the origin.
pub data Shape { width: F64, height: F64 }

pub fn Shape.left(self) -> F64 { -@width / 2.0 }

pub fn Shape.top(self) -> F64 { -@height / 2.0 }

pub fn Shape.grown(self, by: F64) -> Shape { Shape { width: @width + by, height: @height + by } }

pub const generator = Shape { width: 40.0, height: 28.0 }
pub const board = Shape { width: 18.0, height: 18.0 }
pub const appliance = Shape { width: 25.0, height: 25.0 }
pub const tag = Shape { width: 22.0, height: 13.0 }
pub const ramp_sign = Shape { width: 18.0, height: 18.0 }
pub const heart = Shape { width: 20.0, height: 20.0 }

// A tag has a little space round it.
pub const tag_room = tag.grown(2.0)

// These are how far down a line of text stands: a caption's figure from its name, the couple's
// noise from the heart's middle, and a canopy's name from its inset.
pub const figure_drop = 12.0
pub const noise_drop = 24.0
pub const canopy_name_drop = 9.0

// That inset is from the canopy's top edge, and is the same at any scale.
pub const canopy_name_inset = 7.0

// The font is the reader's, so the sizes of text are guesses. They're for the 10 px of a caption in
// views/drawing.css, and the 12 px of the canopies and the couple in views/scenery.css.
const small_letter = 5.4
const large_letter = 7.2
const figure_width = 56.0
const noise_width = 46.0
const caption_height = 11.0
const canopy_name_height = 13.0
const canopy_name_enlargement = 1.2

// This guess is for moving a caption in from the map's edge. One that was too wide would push the
// caption away from its marker, so it takes every letter to be small.
fn likely_width(text: Str) -> F64 { F64(text.char_count()) * small_letter }

// This one is for finding what's hidden. One that was too narrow would miss a close-up, so it
// allows for capitals, for digits and for the pale edge round the letters.
fn generous_width(text: Str) -> F64 {
  var width = 4.0
  for char in text.chars {
    width += if char is 'a'..='z' | ' ' { small_letter } else { large_letter }
  }

  width
}

// A tag goes halfway along its cable, unless that's on a ramp.
pub fn tag_spot(run: Run) -> Spot {
  half = length_of(run.line) / 2.0
  ramp = run.crossings.first_where(it => it.from - 15.0 < half < it.to + 15.0)
    else return spot_along(run.line, half)
  spot_along(run.line, if ramp.from > 50.0 { ramp.from - 20.0 } else { ramp.to + 20.0 })
}

pub fn ramp_sign_spot(run: Run, crossing: Stretch) -> Spot {
  spot_along(run.line, (crossing.from + crossing.to) / 2.0)
}

// Where a caption's name stands. It goes under its marker, but is moved where the map's edge would
// cut it off. The generator is the tallest marker, so there's room for any if there is for that.
pub fn caption_offset(it: Equipment, shown: Rectangle, scale: F64) -> (F64, F64) {
  at = it.at.spot()
  half_width = max(figure_width, likely_width(it.label())) / 2.0
  x = max(0.0, half_width - (at.x - shown.left) / scale)
    - max(0.0, half_width - (shown.right - at.x) / scale)
  under_generator = generator.height / 2.0 + 13.0
  if (shown.bottom - at.y) / scale < under_generator + figure_drop + 3.0 {
    return (x, generator.top() - 6.0 - figure_drop)
  }

  (x, if it.is_generator() { under_generator } else { appliance.height / 2.0 + 12.5 })
}

// `at` is the place that it's about. A label is a cable's tag, or a line of a caption.
pub data Mark { at: Spot, covers: Rectangle, is_label: Bool }

fn mark(
  at: Spot,
  scale: F64,
  shape: Shape,
  offset: (F64, F64) = (0.0, 0.0),
  is_label: Bool = false,
) -> Mark {
  (x, y) = (at.x + offset.0 * scale, at.y + offset.1 * scale)
  (across, down) = (shape.width * scale / 2.0, shape.height * scale / 2.0)
  covers = Rectangle { left: x - across, top: y - down, right: x + across, bottom: y + down }
  Mark { at, covers, is_label }
}

pub fn of_tag(at: Spot, scale: F64) -> Mark { mark(at, scale, tag_room, is_label: true) }

// A line's middle is a little above where it stands.
fn of_caption_line(at: Spot, scale: F64, width: F64, stands: (F64, F64)) -> Mark {
  shape = Shape { width, height: caption_height }
  mark(at, scale, shape, (stands.0, stands.1 - 3.5), is_label: true)
}

// The marker and the figure are each grown by the line that's drawn round them.
pub fn of_equipment(it: Equipment, shown: Rectangle, scale: F64) -> List<Mark> {
  at = it.at.spot()
  (x, y) = caption_offset(it, shown, scale)
  name = of_caption_line(at, scale, generous_width(it.label()), (x, y))
  if it.kind is :board { return [mark(at, scale, board.grown(1.0)), name] }
  body = if it.is_generator() { generator.grown(1.0) } else { appliance.grown(2.0) }
  [
    mark(at, scale, body),
    name,
    of_caption_line(at, scale, figure_width + 2.0, (x, y + figure_drop)),
  ]
}

fn of_canopy_name(canopy: Canopy, scale: F64) -> Mark {
  at = Spot { x: F64(canopy.at.x), y: canopy.bounds().top + canopy_name_inset }
  width = generous_width(canopy.name) * canopy_name_enlargement
  mark(at, scale, Shape { width, height: canopy_name_height }, (0.0, canopy_name_drop - 4.0))
}

// It reaches from the top of the heart to just under the noise.
fn of_couple(at: Spot, scale: F64) -> Mark {
  (top, bottom) = (heart.top(), noise_drop + 2.0)
  mark(at, scale, Shape { width: noise_width, height: bottom - top }, (0.0, (top + bottom) / 2.0))
}

// All that's on a map of this part of the field, except the tags.
pub fn fixed(plan: Plan, survey: Survey, shown: Rectangle, scale: F64) -> List<Mark> {
  equipment = plan.network.equipment.values()
    .filter(it => shown.contains(it.at.spot()))
    .flat_map(it => of_equipment(it, shown, scale))
  signs = survey.runs.flat_map(
    run => run.crossings.map(it => mark(ramp_sign_spot(run, it), scale, ramp_sign))
  )
  canopy_names = plan.ground.canopies.map(it => of_canopy_name(it, scale))
  couple = of_couple(plan.ground.couple(), scale)
  (equipment + signs + canopy_names + [couple]).filter(it => it.covers.overlaps(shown))
}
