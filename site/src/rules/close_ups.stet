// The parts of the printed map that are enlarged, since tags or captions are hidden there.
import ./equipment { Id }
import ./geometry { Rectangle, Spot }
import ./marks
import ./plan { Plan }
import ./survey { Run, Survey }

// A close-up shows 32 m by 20 m. What it's for is 5 m inside that, unless the fence is nearer.
const width = 320.0
const depth = 200.0
const border = 50.0

// Its marks come out as large as those on the whole map.
pub const scale = width / 800.0

// How far a tag needs room from its middle, at most.
const tag_reach = marks.tag_room.width / 2.0

// `shown` is the part of the field, and `number` counts from 1.
pub data CloseUp { key number: Int, shown: Rectangle }

pub fn of(plan: Plan, survey: Survey) -> List<CloseUp> {
  found = crowds(hidden(plan, survey))
  List.filled_by(found.size, i => CloseUp {
    number: i + 1,
    shown: around(found[i], plan.ground.bounds()),
  })
}

// The places whose labels run into some other mark on the whole map.
fn hidden(plan: Plan, survey: Survey) -> List<Spot> {
  map_scale = plan.ground.marker_scale()
  all = marks.fixed(plan, survey, plan.ground.bounds(), map_scale)
    + survey.runs.map(it => marks.of_tag(marks.tag_spot(it), map_scale))
  all
    .filter(it => it.is_label and all.count(other => other.covers.overlaps(it.covers)) > 1)
    .map(it => it.at)
}

// Gathers the spots into groups that each fit inside a close-up's border.
fn crowds(spots: [Spot]) -> List<Rectangle> {
  var found = List<Rectangle>()
  for spot in spots {
    if found.find_where(it => fits(stretched(it, spot))) is some(index) {
      found[index] = stretched(found[index], spot)
    } else {
      found.push(Rectangle { left: spot.x, top: spot.y, right: spot.x, bottom: spot.y })
    }
  }

  found
}

fn stretched(crowd: Rectangle, to: Spot) -> Rectangle {
  Rectangle {
    left: min(crowd.left, to.x),
    top: min(crowd.top, to.y),
    right: max(crowd.right, to.x),
    bottom: max(crowd.bottom, to.y),
  }
}

fn fits(crowd: Rectangle) -> Bool {
  crowd.right - crowd.left <= width - 2.0 * border
    and crowd.bottom - crowd.top <= depth - 2.0 * border
}

fn around(crowd: Rectangle, field: Rectangle) -> Rectangle {
  left = max(0.0, min((crowd.left + crowd.right - width) / 2.0, field.right - width)).round()
  top = max(0.0, min((crowd.top + crowd.bottom - depth) / 2.0, field.bottom - depth)).round()
  Rectangle { left, top, right: min(left + width, field.right), bottom: top + depth }
}

// Where each cable's tag goes, by what the cable feeds. It's as near the middle of what shows as it
// can be without touching a mark or, if possible, another cable. One that has no room is left out.
pub fn CloseUp.tags(self, plan: Plan, survey: Survey) -> Map<Id, Spot> {
  // The cables that end here have the first choice.
  in_view = survey.runs
    .filter(run => @is_near(run))
    .map(run => (run, @spots_on(run)))
    .filter(((_, spots)) => not spots.is_empty())
    .sorted_by(((run, _)) => not @shown.contains(run.line[run.line.size - 1].spot()))
  var taken = marks.fixed(plan, survey, @shown, scale), tags = Map<Id, Spot>()
  for (run, spots) in in_view {
    free = spots.filter(spot => {
      covers = marks.of_tag(spot, scale).covers
      not taken.any(it => it.covers.overlaps(covers))
    })

    alone = free.first_where(
      spot => not in_view.any(
        ((other, _)) => other.to != run.to and passes_within(other, (tag_reach + 1.0) * scale, spot)
      )
    )
    spot = alone else free.first() else continue
    tags[run.to] = spot
    taken.push(marks.of_tag(spot, scale))
  }

  tags
}

// Every quarter metre of a cable where a whole tag would show, from the middle of those outward.
fn CloseUp.spots_on(self, run: Run) -> List<Spot> {
  edge = tag_reach * scale
  inside = Rectangle {
    left: @shown.left + edge,
    top: @shown.top + edge,
    right: @shown.right - edge,
    bottom: @shown.bottom - edge,
  }

  var spots = List<Spot>()
  for i in 1..run.line.size {
    (from, to) = (run.line[i - 1].spot(), run.line[i].spot())
    steps = (from.distance_to(to) / 2.5).ceil().to_int_clamped()
    for step in 0..steps {
      spot = from.toward(to, F64(step) / F64(steps))
      if inside.contains(spot) { spots.push(spot) }
    }
  }

  List.filled_by(spots.size, i => i).sorted_by(i => (2 * i - spots.size).abs()).map(i => spots[i])
}

// A cable that isn't near can't be seen in it.
pub fn CloseUp.is_near(self, run: Run) -> Bool {
  middle = Spot { x: (@shown.left + @shown.right) / 2.0, y: (@shown.top + @shown.bottom) / 2.0 }
  passes_within(run, middle.distance_to(Spot { x: @shown.left, y: @shown.top }), middle)
}

fn passes_within(run: Run, distance: F64, spot: Spot) -> Bool {
  for i in 1..run.line.size {
    if spot.distance_to_leg(run.line[i - 1].spot(), run.line[i].spot()) < distance { return true }
  }

  false
}
