// The parts of the printed map that are enlarged, since tags or captions are hidden there.
import ./geometry { Rectangle, Spot, spot_along }
import ./marks
import ./plan { Plan }
import ./survey { Survey }

// A close-up shows 32 m by 20 m. What it's for is 5 m inside that, unless the fence is nearer.
const width = 320.0
const depth = 200.0
const border = 50.0

// Its marks come out as large as those on the whole map.
pub const scale = width / 800.0

// `shown` is the part of the field, and `number` counts from 1.
pub data CloseUp { key number: Int, shown: Rectangle }

pub fn of(plan: Plan, survey: Survey) -> List<CloseUp> {
  found = crowds(hidden(plan, survey))
  List.filled_by(found.size, i => CloseUp {
    number: i + 1,
    shown: around(found[i], plan.ground.bounds()),
  })
}

// The places whose labels run into some other mark on the whole map.
fn hidden(plan: Plan, survey: Survey) -> List<Spot> {
  map_scale = plan.ground.marker_scale()
  all = marks.fixed(plan, survey, plan.ground.bounds(), map_scale)
    + survey.runs.map(it => marks.tag(spot_along(it.line, marks.tag_distance(it)), map_scale))
  all
    .filter(it => it.is_label and all.count(other => other.covers.overlaps(it.covers)) > 1)
    .map(it => it.at)
}

// Gathers the spots into groups that each fit inside a close-up's border.
fn crowds(spots: [Spot]) -> List<Rectangle> {
  var found = List<Rectangle>()
  for spot in spots {
    if found.find_where(it => fits(stretched(it, spot))) is some(index) {
      found[index] = stretched(found[index], spot)
    } else {
      found.push(Rectangle { left: spot.x, top: spot.y, right: spot.x, bottom: spot.y })
    }
  }

  found
}

fn stretched(crowd: Rectangle, to: Spot) -> Rectangle {
  Rectangle {
    left: min(crowd.left, to.x),
    top: min(crowd.top, to.y),
    right: max(crowd.right, to.x),
    bottom: max(crowd.bottom, to.y),
  }
}

fn fits(crowd: Rectangle) -> Bool {
  crowd.right - crowd.left <= width - 2.0 * border
    and crowd.bottom - crowd.top <= depth - 2.0 * border
}

fn around(crowd: Rectangle, field: Rectangle) -> Rectangle {
  left = max(0.0, min((crowd.left + crowd.right - width) / 2.0, field.right - width)).round()
  top = max(0.0, min((crowd.top + crowd.bottom - depth) / 2.0, field.bottom - depth)).round()
  Rectangle { left, top, right: min(left + width, field.right), bottom: top + depth }
}
