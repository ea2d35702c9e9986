import ./example
import ./ground { FieldSide }
import ./helpers { appliance }
import ./plain { Layout }

fn close_ups(plan: Plan) -> List<CloseUp> { of(plan, Survey.of(plan)) }

test "a map that can be read has no close-ups" {
  expect close_ups(Plan.empty()).is_empty() and close_ups(example.wedding()).is_empty()
}

test "each crowd has a close-up, which stays on the field" {
  var plan = Plan.empty()
  for (x, y) in [(0, 0), (2, 0), (78, 50), (80, 50)] { plan.network.add(appliance(:dj, x, y)) }
  expect close_ups(plan).map(it => it.shown) == [
    Rectangle { left: 0.0, top: 0.0, right: 320.0, bottom: 200.0 },
    Rectangle { left: 480.0, top: 300.0, right: 800.0, bottom: 500.0 },
  ]
}

type Step = Int where 0 <= it <= 9

test "things that are 4 m apart across, or 3 m down, can all be read, on a field of any size" (
  places: Set<(Step, Step)>,
  side: FieldSide,
) {
  var plan = Plan.empty()
  for (column, row) in places {
    plan.network.add(appliance(:dj, 5 + column * 4, 20 + row * 3))
  }

  plan.resize(max(side, 50), max(side, 70))
  survey = Survey.of(plan)
  maps = [(plan.ground.bounds(), plan.ground.marker_scale())]
    + close_ups(plan).map(it => (it.shown, scale))
  for _, it in plan.network.equipment {
    expect maps.any(((shown, size)) => {
      all = marks.fixed(plan, survey, shown, size)
      shown.contains(it.at.spot())
        and marks.of_equipment(it, shown, size).all(
          own => not own.is_label or all.count(other => other.covers.overlaps(own.covers)) == 1
        )
    })
  }
}

test "a close-up's tags are on their cables, in view, and clear of every other mark" (
  layout: Layout,
) {
  plan = plain.plan_of(layout.pieces(), [])
  survey = Survey.of(plan)
  for close_up in close_ups(plan) {
    var others = marks.fixed(plan, survey, close_up.shown, scale)
    for to, spot in close_up.tags(plan, survey) {
      expect survey.run_to(to) is some(run) and passes_within(run, 0.001, spot)
      expect close_up.shown.contains(spot)
      expect not others.any(it => it.covers.overlaps(marks.of_tag(spot, scale).covers))
      others.push(marks.of_tag(spot, scale))
    }
  }
}

test "where two cables run together, the longer is tagged after they part" {
  var plan = Plan.empty()
  for it in [helpers.board(10, 30), appliance(:dj, 16, 30), appliance(:dj, 20, 30)] {
    plan.network.add(it)
  }

  for to in [2, 3] { plan.network.lay(1, to, []) }
  tags = close_ups(plan)[0].tags(plan, Survey.of(plan))
  expect tags[2].x == 130.0 and tags[3].x > 160.0
}
