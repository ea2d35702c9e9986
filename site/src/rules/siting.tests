import ./example
import ./findings
import ./helpers { at }
import ./plain { Layout }

fn siting(plan: Plan, id: Id) -> Siting {
  Siting.of(plan, Survey.of(plan), id) else panic("it has a load")
}

type Across = Int where 0 <= it <= 800
type Down = Int where 0 <= it <= 500

test "a forecast is what a survey finds once the generator has moved" (
  x: Across,
  y: Down,
  is_kitchen: Bool,
) {
  var plan = example.wedding()
  id = if is_kitchen { 6 } else { 1 }
  forecast = siting(plan, id).outcome(Point { x, y }.spot())
  plan.network.place(id, Point { x, y })
  survey = Survey.of(plan)
  fed = survey.stations.filter(it => it.source == id and it.equipment.is_appliance())
  expect fed.filter_map(it => it.millivolts).min() == forecast.millivolts
  expect survey.decibels is some(level) and level.is_near(forecast.decibels, 1e-9)
}

test "the best spot leaves nothing to say about the generator, its noise or its voltage" {
  var plan = example.wedding()
  plan.network.place(1, siting(plan, 1).best_spot() else panic("there's room"))
  expect findings.findings(plan, Survey.of(plan)).map(it => it.subject)
    == [:equipment(12), :cable(5), :cable(11)]
}

test "no spot suits an open frame of that size" {
  var plan = example.wedding()
  plan.network.set_generator(1, equipment.Generator { housing: :open })
  expect siting(plan, 1).best_spot() is none
}

test "a generator that feeds only a board has no trade to make" {
  var plan = Plan.empty()
  plan.add(:generator, at(1, 1))
  plan.add(:board, at(5, 1))
  plan.network.lay(1, 2, [])
  expect Siting.of(plan, Survey.of(plan), 1) is none
}

test "the way outward is tried a metre at a time, as far as the fence" {
  outcomes = siting(example.wedding(), 1).outward(at(22, 9).spot())
  expect outcomes.size == 42 and outcomes[0].at == at(41, 9).spot()
}

test "the metre that the generator stands in is judged where it stands" {
  here = Point { x: 225, y: 40 }.spot()
  expect siting(example.wedding(), 1).outward(here)[19].at == here
}

test "the best spot stays on the appliance's side of a path, though the far side is quieter" {
  var plan = Plan.empty()
  plan.add(:generator, at(5, 5))
  plan.add(:appliance(:mist_fan), at(40, 30))
  plan.network.lay(1, 2, [])
  expect siting(plan, 1).best_spot() is some(free) and free.y > 340
  plan.ground.paths.push(ground.GuestPath { corners: [at(0, 34), at(80, 34)] })
  expect siting(plan, 1).best_spot() is some(kept) and kept.y < 340
}

test "a forecast has the plain version's weakest voltage, in any layout" (
  layout: Layout,
  to: (plain.Across, plain.Down),
) {
  lengths = layout.each_stock()
  plan = plain.plan_of(layout.pieces(), lengths)
  forecast = Siting.of(plan, Survey.of(plan), 1) else return
  moved = Layout { ..layout, at: to }.pieces()
  fed = List
    .filled_by(moved.size, index => index)
    .filter(index => moved[index].role is :appliance(_, _) and plain.source(moved, index) == 0)
  expect fed.filter_map(index => plain.millivolts(moved, lengths, index)).min()
    == forecast.outcome(at(to.0, to.1).spot()).millivolts
  expect (fed.filter_map(index => plain.starting_millivolts(moved, lengths, index)).min()
      else 230_000)
    == forecast.outcome(at(to.0, to.1).spot()).starting_millivolts
}

fn margin_but_for_equipment(forecast: Siting, spot: Spot) -> F64 {
  conditions = Condition.all.filter(it => it != :off_equipment)
  least(conditions, it => forecast.margin(it, spot, equipment_clearance))
}

test "a spot that suits both still isn't hatched within 6 m of a canopy" {
  var plan = Plan.empty()
  plan.add(:generator, at(5, 45))
  plan.add(:appliance(:mist_fan), at(22, 45))
  plan.network.lay(1, 2, [])
  plan.add(:canopy(:guests), at(22, 45))
  expect margin_but_for_equipment(siting(plan, 1), at(8, 45).spot()) == 0.0
  expect margin_but_for_equipment(siting(plan, 1), at(9, 45).spot()) == -1.0
}

test "a suggested spot is quiet, safe and near enough in any layout" (layout: Layout) {
  lengths = layout.each_stock()
  var plan = plain.plan_of(layout.pieces(), lengths)
  plan.ground.paths.push(ground.GuestPath { corners: [at(0, 47), at(80, 47)] })
  forecast = Siting.of(plan, Survey.of(plan), 1) else return
  spot = forecast.best_spot() else return
  plan.network.place(1, spot)
  survey = Survey.of(plan)
  expect survey.stations.all(it => it.id == 1 or it.equipment.at.distance_to(spot) >= 50.0)
  expect survey.decibels is some(level) and level <= 60.0
  expect survey.stations.all(
    it => it.source != 1
      or not it.equipment.is_appliance()
      or (it.grade() == :good and not it.is_hard_to_start())
  )
  expect not findings.findings(plan, survey)
    .any(it => it.text.starts_with("P0 is within") or it.text.starts_with("P0 is in the way"))
}

// Whether the plain version has nothing against where the first piece, a generator, stands, if
// there's room for it.
fn is_plainly_good(pieces: [plain.Piece], lengths: [stock.Length]) -> Bool {
  for index, piece in pieces {
    if plain.has_someone_in_the_open(piece) and plain.distance(piece.at, pieces[0].at) < 6.0 {
      return false
    }

    if piece.role is not :appliance(_, _) or plain.source(pieces, index) != 0 { continue }
    if plain.millivolts(pieces, lengths, index) is some(0..=218_499) { return false }
    if plain.starting_millivolts(pieces, lengths, index) is some(0..=195_499) { return false }
  }

  plain.decibels(pieces) <= 60.0 and not plain.is_by_the_canopy(pieces[0])
}

test "a spot suits just when the plain version has nothing against it" (layout: Layout) {
  lengths = layout.each_stock()
  plan = plain.plan_of(layout.pieces(), lengths)
  forecast = Siting.of(plan, Survey.of(plan), 1) else return
  for x in 0..=80 by 8 {
    for y in 0..=50 by 5 {
      moved = Layout { ..layout, at: (x, y) }.pieces()

      // The two work out the noise in different ways, so they may round a tie differently.
      if plain.decibels(moved).is_near(60.0, 1e-9) { continue }
      expect (margin_but_for_equipment(forecast, at(x, y).spot()) >= 0.0)
        == is_plainly_good(moved, lengths)
      expect forecast.suits(at(x, y).spot())
        == (is_plainly_good(moved, lengths)
          and moved[1..].all(it => plain.distance(it.at, (x, y)) >= 5.0))
    }
  }
}

// Three canopies span the field, and leave one line that's 6 m from them.
test "a spot is suggested however narrow the strip that suits, even at the fence" {
  var plan = Plan.empty()
  plan.ground.width = 30
  plan.ground.canopies[0].at = at(15, 0)
  plan.network.add(helpers.quiet_generator(1, 1))
  plan.network.lay(1, plan.network.add(helpers.appliance(:mist_fan, 15, 0)), [])
  y = each(0..=20) * 5 + 400
  for middle in [0, y - 210, y + 210] {
    canopy = ground.Canopy.of(:guests, Point { x: 150, y: middle })
    plan.ground.canopies.push(ground.Canopy { ..canopy, width: 30, depth: 30 })
  }

  expect siting(plan, 1).best_spot()?.y == y
}

test "the hatching comes near a board but never within 5 m, on a field of any size" (
  width: ground.FieldSide,
  depth: ground.FieldSide,
  x: Across,
  y: Down,
) {
  var plan = Plan.empty()
  plan.add(:generator, at(0, 0))
  plan.network.set_generator(1, equipment.Generator { housing: :soundproof })
  plan.add(:appliance(:canopy_lights), at(0, 0))
  plan.network.lay(1, 2, [])
  plan.network.set_gauge(2, :mm_35)
  board = Point { x: 100 + x / 8, y: 200 + y / 5 }
  plan.add(:board, board)
  plan.resize(width, depth)
  var nearest = F64.infinity()
  for polygon in siting(plan, 1).zone() {
    drawn = polygon.map(it => Spot { x: it.x.round(), y: it.y.round() })
    for i, corner in drawn {
      nearest = min(nearest, board.spot().distance_to_leg(corner, drawn[(i + 1) % drawn.size]))
    }
  }

  expect 50.0 <= nearest <= 60.0
}
