import ./ground { CanopySide }
import ./helpers { appliance, at, board, field_with, generator, guests }
import ./plain { Across, Down, Layout }
import ./survey { Survey }
import ./wiring { Cable }

test "each new thing gets a name of its own" {
  var plan = Plan.empty()
  for _ in 0..3 { plan.add(:generator, at(1, 1)) }
  expect plan.network.equipment.map((_, it) => it.name)
    == ["Generator", "Generator 2", "Generator 3"]
}

test "the couple's table can't be removed, but other canopies can" {
  var plan = Plan.empty()
  guests = plan.add(:canopy(:guests), at(20, 30))
  plan.remove(:canopy(0))
  plan.remove(guests)
  expect plan == Plan.empty()
}

test "a canopy carries its fans, and they all stop together at the fence" {
  var plan = Plan.empty()
  plan.add(:canopy(:guests), at(20, 30))
  plan.add(:appliance(:mist_fan), at(15, 30))
  plan.add(:appliance(:mist_fan), at(40, 30))
  plan.add(:generator, at(21, 30))
  plan.shift(:canopy(1), Spot { x: -900.0, y: 21.0 })
  expect plan.ground.canopies[1].at == at(5, 32)
  expect plan.network.equipment.map((_, it) => it.at) == [at(0, 32), at(40, 30), at(21, 30)]
}

test "a path keeps its shape at the fence" {
  var plan = Plan.empty()
  plan.ground.paths.push(GuestPath { corners: [at(10, 10), at(70, 20)] })
  plan.shift(:path(0), Spot { x: 500.0, y: 0.0 })
  expect plan.ground.paths[0].corners == [at(20, 10), at(80, 20)]
}

test "a bend is added between the others, and moves alone" {
  var plan = Plan.empty()
  for stock in [Stock.generator, :board] { plan.add(stock, at(1, 1)) }
  plan.network.lay(1, 2, [at(2, 2), at(9, 9)])
  plan.insert(:bend(2, 1), at(5, 5))
  plan.shift(:bend(2, 1), Spot { x: 10.0, y: 0.0 })
  expect plan.network.wiring.cable_to(2)?.bends == [at(2, 2), at(6, 5), at(9, 9)]
}

test "taking out a bend leaves those on either side" {
  var plan = Plan.empty()
  for stock in [Stock.generator, :board] { plan.add(stock, at(1, 1)) }
  plan.network.lay(1, 2, [at(2, 2), at(5, 5), at(9, 9)])
  plan.take_out(:bend(2, 1))
  expect plan.network.wiring.cable_to(2)?.bends == [at(2, 2), at(9, 9)]
}

test "removing a cable or a path takes just that one" {
  var plan = Plan.empty()
  for stock in [Stock.generator, :board, :board] { plan.add(stock, at(1, 1)) }
  for to in [2, 3] { plan.network.lay(to - 1, to, []) }
  for x in [10, 20, 30] {
    plan.ground.paths.push(GuestPath { corners: [at(x, 0), at(x, 9)] })
  }

  plan.remove(:cable(2))
  plan.remove(:path(1))
  expect plan.network.equipment.size == 3 and plan.network.wiring.feeds.keys() == [3]
  expect plan.ground.paths.map(it => it.corners[0]) == [at(10, 0), at(30, 0)]
}

test "the field never shrinks past a bend or a path's corner" {
  var plan = Plan.empty()
  for stock in [Stock.generator, :board] { plan.add(stock, at(1, 1)) }
  plan.network.lay(1, 2, [at(70, 2)])
  plan.ground.paths.push(GuestPath { corners: [at(10, 10), at(10, 45)] })
  plan.resize(30, 30)
  expect (plan.ground.width, plan.ground.depth) == (70, 45)
}

test "the field never shrinks past what's on it" {
  var plan = Plan.empty()
  plan.add(:generator, Point { x: 655, y: 100 })
  plan.resize(30, 30)
  expect (plan.ground.width, plan.ground.depth) == (66, 30)
}

test stem_of {
  "Guests"                      => "Guests"
  "Guests 12"                   => "Guests"
  "Row 2 fan 07"                => "Row 2 fan"
  "Guests ٢"                    => "Guests"
  "Fan 99999999999999999999999" => "Fan"
  "Fan2"                        => "Fan2"
  "Fan 2b"                      => "Fan 2b"
  "Fan -2"                      => "Fan -2"
  "Fan "                        => "Fan "
  "12"                          => "12"
}

// It's from (12, 25.5) to (28, 34.5), and its first copy is 18 m to the right.
const original = guests(20, 30)

test "a copy's number is the lowest from 2 that nothing has, even if the bare name is free" {
  things = [
    Equipment { ..board(15, 30), name: "Fan 7" },
    Equipment { ..board(16, 30), name: "Fan 3" },
    Equipment { ..board(17, 30), name: "Guests" },
    Equipment { ..board(5, 5), name: "Guests 2" },
  ]
  var plan = field_with(things, canopy: original)
  _ = plan.duplicate(1)
  expect plan.ground.canopies[2].name == "Guests 3"
  expect plan.network.equipment.map((_, it) => it.name)[4..] == ["Fan 2", "Fan 4", "Guests 4"]
}

test "what's on a canopy's edge is copied, and what's half a metre outside isn't" {
  places = [(120, 255), (280, 345), (115, 300), (285, 300), (200, 250), (200, 350)]
  things = places.map(((x, y)) => Equipment { ..generator(), at: Point { x, y } })
  var plan = field_with(things, canopy: original)
  _ = plan.duplicate(1)
  expect plan.network.equipment.map((_, it) => (it.at.x, it.at.y))[6..] == [(300, 255), (460, 345)]
}

test "a cable out to something that stays is left out, and one back in from there is copied" {
  head = each(generator(15, 30), board(15, 30))
  things = [head, board(20, 45), appliance(:mist_fan, 25, 30)]
  var plan = field_with(things, canopy: original)
  for to in [2, 3] { plan.network.lay(to - 1, to, []) }
  copies = plan.duplicate(1) else panic("there's room")
  expect plan.network.wiring.feeds.map((to, it) => (it.cable.from, to)) == [(1, 2), (2, 3), (2, 5)]
  expect plan.network.fed_beyond(copies) == [2]
}

test "a copy is cabled rightly when its board is newer than its fan, and old ids are free" {
  things = [board(), appliance(:mist_fan, 25, 30), board(15, 30), generator()]
  var plan = field_with(things, canopy: original)
  for to in [3, 2] { plan.network.lay(to + 1, to, []) }
  plan.remove(:equipment(1))
  _ = plan.duplicate(1)
  expect plan.network.equipment[1].name == "Mist fan 2"
  expect plan.network.wiring.upstream_of(1) == [4, 5]
}

// A plain version of where a copy goes, on a field that has only it and the couple's table. The
// sums are in half metres.
fn plain_offset(x: Int, y: Int, width: Int, depth: Int) -> (Int, Int)? {
  [(width + 2, 0), (0, depth + 2), (-width - 2, 0), (0, -depth - 2)].first_where(step => {
    (across, down) = (2 * (x + step.0), 2 * (y + step.1))
    width <= across <= 160 - width
      and depth <= down <= 100 - depth
      and ((across - 80).abs() >= width + 12 or (down - 20).abs() >= depth + 7)
  })
}

// A bit of `gathered` brings that piece under the canopy, since few would be there by chance.
test "a copy is just what putting it down and cabling it by hand would give" (
  layout: Layout,
  x: Across,
  y: Down,
  width: CanopySide,
  depth: CanopySide,
  gathered: u8,
) {
  var pieces = layout.pieces()
  for i, edit piece in pieces {
    if (gathered >> (i % 8)) & 1 == 1 { piece.at = (x, y) }
  }

  canopy = Canopy { name: "Tent", purpose: :band, at: at(x, y), width, depth }
  var plan = plain.plan_of(pieces, layout.lengths)
  plan.ground.canopies.push(canopy)
  var by_hand = copy plan
  copied = plan.duplicate(1)
  (across, down) = plain_offset(x, y, width, depth) else {
    expect copied is none and plan == by_hand
    return
  }

  by_hand.ground.canopies.push(Canopy { ..canopy, name: "Tent 2", at: at(x + across, y + down) })

  // Each piece's feeder comes before it. `ends` has its copy's id, or its own if it has no copy.
  var ends = List<Id>(), left_out = List<Id>()
  for i, piece in pieces {
    feeder = plain.feeder(pieces, i)
    if 2 * (piece.at.0 - x).abs() > width or 2 * (piece.at.1 - y).abs() > depth {
      ends.push(i + 1)
      if feeder is some(from) and ends[from] != from + 1 { left_out.push(i + 1) }
      continue
    }

    kind = by_hand.network.equipment[i + 1].kind
    spot = at(piece.at.0 + across, piece.at.1 + down)
    ends.push(by_hand.network.add(Equipment { name: "P{i} 2", at: spot, kind }))
    if feeder is some(from) {
      by_hand.network.refeed(ends[i], Cable { from: ends[from] })
      by_hand.network.set_gauge(ends[i], piece.gauge)
    }
  }

  expect plan == by_hand and Survey.of(plan) == Survey.of(by_hand)
  expect copied.map(it => plan.network.fed_beyond(it).sorted()) == left_out

  // The Cable tool refuses each live cable that was left out.
  for to in left_out.filter(id => plan.network.source_of(id) is not none) {
    from = plain.feeder(pieces, to - 1) else panic("it has a cable")
    expect by_hand.network.lay(ends[from], to, []) fails _
  }
}
