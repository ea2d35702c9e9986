import ./ground { CanopySide }
import ./helpers { appliance, at, board, field_with, generator, guests }
import ./plain { Across, Down, Layout }
import ./survey { Survey }
import ./wiring { Cable }

test stem_of {
  "Guests"                      => "Guests"
  "Guests 12"                   => "Guests"
  "Row 2 fan 07"                => "Row 2 fan"
  "Guests ٢"                    => "Guests"
  "Fan 99999999999999999999999" => "Fan"
  "Fan2"                        => "Fan2"
  "Fan 2b"                      => "Fan 2b"
  "Fan -2"                      => "Fan -2"
  "Fan "                        => "Fan "
  "12"                          => "12"
}

// It's from (12, 25.5) to (28, 34.5), and its first copy is 18 m to the right.
const original = guests(20, 30)

test "a copy's number is the lowest from 2 that nothing has, even if the bare name is free" {
  things = [
    Equipment { ..board(15, 30), name: "Fan 7" },
    Equipment { ..board(16, 30), name: "Fan 3" },
    Equipment { ..board(17, 30), name: "Guests" },
    Equipment { ..board(5, 5), name: "Guests 2" },
  ]
  var plan = field_with(things, canopy: original)
  _ = duplicate_canopy(edit plan, 1)
  expect plan.ground.canopies[2].name == "Guests 3"
  expect plan.network.equipment.map((_, it) => it.name)[4..] == ["Fan 2", "Fan 4", "Guests 4"]
}

test "what's on a canopy's edge is copied, and what's half a metre outside isn't" {
  places = [(120, 255), (280, 345), (115, 300), (285, 300), (200, 250), (200, 350)]
  things = places.map(((x, y)) => Equipment { ..generator(), at: Point { x, y } })
  var plan = field_with(things, canopy: original)
  _ = duplicate_canopy(edit plan, 1)
  expect plan.network.equipment.map((_, it) => (it.at.x, it.at.y))[6..] == [(300, 255), (460, 345)]
}

test "a cable out to something that stays is left out, and one back in from there is copied" {
  head = each(generator(15, 30), board(15, 30))
  things = [head, board(20, 45), appliance(:mist_fan, 25, 30)]
  var plan = field_with(things, canopy: original)
  for to in [2, 3] { plan.network.lay(to - 1, to, []) }
  copies = duplicate_canopy(edit plan, 1) else panic("there's room")
  expect plan.network.wiring.feeds.map((to, it) => (it.cable.from, to)) == [(1, 2), (2, 3), (2, 5)]
  expect plan.network.fed_beyond(copies) == [2]
}

test "a copy is cabled rightly when its board is newer than its fan, and old ids are free" {
  things = [board(), appliance(:mist_fan, 25, 30), board(15, 30), generator()]
  var plan = field_with(things, canopy: original)
  for to in [3, 2] { plan.network.lay(to + 1, to, []) }
  plan.remove(:equipment(1))
  _ = duplicate_canopy(edit plan, 1)
  expect plan.network.equipment[1].name == "Mist fan 2"
  expect plan.network.wiring.upstream_of(1) == [4, 5]
}

// A plain version of where a copy goes, on a field that has only it and the couple's table. The
// sums are in half metres.
fn plain_offset(x: Int, y: Int, width: Int, depth: Int) -> (Int, Int)? {
  [(width + 2, 0), (0, depth + 2), (-width - 2, 0), (0, -depth - 2)].first_where(step => {
    (across, down) = (2 * (x + step.0), 2 * (y + step.1))
    width <= across <= 160 - width
      and depth <= down <= 100 - depth
      and ((across - 80).abs() >= width + 12 or (down - 20).abs() >= depth + 7)
  })
}

// A bit of `gathered` brings that piece under the canopy, since few would be there by chance.
test "a copy is just what putting it down and cabling it by hand would give" (
  layout: Layout,
  x: Across,
  y: Down,
  width: CanopySide,
  depth: CanopySide,
  gathered: u8,
) {
  var pieces = layout.pieces()
  for i, edit piece in pieces {
    if (gathered >> (i % 8)) & 1 == 1 { piece.at = (x, y) }
  }

  canopy = Canopy { name: "Tent", purpose: :band, at: at(x, y), width, depth }
  var plan = plain.plan_of(pieces, layout.lengths)
  plan.ground.canopies.push(canopy)
  var by_hand = copy plan
  copied = duplicate_canopy(edit plan, 1)
  (across, down) = plain_offset(x, y, width, depth) else {
    expect copied is none and plan == by_hand
    return
  }

  by_hand.ground.canopies.push(Canopy { ..canopy, name: "Tent 2", at: at(x + across, y + down) })

  // Each piece's feeder comes before it. `ends` has its copy's id, or its own if it has no copy.
  var ends = List<Id>(), left_out = List<Id>()
  for i, piece in pieces {
    feeder = plain.feeder(pieces, i)
    if 2 * (piece.at.0 - x).abs() > width or 2 * (piece.at.1 - y).abs() > depth {
      ends.push(i + 1)
      if feeder is some(from) and ends[from] != from + 1 { left_out.push(i + 1) }
      continue
    }

    kind = by_hand.network.equipment[i + 1].kind
    spot = at(piece.at.0 + across, piece.at.1 + down)
    ends.push(by_hand.network.add(Equipment { name: "P{i} 2", at: spot, kind }))
    if feeder is some(from) {
      by_hand.network.refeed(ends[i], Cable { from: ends[from] })
      by_hand.network.set_gauge(ends[i], piece.gauge)
    }
  }

  expect plan == by_hand and Survey.of(plan) == Survey.of(by_hand)
  expect copied.map(it => plan.network.fed_beyond(it).sorted()) == left_out

  // The Cable tool refuses each live cable that was left out.
  for to in left_out.filter(id => plan.network.source_of(id) is not none) {
    from = plain.feeder(pieces, to - 1) else panic("it has a cable")
    expect by_hand.network.lay(ends[from], to, []) fails _
  }
}
