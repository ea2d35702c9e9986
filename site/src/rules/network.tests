import json
import ./helpers { appliance, at, board, generator }
import ./plain { Layout }

// Generator 1 feeds board 2, which feeds freezer 3. Generator 4 feeds fan 5. Fan 6 has no cable.
fn two_circuits() -> Network {
  var network = Network()
  for it in [generator(), board(), appliance(:freezer), generator()] { network.add(it) }
  for _ in 0..2 { network.add(appliance(:mist_fan)) }
  for (from, to) in [(1, 2), (2, 3), (4, 5)] { network.lay(from, to, []) }
  network
}

test "each appliance is on one generator, or is unpowered" {
  network = two_circuits()
  expect [some(1), some(4), none].map(source => network.appliances_on(source)) == [[3], [5], [6]]
}

test "no cable joins two generators, directly or through what they feed" {
  var network = two_circuits()
  expect network.lay(each(1, 2, 3), each(4, 5), []) fails Refusal.would_join(1, 4)
}

test "no cable makes a loop" {
  var network = two_circuits()
  expect network.lay(each(1, 2, 3), each(1, 2, 3), []) fails Refusal.would_loop
}

test "a cable that's drawn toward the supply is turned round" {
  var network = two_circuits()
  expect network.lay(6, 2, [at(1, 1), at(2, 2)]) == 6
  expect network.wiring.cable_to(6) == Cable { from: 2, bends: [at(2, 2), at(1, 1)] }
}

test "an appliance is fed from another that has power, whichever is picked first" {
  var network = two_circuits()
  (first, second) = each((6, 3), (3, 6))
  expect network.lay(first, second, []) == 6
  expect network.wiring.feeder_of(6) == 3 and network.source_of(6) == 1
}

test "with no power at either end, a board feeds an appliance, whichever is picked first" {
  var network = two_circuits()
  network.unplug(2)
  (first, second) = each((6, 2), (2, 6))
  expect network.lay(first, second, []) == 6
}

test "a dead cable isn't replaced unasked" {
  var network = two_circuits()
  network.unplug(2)
  expect network.lay(6, 3, []) fails Refusal.already_fed(3)
  network.refeed(3, Cable { from: 4 })
  expect network.source_of(3) == 4
}

// It's what the cable would feed, and from where.
fn offered(first: Id, second: Id, is_dead: Bool = false) -> (Id, Id)? {
  var network = two_circuits()
  if is_dead { network.unplug(2) }
  _ = network.lay(first, second, []) catch refusal {
    return network.replacement(refusal, first, second, []).map(((to, cable)) => (to, cable.from))
  }

  panic("it's refused")
}

test "a refused cable is offered as it was drawn, or else the other way, or else not at all" {
  expect offered(2, 5) == (5, 2) and offered(5, 2) == (2, 5)
  expect offered(5, 1) == (5, 1) and offered(3, 1) == (3, 1)
  expect offered(1, 4) is none and offered(3, 2) is none
  expect offered(6, 3, is_dead: true) == (3, 6)
}

test "a dead cable turns round when power comes to its far end" {
  var network = two_circuits()
  network.unplug(2)
  expect network.lay(4, 3, []) == 3
  expect [3, 2].map(id => network.wiring.feeder_of(id)) == [some(4), some(3)]
}

test "removing a board leaves what it fed unpowered, even once its id is used again" {
  var network = two_circuits()
  network.remove(2)
  expect network.add(generator()) == 2
  expect network.appliances_on(none) == [3, 6]
}

test "a file that feeds a generator, or that has a loop, can't be read" {
  text = json.encode(two_circuits())
  expect json.try_decode<Network>(text) == two_circuits()
  expect json.try_decode<Network>(text.replace(`[5,{"cable"`, `[1,{"cable"`)) is none
  expect json.try_decode<Network>(text.replace(`"from":1`, `"from":3`)) is none
}

test "a file can't hide a cable's load, or feed one thing twice" {
  text = json.encode(two_circuits())
  (sound, forged) = each(
    (`"upstream":[1,2]`, `"upstream":[2]`),
    (`"upstream":[1,2]`, `"upstream":[4,2]`),
    (`"upstream":[4]`, `"upstream":[]`),
    (`[5,{"cable"`, `[3,{"cable"`),
    (`[5,{"cable"`, `[7,{"cable"`),
  )
  expect text.contains(sound)
  expect json.try_decode<Network>(text.replace(sound, forged)) is none
}

type Small = Int where 1 <= it <= 6
type Step = lay(Small, Small) | refeed(Small, Small) | unplug(Small) | renew(Small, Bool)

// A plain search outward along the cables, which knows nothing of their direction.
fn generators_touching(network: Network, start: Id) -> List<Id> {
  var reached: List<Id> = [start]
  for _ in 0..network.equipment.size {
    for to, feed in network.wiring.feeds {
      if reached.has(to) != reached.has(feed.cable.from) { reached.extend([to, feed.cable.from]) }
    }
  }

  network.equipment.keys().filter(id => reached.has(id) and network.is_generator(id))
}

test "after any edits, a thing's source is the only generator that it touches" (steps: List<Step>) {
  var network = two_circuits()
  for step in steps {
    match step {
      :lay(first, second) => _ = network.lay(first, second, []) catch _ { continue }
      :refeed(from, to) => network.refeed(to, Cable { from })
      :unplug(to) => network.unplug(to)
      :renew(id, is_generator) => {
        network.remove(id)
        network.add(if is_generator { generator() } else { board() })
      }
    }

    for id in 1..=6 {
      touching = generators_touching(network, id)
      expect touching.size <= 1 and touching.first() == network.source_of(id)
    }
  }
}

// Each cable's line and chosen size, written from its end with the lower id.
fn on_the_ground(network: Network) -> List<(Id, Id, List<Point>, Gauge?)> {
  network.wiring.feeds
    .map((to, feed) => {
      Cable { from, gauge, .. } = feed.cable
      line = network.line_to(to)
      if from < to { (from, to, line, gauge) } else { (to, from, line.reversed(), gauge) }
    })
    .sorted_by(it => (it.0, it.1))
}

test "power can be brought to any part of a dead circuit, and every cable stays as it lay" (
  layout: Layout,
  is_power_first: Bool,
) {
  // With its first generator swapped for a board, much of the layout is dead.
  var pieces = layout.pieces()
  pieces[0].role = :board
  var before = plain.plan_of(pieces, []).network
  before.add(generator())
  ids = before.equipment.keys()
  for live_end in ids.filter(id => before.source_of(id) is not none) {
    for dead_end in ids.filter(id => before.source_of(id) is none) {
      var after = copy before
      (first, second) = if is_power_first { (live_end, dead_end) } else { (dead_end, live_end) }
      expect after.lay(first, second, []) == dead_end
      for id in ids {
        expect generators_touching(after, id)
          == (after.source_of(id).map(it => [it].list()) else [])
        if before.wiring.head_of(id) == before.wiring.head_of(dead_end) {
          expect after.source_of(id) == before.source_of(live_end)
        } else {
          expect after.wiring.feeds.get(id) == before.wiring.feeds.get(id)
        }
      }

      after.unplug(dead_end)
      expect on_the_ground(after) == on_the_ground(before)
    }
  }
}
