// Which cable feeds what. Cables are kept under the id of the thing that they feed, so nothing can
// have two. They never form a loop, so each circuit is a tree with one thing at its head.
import json { Json }
import ./catalog { Gauge }
import ./equipment { Id }
import ./geometry { Point }

// A cable with no `gauge` is as thin as its load allows.
pub data Cable is Json { from: Id, bends: List<Point> = [], gauge: Gauge? = none }

// This cable to `to`, as it is when the power runs the other way.
pub fn Cable.turned(self, to: Id) -> Cable {
  claim result.from == to and result.gauge == @gauge and result.bends == @bends.reversed()

  Cable { from: to, bends: @bends.reversed(), gauge: @gauge }
}

// Its copy is straight, has the same chosen size, and comes from its feeder's copy if there is one.
pub spec fn Cable.copied(self, copies: Map<Id, Id>) -> Cable {
  Cable { from: copies.get(@from) else @from, bends: [], gauge: @gauge }
}

// `upstream` has everything that the power passes through on its way here, from the head down.
pub data Feed is Json { cable: Cable, upstream: List<Id> }

pub type Wiring { pub readonly feeds: Map<Id, Feed> = Map() }
  // Each list is longer than the one above it, which is what rules out a loop.
  claim every _, feed in @feeds { feed.continues(upstream_in(@feeds, feed.cable.from)) }

pub Wiring is Json

fn upstream_in(feeds: Map<Id, Feed>, id: Id) -> [Id] {
  if feeds.get(id) is some(feed) { feed.upstream } else { [] }
}

fn Feed.continues(self, above: [Id]) -> Bool {
  @upstream.size == above.size + 1
    and @upstream[..above.size] == above
    and @upstream[above.size] == @cable.from
}

pub fn Wiring.new() -> Wiring { Wiring {} }

pub fn Wiring.cable_to(self, id: Id) -> Cable? { @feeds.get(id)?.cable }

pub fn Wiring.feeder_of(self, id: Id) -> Id? { @feeds.get(id)?.cable.from }

pub fn Wiring.upstream_of(self, id: Id) -> [Id] { upstream_in(@feeds, id) }

pub fn Wiring.head_of(self, id: Id) -> Id {
  if @feeds.get(id) is some(feed) { feed.upstream[0] } else { id }
}

// What "downstream" means: going back along the cables from `lower`, one comes to `upper`.
pub spec fn Wiring.leads(self, upper: Id, lower: Id) -> Bool {
  decreases @upstream_of(lower).size
  claim result == (upper == lower or @upstream_of(lower).has(upper))
  claim if @cable_to(upper) is none { result == (@head_of(lower) == upper) }
  claim if result { @head_of(upper) == @head_of(lower) }
  claim if result and upper != lower { @upstream_of(lower).get(@upstream_of(upper).size) == upper }

  upper == lower or (@feeder_of(lower) is some(feeder) and @leads(upper, feeder))
}

// Something that feeds nothing is at the head of no other thing's circuit.
pub proof fn heads_nothing(wiring: Wiring, idle: Id, id: Id) {
  decreases wiring.upstream_of(id).size
  require id != idle and every _, feed in wiring.feeds { feed.cable.from != idle }
  claim wiring.head_of(id) != idle

  if wiring.feeder_of(id) is some(feeder) { heads_nothing(wiring, idle, feeder) }
}

// Whether `lower` is `upper` itself, or is downstream of it.
pub fn Wiring.supplies(self, upper: Id, lower: Id) -> Bool {
  claim result == @leads(upper, lower)

  upper == lower or @upstream_of(lower).has(upper)
}

// Runs a cable to something that has none, and so brings along all that it feeds.
pub fn Wiring.connect(edit self, to: Id, cable: Cable) {
  proved require @cable_to(to) is none and @head_of(cable.from) != to
  claim @cable_to(to) == cable
  claim every id: Id { id == to or @cable_to(id) == old @cable_to(id) }
  claim every id: Id {
    @head_of(id) == if old @head_of(id) == to { old @head_of(cable.from) } else { old @head_of(id) }
  }

  above = @upstream_of(cable.from) + [cable.from]
  for _, edit feed in @feeds {
    if feed.upstream[0] == to { feed.upstream = above + feed.upstream }
  }

  @feeds[to] = Feed { cable, upstream: above }
}

// Takes away the cable to `to`, which then heads a circuit of its own.
pub fn Wiring.disconnect(edit self, to: Id) {
  claim @cable_to(to) is none
  claim every id: Id { id == to or @cable_to(id) == old @cable_to(id) }
  claim every id: Id { (@head_of(id) == to) == old @supplies(to, id) }
  claim every id: Id {
    old @supplies(to, id) or @upstream_of(id) == old @upstream_of(id)
  }

  removed = @feeds.swap_remove(to) else return
  depth = removed.upstream.size
  for _, edit feed in @feeds {
    if feed.upstream.get(depth) == to { feed.upstream.remove_range(0, depth) }
  }
}

// Makes `id` the head of its circuit, by turning round each cable on the way to it.
pub fn Wiring.make_head(edit self, id: Id) {
  claim @cable_to(id) is none
  claim every other: Id {
    @head_of(other)
      == if old @head_of(other) == old @head_of(id) { id } else { old @head_of(other) }
  }

  claim every to: Id {
    if old @supplies(to, id) {
      if old @cable_to(to) is some(cable) { @cable_to(cable.from) == cable.turned(to) }
    } else {
      @cable_to(to) == old @cable_to(to)
    }
  }

  // It makes no new cable.
  claim every to: Id {
    if old @supplies(to, id) and to != id {
      @feeder_of(to) is some(from) and old @feeder_of(from) == to
    }
  }

  cable = @cable_to(id) else return
  @disconnect(id)
  @make_head(cable.from)
  @connect(cable.from, cable.turned(id))
}

// Takes away every cable that has an end at `id`.
pub fn Wiring.isolate(edit self, id: Id) {
  claim every to: Id {
    @cable_to(to) == if to == id or old @feeder_of(to) == id { none } else { old @cable_to(to) }
  }

  for to in @feeds.keys() {
    if to == id or @feeder_of(to) == id { @disconnect(to) }
  }
}

// It never changes the cable's ends.
pub fn Wiring.set_bends_and_gauge(edit self, to: Id, bends: [Point], gauge: Gauge?) {
  claim every id: Id { @feeder_of(id) == old @feeder_of(id) }
  claim if @cable_to(to) is some(cable) { cable.bends == bends and cable.gauge == gauge }
  claim every id: Id { id == to or @cable_to(id) == old @cable_to(id) }

  if edit @feeds.get(to) is some(feed) { feed.cable = Cable { ..feed.cable, bends, gauge } }
}
