// The equipment and the cables between it. No generator is ever fed by a cable, so a generator can
// only be the head of a circuit, and a circuit has one head.
import json { Json }
import ./catalog { Gauge }
import ./equipment { Appliance, Equipment, Generator, Id }
import ./geometry { Point }
import ./wiring { Cable, Wiring }

pub type Network {
  pub readonly equipment: Map<Id, Equipment> = Map(),
  pub readonly wiring: Wiring = Wiring(),
}
  claim every to, feed in @wiring.feeds {
    @equipment.has(feed.cable.from) and @equipment.get(to) is some(fed) and not fed.is_generator()
  }

pub Network is Json

// Why a cable can't be laid. `would_join` has the two generators.
pub type Refusal = missing | would_join(Id, Id) | would_loop | already_fed(Id)

pub fn Network.new() -> Network { Network {} }

pub fn Network.is_generator(self, id: Id) -> Bool {
  @equipment.get(id) is some(it) and it.is_generator()
}

// The one generator that feeds this, if any does. A generator is its own source.
pub fn Network.source_of(self, id: Id) -> Id? {
  claim every generator: Id {
    (result == generator) == (@is_generator(generator) and @wiring.leads(generator, id))
  }

  head = @wiring.head_of(id)
  if @is_generator(head) { head } else { none }
}

// The appliances that this generator feeds or, for none, those that are unpowered.
pub fn Network.appliances_on(self, source: Id?) -> List<Id> {
  claim every id: Id {
    result.has(id)
      == (@equipment.get(id) is some(it) and it.is_appliance() and @source_of(id) == source)
  }

  @equipment.keys().filter(id => @equipment[id].is_appliance() and @source_of(id) == source)
}

// Two generators can never be joined: no walk along the cables, in either direction, and through
// anything at all, goes from one generator to another.
pub proof fn generators_are_never_joined(network: Network, walk: [Id]) {
  require walk.size > 0
  require every i in 1..walk.size {
    network.wiring.feeder_of(walk[i]) == walk[i - 1]
      or network.wiring.feeder_of(walk[i - 1]) == walk[i]
  }

  claim network.wiring.head_of(walk[0]) == network.wiring.head_of(walk[walk.size - 1])
  claim if network.is_generator(walk[0]) and network.is_generator(walk[walk.size - 1]) {
    walk[0] == walk[walk.size - 1]
  }

  if walk.size > 1 { generators_are_never_joined(network, walk[..walk.size - 1]) }
}

// Nothing has changed, except perhaps the equipment `id`.
pub spec fn Network.differs_only_at(self, before: Network, id: Id) -> Bool {
  every other: Id {
    other == id or @equipment.get(other) == before.equipment.get(other)
  } and identical(@wiring, before.wiring)
}

// Nothing has changed, except perhaps the cable to `to`.
pub spec fn Network.differs_only_in_cable(self, before: Network, to: Id) -> Bool {
  every other: Id {
    other == to or @wiring.cable_to(other) == before.wiring.cable_to(other)
  } and identical(@equipment, before.equipment)
}

pub fn Network.add(edit self, equipment: Equipment) -> ignorable Id {
  claim not (old @equipment).has(result) and @equipment.get(result) == equipment
  claim @differs_only_at(old self, result) and @equipment.size == (old @equipment).size + 1

  var id = 1
  while @equipment.has(id) { id += 1 }
  @equipment[id] = equipment
  id
}

// Its cables go with it, and whatever they fed is left unpowered.
pub fn Network.remove(edit self, id: Id) {
  claim not @equipment.has(id)
  claim every other: Id {
    other == id or @equipment.get(other) == (old @equipment).get(other)
  }

  claim every to: Id {
    @wiring.cable_to(to)
      == if to == id or old @wiring.feeder_of(to) == id { none } else { old @wiring.cable_to(to) }
  }

  @wiring.isolate(id)
  prove every to, feed in @wiring.feeds {
    @wiring.cable_to(to) == feed.cable and to != id and feed.cable.from != id
  }

  @equipment.retain((other, _) => other != id)
}

pub fn Network.place(edit self, id: Id, at: Point) {
  claim @differs_only_at(old self, id)
  claim if (old @equipment).get(id) is some(it) { @equipment.get(id) == Equipment { ..it, at } }

  if edit @equipment.get(id) is some(it) { it.at = at }
}

pub fn Network.rename(edit self, id: Id, name: Str) {
  claim @differs_only_at(old self, id)
  claim if (old @equipment).get(id) is some(it) { @equipment.get(id) == Equipment { ..it, name } }

  if edit @equipment.get(id) is some(it) { it.name = name }
}

pub fn Network.set_generator(edit self, id: Id, generator: Generator) {
  claim @differs_only_at(old self, id)
  claim @equipment.get(id)
    == if (old @equipment).get(id) is some(it) and it.kind is :generator(_) {
      Equipment { ..it, kind: :generator(generator) }
    } else {
      (old @equipment).get(id)
    }

  if edit @equipment.get(id) is some(it) and it.is_generator() { it.kind = :generator(generator) }
}

pub fn Network.set_appliance(edit self, id: Id, appliance: Appliance) {
  claim @differs_only_at(old self, id)
  claim @equipment.get(id)
    == if (old @equipment).get(id) is some(it) and it.kind is :appliance(_) {
      Equipment { ..it, kind: :appliance(appliance) }
    } else {
      (old @equipment).get(id)
    }

  if edit @equipment.get(id) is some(it) and it.is_appliance() { it.kind = :appliance(appliance) }
}

// Lays a cable between two things, whichever was picked first. Returns the one that it feeds.
// If it brings power to the middle or the far end of a circuit, the cables there turn round.
pub fn Network.lay(edit self, first: Id, second: Id, bends: [Point]) -> ignorable Id {
  claim if fails { identical(self, old self) }
  claim identical(@equipment, old @equipment)
  claim if succeeds {
    (result == second and @wiring.cable_to(second) == Cable { from: first, bends })
      or (result == first
        and @wiring.cable_to(first) == Cable { from: second, bends: bends.reversed() })
  }

  // Whatever has no power can be fed from whatever has, whichever end is picked first.
  claim if old @source_of(first) is some(generator) and (old @equipment).has(second) {
    succeeds == (old @source_of(second) is none) and (fails or @source_of(second) == generator)
  }

  claim if old @source_of(second) is some(generator) and (old @equipment).has(first) {
    succeeds == (old @source_of(first) is none) and (fails or @source_of(first) == generator)
  }

  // The cables can be laid before there's a generator.
  claim if first != second
      and [first, second].all(
        id => (old @equipment).has(id)
          and not old @is_generator(id)
          and old @wiring.cable_to(id) is none
      ) {
    succeeds
  }

  // No cable is lost or moved. Each is as it was, or runs the other way on its route, at its size.
  claim every to: Id {
    if old @wiring.cable_to(to) is some(cable) {
      @wiring.cable_to(to) == cable or @wiring.cable_to(cable.from) == cable.turned(to)
    }
  }

  // It makes only the one cable, and turns only those that led to what it feeds.
  claim every to: Id {
    if succeeds and to != result and @wiring.cable_to(to) != old @wiring.cable_to(to) {
      old @wiring.leads(to, result)
        and @wiring.feeder_of(to) is some(from)
        and old @wiring.feeder_of(from) == to
    }
  }

  // Whatever had power keeps its cable and its generator.
  claim every id: Id {
    if old @source_of(id) is some(generator) {
      @source_of(id) == generator and @wiring.cable_to(id) == old @wiring.cable_to(id)
    }
  }

  // With no power at either end, it neither turns another cable nor takes its place.
  claim if succeeds and old @source_of(first) is none and old @source_of(second) is none {
    old @wiring.cable_to(result) is none and @differs_only_in_cable(old self, result)
  }

  if not @equipment.has(first) or not @equipment.has(second) { fail Refusal.missing }
  if @wiring.head_of(first) == @wiring.head_of(second) { fail Refusal.would_loop }
  if @source_of(first) is some(one) and @source_of(second) is some(other) {
    fail Refusal.would_join(one, other)
  }

  (to, cable) = directed(first, second, bends, is_backward: @flows_backward(first, second))
  if @source_of(cable.from) is none and @wiring.cable_to(to) is not none {
    fail Refusal.already_fed(to)
  }

  @wiring.make_head(to)
  prove every _, feed in @wiring.feeds { @equipment.has(feed.cable.from) }
  @wiring.connect(to, cable)
  to
}

// Power runs away from a generator. Where there's none yet, it runs from a board to an appliance.
fn Network.flows_backward(self, first: Id, second: Id) -> Bool {
  if @source_of(first) is not none { return false }
  @source_of(second) is not none
    or (@equipment[first].is_appliance() and @equipment[second].kind is :board)
}

// What a cable that was drawn from `first` to `second` feeds, and the cable itself.
fn directed(first: Id, second: Id, bends: [Point], is_backward: Bool) -> (Id, Cable) {
  if is_backward {
    (first, Cable { from: second, bends: bends.reversed() })
  } else {
    (second, Cable { from: first, bends })
  }
}

// A cable that `lay` refused, as it could run in place of the feed that's in its way. It's none if
// neither end can feed the other, or if that would be the same feed again.
pub fn Network.replacement(
  self,
  refusal: Refusal,
  first: Id,
  second: Id,
  bends: [Point],
) -> (Id, Cable)? {
  claim if result is some((to, cable)) {
    @can_feed(cable.from, to) and @wiring.feeder_of(to) != cable.from
  }

  is_backward = match refusal {
    // `lay` has chosen the end to feed.
    :already_fed(to) => to == first
    // It runs as it was drawn, unless that would feed a generator or something upstream.
    :would_join(_, _) | :would_loop | :missing => not @can_feed(first, second)
  }

  (to, cable) = directed(first, second, bends, is_backward: is_backward)
  if @can_feed(cable.from, to) and @wiring.feeder_of(to) != cable.from { (to, cable) } else { none }
}

pub fn Network.can_feed(self, from: Id, to: Id) -> Bool {
  claim result
    == (@equipment.has(from)
      and @equipment.get(to)?.kind is some(:board | :appliance(_))
      and not @wiring.leads(to, from))

  @equipment.has(from)
    and @equipment.has(to)
    and not @is_generator(to)
    and not @wiring.supplies(to, from)
}

// Gives something a new cable in place of any that it has. Does nothing unless `can_feed`.
pub fn Network.refeed(edit self, to: Id, cable: Cable) {
  claim if old @can_feed(cable.from, to) {
    @wiring.cable_to(to) == cable
  } else {
    identical(self, old self)
  }

  claim @differs_only_in_cable(old self, to)

  if not @can_feed(cable.from, to) { return }
  @wiring.disconnect(to)
  @wiring.connect(to, cable)
}

// Gives each copy a straight cable like the one that feeds its original. `copies` goes from each
// original to its copy, which has no cables yet.
pub fn Network.copy_cables(edit self, copies: Map<Id, Id>) {
  proved require every original, to in copies {
    @equipment.get(to) is some(it)
      and @equipment.get(original)?.kind == it.kind
      and not copies.has(to)
      and @wiring.cable_to(to) is none
      and every _, feed in @wiring.feeds { feed.cable.from != to }
      and every other, its_copy in copies { other == original or its_copy != to }
  }

  claim identical(@equipment, old @equipment)
  claim every original, to in copies {
    @wiring.cable_to(to) == (old @wiring.cable_to(original)).map(it => it.copied(copies))
  }

  claim every id: Id {
    copies.values().has(id) or @wiring.cable_to(id) == old @wiring.cable_to(id)
  }

  spec before = @wiring
  prove every _, to in copies {
    every id: Id { id == to or @wiring.head_of(id) != to }
  } by {
    wiring.heads_nothing(@wiring, to, id)
  }

  for original, to in copies {
    invariant every id: Id {
      copies.values().has(id) or @wiring.cable_to(id) == before.cable_to(id)
    }

    invariant every one, its_copy in copies {
      @wiring.cable_to(its_copy)
        == if _rest.has(one) { none } else { before.cable_to(one).map(it => it.copied(copies)) }
    }

    // No cable closes a loop, since a copy only heads the copies of what was no higher than it.
    invariant every _, head in copies {
      every _, feed in before.feeds { @wiring.head_of(feed.cable.from) != head }
    }

    invariant every upper, head in copies {
      every lower, its_copy in copies {
        @wiring.head_of(its_copy) != head
          or before.upstream_of(upper).size <= before.upstream_of(lower).size
      }
    }

    Cable { from, gauge, .. } = @wiring.cable_to(original) else continue
    feeder = copies.get(from) else from
    spec earlier = @wiring
    prove before.upstream_of(from).size < before.upstream_of(original).size
    prove every upper, head in copies {
      earlier.head_of(feeder) != head
        or before.upstream_of(upper).size < before.upstream_of(original).size
    }

    prove @can_feed(feeder, to)
    @refeed(to, Cable { from: feeder, gauge })
    prove every id: Id {
      @wiring.head_of(id)
        == if earlier.head_of(id) == to { earlier.head_of(feeder) } else { earlier.head_of(id) }
    }
  }
}

// What the originals feed that has no copy. Those cables can't be copied, since each would be a
// second feed, which would join two generators or close a loop.
pub fn Network.fed_beyond(self, copies: Map<Id, Id>) -> List<Id> {
  claim every to: Id {
    result.has(to)
      == (@wiring.feeder_of(to) is some(from) and copies.has(from) and not copies.has(to))
  }

  @wiring.feeds.keys().filter(to => copies.has(@wiring.feeds[to].cable.from) and not copies.has(to))
}

pub fn Network.unplug(edit self, to: Id) {
  claim @wiring.cable_to(to) is none and @differs_only_in_cable(old self, to)

  @wiring.disconnect(to)
}

pub fn Network.bend(edit self, to: Id, bends: [Point]) {
  claim @differs_only_in_cable(old self, to)
  claim @wiring.cable_to(to) == (old @wiring.cable_to(to)).map(it => Cable { ..it, bends })

  @wiring.set_bends_and_gauge(to, bends, @wiring.cable_to(to)?.gauge)
}

pub fn Network.set_gauge(edit self, to: Id, gauge: Gauge?) {
  claim @differs_only_in_cable(old self, to)
  claim @wiring.cable_to(to) == (old @wiring.cable_to(to)).map(it => Cable { ..it, gauge })

  cable = @wiring.cable_to(to) else return
  @wiring.set_bends_and_gauge(to, cable.bends, gauge)
}

// The line that the cable to `to` follows on the ground, from its supply end.
pub fn Network.line_to(self, to: Id) -> List<Point> {
  claim if @wiring.cable_to(to) is some(cable) {
    result.first() == @equipment.get(cable.from)?.at
      and result.last() == @equipment.get(to)?.at
      and result.size >= 2
      and result[1..result.size - 1] == cable.bends
  }

  cable = @wiring.cable_to(to) else return []
  [@equipment[cable.from].at] + cable.bends + [@equipment[to].at]
}
