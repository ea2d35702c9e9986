// Duplicating a canopy, with all that's under it. Ground finds the room for it, and Network copies
// the cables.
import unicode
import ./equipment { Equipment, Id }
import ./geometry { Point }
import ./ground { Canopy, Ground }
import ./plan { Plan }

// Adds a copy of a canopy as the last one, with copies of the equipment under it and their cables.
// Returns the id of each one's copy, or none if there's no room.
pub fn duplicate_canopy(edit plan: Plan, index: Size) -> Map<Id, Id>? {
  spec before = old plan.network
  spec original = (old plan.ground).canopies[index]

  claim if (old plan.ground).room_beside(original) is some(at) {
    result is not none
      and plan.ground.canopies.last() is some(last)
      and last == Canopy { ..original, name: last.name, at }
      and identical(plan.ground, Ground {
        ..old plan.ground,
        canopies: old plan.ground.canopies + [last],
      })
  } else {
    result is none and identical(plan, old plan)
  }

  claim identical(plan.quote, old plan.quote)

  // All that's under it has a new copy of its own, in the same place under the new canopy.
  claim if result is some(copies) and plan.ground.canopies.last() is some(last) {
    every id, it in before.equipment {
      copies.has(id) == original.covers(it.at)
        and if copies.get(id) is some(to) {
          not before.equipment.has(to)
            and plan.network.equipment.get(to) is some(made)
            and made.kind == it.kind
            and made.at.x - last.at.x == it.at.x - original.at.x
            and made.at.y - last.at.y == it.at.y - original.at.y
            and plan.network.wiring.cable_to(to)
              == before.wiring.cable_to(id).map(cable => cable.copied(copies))
        }
    }
  }

  claim if result is some(copies) {
    plan.network.equipment.size == before.equipment.size + copies.size and every id, to in copies {
      before.equipment.has(id) and every other, its_copy in copies { other == id or its_copy != to }
    }
  }

  // Nothing that was there is changed, loses its cable, or is fed from anywhere else.
  claim every id, it in before.equipment {
    plan.network.equipment.get(id) == it
      and plan.network.wiring.cable_to(id) == before.wiring.cable_to(id)
  }

  canopy = plan.ground.canopies[index]
  middle = try plan.ground.room_beside(canopy)
  plan.ground.canopies.push(Canopy {
    ..canopy,
    name: plan.numbered_name(stem_of(canopy.name)),
    at: middle,
  })

  copies = copy_equipment(edit plan, canopy, middle)
  plan.network.copy_cables(copies)
  copies
}

// Copies what's under a canopy to where it would be if the canopy's middle were at `middle`.
fn copy_equipment(edit plan: Plan, canopy: Canopy, middle: Point) -> Map<Id, Id> {
  claim has_copied(plan, old plan, result, canopy, middle)
  claim every id, it in old plan.network.equipment { result.has(id) == canopy.covers(it.at) }

  originals = copy plan.network.equipment
  var copies = Map<Id, Id>()
  for id, it in originals {
    invariant has_copied(plan, old plan, copies, canopy, middle)
    invariant every other, thing in old plan.network.equipment {
      copies.has(other) == (not _rest.has(other) and canopy.covers(thing.at))
    }

    if not canopy.covers(it.at) { continue }
    at = Point { x: it.at.x - canopy.at.x + middle.x, y: it.at.y - canopy.at.y + middle.y }
    copies[id] =
      plan.network.add(Equipment { ..it, name: plan.numbered_name(stem_of(it.name)), at })
  }

  copies
}

// The only change is that each of these originals has a new copy of its own.
spec fn has_copied(
  plan: Plan,
  before: Plan,
  copies: Map<Id, Id>,
  canopy: Canopy,
  middle: Point,
) -> Bool {
  identical(plan, Plan { ..before, network: plan.network })
    and identical(plan.network.wiring, before.network.wiring)
    and plan.network.equipment.size == before.network.equipment.size + copies.size
    and every id, it in before.network.equipment { plan.network.equipment.get(id) == it }
    and every id, to in copies {
      before.network.equipment.get(id) is some(it)
        and not before.network.equipment.has(to)
        and plan.network.equipment.get(to) is some(made)
        and made.kind == it.kind
        and made.at.x - middle.x == it.at.x - canopy.at.x
        and made.at.y - middle.y == it.at.y - canopy.at.y
        and every other, its_copy in copies { other == id or its_copy != to }
    }
}

// A name, less any final space and number.
fn stem_of(name: Str) -> Str {
  (stem, some(last)) = name.cut_last(' ') else return name
  if not last.is_empty() and last.chars.all(unicode.is_digit) { stem } else { name }
}
