// Short ways to set up equipment and plans for a test. Positions are in metres.
import ./catalog { Model }
import ./equipment { Appliance, Count, Equipment, Generator }
import ./findings { findings }
import ./geometry { Point }
import ./ground { Canopy }
import ./plan { Plan }
import ./survey { Survey }

pub fn at(x: Int, y: Int) -> Point { Point { x: x * 10, y: y * 10 } }

pub fn generator(x: Int = 0, y: Int = 0, settings: Generator = Generator {}) -> Equipment {
  Equipment { name: "Generator", at: at(x, y), kind: :generator(settings) }
}

// A soundproof generator, whose size is on Auto.
pub fn quiet_generator(x: Int, y: Int) -> Equipment {
  Equipment { ..generator(x, y, Generator { housing: :soundproof }), name: "Gen" }
}

pub fn board(x: Int = 0, y: Int = 0) -> Equipment {
  Equipment { name: "Board", at: at(x, y), kind: :board }
}

pub fn appliance(model: Model, x: Int = 0, y: Int = 0, count: Count = 1) -> Equipment {
  kind = Appliance { ..Appliance.of(model), count }
  Equipment { name: model.label, at: at(x, y), kind: :appliance(kind) }
}

// "Guests" is 16 m by 9 m.
pub fn guests(x: Int, y: Int) -> Canopy { Canopy.of(:guests, at(x, y)) }

// The empty field, with no cables. The things' ids count from 1, and the canopy's index is 1.
pub fn field_with(things: [Equipment], canopy: Canopy? = none) -> Plan {
  var plan = Plan.empty()
  if canopy is some(it) { plan.ground.canopies.push(it) }
  for it in things { plan.network.add(it) }
  plan
}

// A quiet generator (1) feeds a cooling van (2), which is 17 m from it.
pub fn sound_plan() -> Plan {
  var plan = Plan.empty()
  plan.add(:generator, at(5, 45))
  plan.add(:appliance(:cooling_van), at(22, 45))
  plan.network.set_generator(1, Generator { housing: :soundproof })
  plan.network.lay(1, 2, []) catch _ { panic("the van can be fed") }
  plan
}

// What the Checks say.
pub fn checks_of(plan: Plan) -> List<Text> { findings(plan, Survey.of(plan)).map(it => it.text) }
