// The things that cables run between.
import json { Json }
import ./catalog { Frame, Housing, Model, Watts }
import ./geometry { Point }

pub type Id = Int
pub type Count = Int where 1 <= it <= 50, "Give a number from 1 to 50."

// A generator with no `frame` is sized to suit whatever it feeds.
pub data Generator is Json { frame: Frame? = none, housing: Housing = :open }

// Several alike, such as a row of fans, can share one cable. `watts` is for each of them.
pub data Appliance is Json { model: Model, watts: Watts, count: Count = 1 }

pub type Kind = generator(Generator) | board | appliance(Appliance)
pub Kind is Json

pub data Equipment is Json { name: Text, at: Point, kind: Kind }

pub fn Appliance.of(model: Model) -> Appliance { Appliance { model, watts: model.watts } }

// The volt-amps that one of them draws while it runs, rounded up.
fn Appliance.each_va(self) -> Int {
  claim result * @model.power_factor >= @watts * 100 > (result - 1) * @model.power_factor

  (@watts * 100).ceil_div(@model.power_factor)
}

pub fn Equipment.is_generator(self) -> Bool { @kind is :generator(_) }

pub fn Equipment.is_appliance(self) -> Bool { @kind is :appliance(_) }

// Whether someone stands at it.
pub fn Equipment.is_attended(self) -> Bool {
  @kind is :appliance(it) and it.model is not :cooling_van | :other_motor
}

pub fn Equipment.running_va(self) -> Size {
  claim if @kind is :appliance(it) { result == it.each_va() * it.count }
  claim if @kind is :appliance(it) { result >= it.watts * it.count } else { result == 0 }

  :appliance(appliance) = @kind else return 0
  appliance.each_va() * appliance.count
}

// This goes by what the thing is, and not by the catalog's figures, so that it can check them.
pub spec fn has_motor(model: Model) -> Bool {
  match model {
    :mist_fan | :industrial_fan | :standing_ac | :freezer | :cooling_van | :other_motor => true
    :live_band | :dj | :stage_lights | :food_warmer | :canopy_lights | :led_screen | :other => false
  }
}

// The catalog can't list everything. So whatever is like one of its models can be entered as an
// "Other", which is taken to start at least as hard.
claim every listed: Model {
  any other: Model {
    other.label.starts_with("Other")
      and has_motor(other) == has_motor(listed)
      and other.start_factor >= listed.start_factor
  }
}

// What one motor draws as it starts, over and above its running load.
pub fn Equipment.surge_va(self) -> Size {
  claim if @kind is :appliance(it) { result == it.each_va() * (it.model.start_factor - 1) }

  // No motor is taken to start on less than three times its watts, and nothing else has a surge.
  claim if @kind is :appliance(it) and has_motor(it.model) {
    result >= 2 * it.watts
  } else {
    result == 0
  }

  :appliance(appliance) = @kind else return 0
  appliance.each_va() * (appliance.model.start_factor - 1)
}

// Its name, and how many there are if that's more than one.
pub fn Equipment.label(self) -> Text {
  if @kind is :appliance(it) and it.count > 1 { "{@name} ×{it.count}" } else { @name }
}
