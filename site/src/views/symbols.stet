// The icons and colors that stand for things, on the map and in the lists.
import icons { Drawing }
import ../rules/catalog { Crew, Model }
import ../rules/equipment { Id, Kind }
import ../rules/survey { Survey }

const circuit_colors = 5

pub table model_icon(model: Model) -> Drawing {
  :live_band                   => icons.drum
  :dj                          => icons.speaker
  :stage_lights                => icons.spotlight
  :mist_fan or :industrial_fan => icons.fan
  :standing_ac                 => icons.air_vent
  :freezer                     => icons.snowflake
  :cooling_van                 => icons.truck
  :food_warmer                 => icons.cooking_pot
  :canopy_lights               => icons.lightbulb
  :led_screen                  => icons.tv
  :other_motor                 => icons.cog
  :other                       => icons.plug
}

pub table crew_icon(crew: Crew) -> Drawing {
  :band     => icons.drum
  :fans     => icons.fan
  :caterers => icons.cooking_pot
  :extras   => icons.lightbulb
}

pub fn kind_icon(kind: Kind) -> Drawing {
  match kind {
    :generator(_) => icons.zap
    :board => icons.split
    :appliance(appliance) => model_icon(appliance.model)
  }
}

// Each generator has a color, which all that it feeds shares. 0 is for what's unpowered.
pub fn circuit(survey: Survey, source: Id?) -> Int {
  position = survey.supplies.find_where(it => it.id == source) else return 0
  position % circuit_colors + 1
}
