// What can be rented or plugged in. These are typical planning figures, and not any maker's.
import json { Json }

pub type Watts = Int where 1 <= it <= 20_000, "Give from 1 to 20,000 watts."

// Whose appliances these are. The page reports the lowest voltage that reaches each crew.
pub table Crew | label: Str {
  band         | "Band"
  fans         | "Fans"
  caterers     | "Caterers"
  extras       | "Lights and extras"
}

// `power_factor` is a percentage. `start_factor` is how many times its running current an
// appliance draws as it starts, which is 1 unless it has a motor.
pub table Model  | label: Str            | crew: Crew | watts: Watts | power_factor: Int | start_factor: Int {
  live_band      | "Live band"           | :band      | 4500         | 90                | 1
  dj             | "DJ and speakers"     | :band      | 1800         | 90                | 1
  stage_lights   | "Stage lights"        | :band      | 900          | 90                | 1
  mist_fan       | "Mist fan"            | :fans      | 280          | 80                | 3
  industrial_fan | "Industrial fan"      | :fans      | 200          | 80                | 3
  standing_ac    | "Standing AC"         | :fans      | 2400         | 80                | 4
  freezer        | "Chest freezer"       | :caterers  | 400          | 80                | 6
  cooling_van    | "Cooling van"         | :caterers  | 2400         | 80                | 5
  food_warmer    | "Food warmer"         | :caterers  | 1500         | 100               | 1
  canopy_lights  | "Canopy lights"       | :extras    | 180          | 90                | 1
  led_screen     | "LED screen"          | :extras    | 1800         | 90                | 1
  other_motor    | "Other motor or pump" | :extras    | 750          | 80                | 6
  other          | "Other appliance"     | :extras    | 450          | 90                | 1
}

// Single-phase generators, from the smallest up. `decibels` is for an open frame, at 7 metres.
pub table Frame | label: Str | va: Int | decibels: Int {
  kva_3         | "3 kVA"    | 3000    | 72
  kva_5         | "5 kVA"    | 5000    | 74
  kva_7_5       | "7.5 kVA"  | 7500    | 76
  kva_10        | "10 kVA"   | 10_000  | 78
  kva_15        | "15 kVA"   | 15_000  | 80
  kva_20        | "20 kVA"   | 20_000  | 81
  kva_25        | "25 kVA"   | 25_000  | 82
  kva_30        | "30 kVA"   | 30_000  | 83
}

pub table Housing | label: Str   | decibels_saved: Int {
  open            | "Open frame" | 0
  soundproof      | "Soundproof" | 10
}

// Three-core flexible copper cable, from the thinnest up. `amps` is kept low for a day in the sun.
// `microhms` is the resistance of a metre of it, out and back, when it's warm.
pub table Gauge | label: Str | amps: Int | microhms: Size {
  mm_1_5        | "1.5 mm²"  | 13        | 32_000
  mm_2_5        | "2.5 mm²"  | 20        | 19_000
  mm_4          | "4 mm²"    | 25        | 12_000
  mm_6          | "6 mm²"    | 32        | 7800
  mm_10         | "10 mm²"   | 50        | 4600
  mm_16         | "16 mm²"   | 63        | 2900
  mm_25         | "25 mm²"   | 100       | 1850
  mm_35         | "35 mm²"   | 125       | 1300
}

pub Model is Json
pub Frame is Json
pub Housing is Json
pub Gauge is Json

// What a generator is called on the quote and on the rental list.
pub fn generator_label(frame: Frame, housing: Housing) -> Text {
  "{frame.label} generator, {housing.label.lower_ascii()}"
}

pub fn Gauge.thicker(self) -> Gauge? { Gauge.all.get(Int(self) + 1) }
