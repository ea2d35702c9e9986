// The trade for the selected generator: where it could stand, and what each metre gains and costs.
import icons { Icon }
import ../rules/contours
import ../rules/equipment { Equipment, Id }
import ../rules/geometry { Spot }
import ../rules/noise
import ../rules/siting { Outcome, Siting }
import ../rules/units
import ../rules/voltage
import ../state/editor

// A generator's own position isn't part of its siting, so these stay put while it's dragged.
live siting = if editor.selected is some(:equipment(id)) {
  Siting.of(editor.current, editor.survey, id)
} else {
  none
}

live best_spot = if @siting is some(it) { it.best_spot() } else { none }

live zone = if @siting is some(it) and @best_spot is not none {
  contours.outline(it.zone())
} else {
  ""
}

// Like the hatching, this leaves out a sliver that has no place where a generator can be put.
fn is_shaded(at: Spot) -> Bool {
  @best_spot is not none and @siting is some(it) and it.suits(at)
}

// Hatches the ground where the generator would be quiet enough, near enough and safe.
pub view Zone(scale: F64) {
  if @zone.is_empty() { return }
  <pattern
    id="hatch"
    width="8"
    height="8"
    patternUnits="userSpaceOnUse"
    patternTransform="rotate(45) scale({scale})"
  >
    <rect class="hatch-gap" width="8" height="8"/>
    <rect class="hatch" width="2.5" height="8"/>
  </pattern>
  <path id="zone" d={@zone} fill="url(#hatch)"/>
}

pub view ZoneKey() {
  if not @zone.is_empty() {
    <span class="zone-key"><i></i>"Good spots for this generator"</span>
  }
}

pub view Trade(id: Id) {
  forecast = @siting else return
  station = editor.survey.station(id) else return
  here = station.equipment.at

  <section class="trade">
    <Chart
      outcomes={forecast.outward(here.spot())}
      now={forecast.outcome(here.spot())}
      couple={editor.current.ground.couple()}
    />
    <p id="shading">
      <i></i>
      "Shaded where it would be quiet enough, all that it feeds would run and start well, and it would be clear of canopies, paths, people and other equipment."
    </p>
    if @best_spot is some(best) {
      <button disabled={best == here} on.click={editor.change(it => it.network.place(id, best))}>
        <Icon name={icons.sparkles}/>
        "Move it to a good spot"
      </button>
    } else {
      <p id="no-spot">{advice(forecast, station.equipment)}</p>
    }
  </section>
}

// What to try when no spot suits.
fn advice(forecast: Siting, generator: Equipment) -> Text {
  if forecast.are_others_too_loud() {
    return "Wherever this one goes, the rest are too loud. Move another generator first."
  }

  is_open = generator.kind is :generator(it) and it.housing == :open
  remedy = if is_open { "a soundproof housing" } else { "less load" }
  "No safe spot was found that's both quiet and near enough. Try {remedy}, or thicker cable."
}

const chart_width = 300.0
const plot_height = 64.0

view Chart(outcomes: [Outcome], now: Outcome, couple: Spot) {
  distance = now.at.distance_to(couple)
  reach = max(F64(outcomes.size + 1) * 10.0, distance)
  step = 10.0 / reach * chart_width
  x = distance / reach * chart_width

  <svg
    viewBox="0 0 {chart_width} 186"
    role="img"
    aria-label="Noise and voltage as the generator moves straight away from the couple"
  >
    for i, outcome in outcomes key i {
      if is_shaded(outcome.at) {
        <rect class="suits" x={(F64(i) + 0.5) * step} y="16" width={step} height="152"/>
      }
    }
    <line class="now" x1={x} x2={x} y1="16" y2="168"/>
    <Plot
      kind="noise"
      title="Noise at the couple's table"
      figure={units.decibels(now.decibels)}
      values={outcomes.map(it => it.decibels)}
      value={now.decibels}
      limit={noise.quiet_decibels}
      limit_label="{noise.quiet_decibels} dB at most"
      step={step}
      x={x}
    />
    <g transform="translate(0 88)">
      <Plot
        kind="volts"
        title="Its weakest appliance"
        figure={units.volts(now.millivolts)}
        values={outcomes.map(it => F64(it.millivolts) / 1000.0)}
        value={F64(now.millivolts) / 1000.0}
        limit={F64(voltage.good_millivolts) / 1000.0}
        limit_label="{units.volts(voltage.good_millivolts)} at least"
        step={step}
        x={x}
      />
    </g>
    <text class="axis" y="182">"Couple"</text>
    <text id="distance" class="axis middle" x={x.clamp(75.0, 230.0)} y="182">
      "{geometry.metres(distance).round()} m away"
    </text>
    <text class="axis end" x={chart_width} y="182">"Fence"</text>
  </svg>
}

// Draws `values`, which are `step` apart, with a dashed line at the limit and a dot at `x`.
view Plot(
  kind: Literal,
  title: Str,
  figure: Str,
  values: [F64],
  value: F64,
  limit: F64,
  limit_label: Str,
  step: F64,
  x: F64,
) {
  all = values + [value, limit]
  (low, high) = ((all.min() else limit) - 1.0, (all.max() else limit) + 1.0)
  line = List.filled_by(
    values.size,
    i => "{(F64(i + 1) * step).round_to(1)},{height_of(values[i], low, high)}",
  )
  limit_y = height_of(limit, low, high)

  <g class={kind}>
    <text class="title" y="10">{title}</text>
    <text class="title figure end" x={chart_width} y="10">{figure}</text>
    <line class="limit" x2={chart_width} y1={limit_y} y2={limit_y}/>
    <text class="axis" x="2" y={if limit_y > 68.0 { limit_y - 3.0 } else { limit_y + 10.0 }}>
      {limit_label}
    </text>
    <polyline points={line.join(" ")}/>
    <circle cx={x} cy={height_of(value, low, high)} r="4"/>
  </g>
}

fn height_of(value: F64, low: F64, high: F64) -> F64 {
  (16.0 + plot_height * (high - value) / (high - low)).round_to(1)
}
