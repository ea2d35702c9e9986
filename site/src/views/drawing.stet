// Draws a plan. Nothing here can be pressed, so the editor and the printed sheet both use it.
import icons { Icon }
import ../rules/close_ups { CloseUp }
import ../rules/equipment { Id, Kind }
import ../rules/geometry { Rectangle, Spot, length_of }
import ../rules/marks { Shape }
import ../rules/plan { Plan }
import ../rules/survey { Run, Station, Survey }
import ../rules/units
import ./noise_map { NoiseMap }
import ./scenery { Couple, Grass, Paths, ScaleBar, Tent, points }
import ./symbols

// The whole map. Any children lie on the grass, under everything else. `scale` enlarges the marks
// and captions.
pub view Drawing(plan: Plan, survey: Survey, scale: F64, children: view()) {
  <Layers
    plan={plan}
    survey={survey}
    shown={plan.ground.bounds()}
    scale={scale}
    noise={survey.decibels.map(units.decibels) else ""}
    runs={survey.runs}
    tags={Map.of(survey.runs, it => (it.to, marks.tag_spot(it)))}
    stations={survey.stations}
  >
    view on_the_grass() {
      <NoiseMap engines={survey.engines} bounds={plan.ground.bounds()}/>
      children()
    }
    view on_top() { <ScaleBar ground={plan.ground} scale={scale}/> }
  </Layers>
}

// An enlarged part of the map. It leaves out the noise, which the whole map has.
pub view Detail(plan: Plan, survey: Survey, close_up: CloseUp) {
  <Layers
    plan={plan}
    survey={survey}
    shown={close_up.shown}
    scale={close_ups.scale}
    noise=""
    runs={survey.runs.filter(it => close_up.is_near(it))}
    tags={close_up.tags(plan, survey)}
    stations={survey.stations.filter(it => close_up.shown.contains(it.equipment.at.spot()))}
  />
}

// What any map has, from the ground up. `tags` goes by what each cable feeds.
view Layers(
  plan: Plan,
  survey: Survey,
  shown: Rectangle,
  scale: F64,
  noise: Str,
  runs: [Run],
  tags: Map<Id, Spot>,
  stations: [Station],
  on_the_grass: view(),
  on_top: view(),
) {
  <g class="drawing" style.--scale={scale} aria-hidden="true">
    <Grass ground={plan.ground}/>
    on_the_grass()
    <Paths paths={plan.ground.paths}/>
    for i, canopy in plan.ground.canopies key i { <Tent canopy={canopy} scale={scale}/> }
    <Couple at={plan.ground.canopies[0].at} label={noise} scale={scale}/>
    for run in runs {
      <Wire run={run} circuit={symbols.circuit(survey, run.source)}/>
    }
    for run in runs {
      <WireMarks run={run} tag_at={tags.get(run.to)} scale={scale}/>
    }
    for station in stations {
      <Marker station={station} survey={survey} shown={shown} scale={scale}/>
    }
    on_top()
  </g>
}

// A thicker cable is drawn thicker, and a ramp goes under it wherever it's on a guest path.
view Wire(run: Run, circuit: Int) {
  <g class="wire circuit-{circuit}" class.overloaded={run.check.is_overloaded} data-tag={run.tag}>
    for i, crossing in run.crossings key i {
      dashes = "0 {crossing.from} {crossing.to - crossing.from} {length_of(run.line)}"
      <polyline class="ramp-edge" points={points(run.line)} stroke-dasharray={dashes}/>
      <polyline class="ramp" points={points(run.line)} stroke-dasharray={dashes}/>
    }
    <polyline class="core" points={points(run.line)} style.--gauge={Int(run.check.gauge)}/>
  </g>
}

view WireMarks(run: Run, tag_at: Spot?, scale: F64) {
  sign = marks.ramp_sign

  if tag_at is some(middle) {
    <g
      class="tag"
      class.overloaded={run.check.is_overloaded}
      transform="translate({middle.x} {middle.y}) scale({scale})"
    >
      <Rounded shape={marks.tag} rx={marks.tag.height / 2.0}/>
      <text y="3">{run.tag}</text>
    </g>
  }
  for i, crossing in run.crossings key i {
    at = marks.ramp_sign_spot(run, crossing)
    <g class="crossing" transform="translate({at.x.round()} {at.y.round()}) scale({scale})">
      <path d="M0 {sign.top()}L{-sign.left()} {sign.height / 2.0 - 2.0}H{sign.left()}z"/>
      <text y="5">"!"</text>
    </g>
  }
}

view Marker(station: Station, survey: Survey, shown: Rectangle, scale: F64) {
  it = station.equipment
  figure = match it.kind {
    :generator(_) => "{survey.supply(station.id)?.sizing.frame.label else ""}"
    :board => ""
    :appliance(_) => station.millivolts.map(units.volts) else "Unpowered"
  }

  <g
    class="marker circuit-{symbols.circuit(survey, station.source)}"
    data-grade={station.grade().name}
    transform="translate({it.at.x} {it.at.y}) scale({scale})"
  >
    <g class="boosted">
      <Symbol kind={it.kind}/>
      (x, y) = marks.caption_offset(it, shown, scale)
      <text class="name" x={x} y={y}>{it.label()}</text>
      <text class="figure" x={x} y={y + marks.figure_drop}>{figure}</text>
    </g>
  </g>
}

view Symbol(kind: Kind) {
  match kind {
    :generator(_) => {
      <Rounded class="body solid" shape={marks.generator} rx="6"/>
      <path class="vents" d="M5 -6h9M5 0h9M5 6h9"/>
      <Icon name={icons.zap} class="on-solid" x="-16" y="-8" width="16" height="16"/>
    }
    :board => {
      <Rounded class="body solid" shape={marks.board} rx="4"/>
      <path class="sockets" d="M-3.5 -3.5h0M3.5 -3.5h0M-3.5 3.5h0M3.5 3.5h0"/>
    }
    :appliance(_) => {
      <circle class="body" r={marks.appliance.width / 2.0}/>
      <Icon name={symbols.kind_icon(kind)} x="-8" y="-8" width="16" height="16"/>
    }
  }
}

view Rounded(shape: Shape, ...rect) {
  <rect x={shape.left()} y={shape.top()} width={shape.width} height={shape.height} .../>
}
