// The settings and the sums for a generator, an appliance and a cable.
import ../rules/catalog { Frame, Gauge, Housing }
import ../rules/equipment { Appliance, Generator, Id }
import ../rules/load { Sizing }
import ../rules/survey { Run, Station }
import ../rules/units
import ../rules/wiring { Cable }
import ../state/editor
import ./form_parts { Fact, NumberField }

pub view GeneratorForm(id: Id, generator: Generator) {
  fn save(changed: Generator) { editor.change(it => it.network.set_generator(id, changed)) }

  supply = editor.survey.supply(id) else return
  automatic = load.size_generator(editor.current.network, id, none).frame

  <div class="pair">
    <label>
      "Size"
      <select value={generator.frame} on.change={save(Generator { ..generator, frame: value })}>
        <option value="">"Auto: {automatic.label}"</option>
        for frame in Frame.all { <option value={frame.name}>{frame.label}</option> }
      </select>
    </label>
    <label>
      "Housing"
      <select value={generator.housing} on.change={save(Generator { ..generator, housing: value })}>
        for housing in Housing.all { <option value={housing.name}>{housing.label}</option> }
      </select>
    </label>
  </div>
  <SizingSum sizing={supply.sizing}/>
  <dl class="facts" id="fuel">
    <Fact
      label="Fuel for {units.hours(editor.current.quote.hours)}"
      figure={units.litres(supply.litres)}
    />
  </dl>
}

view SizingSum(sizing: Sizing) {
  whole = max(sizing.frame.va, sizing.needed_va())
  motor = sizing.surge.motor.map(id => "Starting surge: {editor.survey.name_of(id)}")

  <div>
    <div class="capacity" aria-hidden="true">
      <i class="running" style.width="{sizing.running_va * 100 / whole}%"></i>
      <i class="surge" style.width="{sizing.surge.va * 100 / whole}%"></i>
      <i class="reserve" style.width="{sizing.reserve_va * 100 / whole}%"></i>
      <b style.left="{sizing.frame.va * 100 / whole}%"></b>
    </div>
    <dl class="facts">
      <Fact class="keyed running" label="Everything running" figure={units.kva(sizing.running_va)}/>
      <Fact
        class="keyed surge"
        label={motor else "No motor to start"}
        figure={units.kva(sizing.surge.va)}
      />
      <Fact
        class="keyed reserve"
        label="Reserve of {load.reserve_percent}%"
        figure={units.kva(sizing.reserve_va)}
      />
      <Fact class="total" label="Needs" figure={units.kva(sizing.needed_va())}/>
    </dl>
  </div>
}

pub view ApplianceForm(station: Station, appliance: Appliance) {
  fn save(changed: Appliance) {
    editor.change(it => it.network.set_appliance(station.id, changed))
  }

  it = station.equipment

  <div class="pair">
    <NumberField
      label="Watts each"
      number={appliance.watts}
      limits={:watts}
      on.enter={save(Appliance { ..appliance, watts: value })}
    />
    <NumberField
      label="How many"
      number={appliance.count}
      limits={:count}
      on.enter={save(Appliance { ..appliance, count: value })}
    />
  </div>
  <dl class="facts">
    <Fact label="Draws" figure={units.kva(it.running_va())}/>
    <Fact
      label="Surge as one starts"
      figure={if it.surge_va() > 0 { units.kva(it.surge_va()) } else { "No motor" }}
    />
    <Fact
      class="total"
      data-grade={station.grade().name}
      label="Gets"
      figure={station.millivolts.map(units.volts) else "No power"}
    />
    if station.starting_millivolts is some(millivolts) {
      <Fact
        data-grade={if station.is_hard_to_start() { "bad" } else { "good" }}
        label="Starts on"
        figure={units.volts(millivolts)}
      />
    }
  </dl>
}

// Only what can safely feed this is offered, and choosing it replaces the cable that's there.
pub view FeedForm(to: Id, can_unplug: Bool = true) {
  // The arrow keys choose each feed that they pass, so going back to one brings back its cable.
  var replaced = Map<Id, Cable>()

  fn feed_from(choice: Str) {
    if editor.saved.network.wiring.cable_to(to) is some(cable) { @replaced[cable.from] = cable }
    editor.change(it => match choice.to_int() {
      some(from) => it.network.refeed(to, @replaced.get(from) else Cable { from })
      none => it.network.unplug(to)
    })
  }

  network = editor.current.network
  run = editor.survey.run_to(to)

  <div class="pair">
    <label>
      "Fed from"
      <select value={run.map(it => "{it.from}") else ""} on.change={feed_from(value)}>
        if can_unplug { <option value="">"Nothing"</option> }
        for station in editor.survey.stations.filter(it => network.can_feed(it.id, to)) {
          <option value="{station.id}">{station.equipment.name}</option>
        }
      </select>
    </label>
    if run is some(laid) {
      <label>
        "Cable size"
        <select
          value={network.wiring.cable_to(to)?.gauge}
          on.change={editor.change(it => it.network.set_gauge(to, value))}
        >
          <option value="">"Auto: {load.thinnest_for(laid.check.load_va).label}"</option>
          for gauge in Gauge.all {
            <option value={gauge.name}>"{gauge.label}, {gauge.amps} A"</option>
          }
        </select>
      </label>
    }
  </div>
  if run is some(laid) { <CableSum run={laid}/> }
}

// Lists all that's downstream, so that anyone can add up the cable's load for themselves.
view CableSum(run: Run) {
  wiring = editor.current.network.wiring
  below = editor.survey.stations.filter(
    it => it.equipment.is_appliance() and wiring.supplies(run.to, it.id)
  )

  <dl class="facts lengths">
    <Fact label="Needs, with slack" figure="{run.needed_metres} m"/>
    <Fact label="Rented" figure={run.length()}/>
  </dl>
  <div>
    <h3>"{run.tag} is {run.metres} m long, and carries"</h3>
    <dl class="facts carried">
      for station in below {
        <Fact
          label={station.equipment.label()}
          figure={units.amps(station.equipment.running_va())}
        />
      }
      <Fact
        class="total"
        data-grade={if run.check.is_overloaded { "bad" } else { "good" }}
        label="In all"
        figure="{units.amps(run.check.load_va)} of {run.check.gauge.amps} A"
      />
      if run.source is not none {
        <Fact label="Lost along it" figure={units.volts_lost(run.loss_millivolts)}/>
      }
    </dl>
  </div>
}
