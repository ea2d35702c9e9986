// The side panel while nothing is selected: what needs attention, and what feeds what.
import icons { Icon }
import extra/tree_view
import extra/viewers/trees
import ../rules/findings { Finding, Subject }
import ../rules/remedies { Remedy }
import ../rules/survey { Station }
import ../rules/units
import ../state/commands
import ../state/editor
import ../state/tools
import ./symbols

const unpowered_id = "unpowered"

pub view Overview() {
  if editor.is_unreadable {
    <p class="alert warning" role="alert">
      "The plan in this browser couldn't be read, so this is an older one or the example."
    </p>
  }
  <section>
    <h2>"Checks"</h2>
    if editor.findings.is_empty() {
      <p class="all-clear">
        if editor.survey.supplies.is_empty() {
          "Nothing to check yet."
        } else {
          "All clear. Let the music play."
        }
      </p>
    }
    <FindingList found={editor.findings}/>
  </section>
  <section>
    <h2>"What feeds what"</h2>
    if editor.survey.stations.is_empty() {
      <p class="muted">"There's no equipment on the field."</p>
    } else {
      <Circuits/>
    }
  </section>
}

table remedy_label(remedy: Remedy) -> Str {
  :thicken(_, _)       => "Use thicker cable"
  :resize_cable(_)     => "Resize the cable"
  :resize_generator(_) => "Resize the generator"
}

fn go_to(subject: Subject) {
  match subject {
    :equipment(id) => tools.show(:equipment(id))
    :cable(to) => tools.show(:cable(to))
    :quote => commands.open_quote()
  }
}

fn is_selected(subject: Subject) -> Bool {
  match subject {
    :equipment(id) => editor.selected == :equipment(id)
    :cable(to) => editor.selected == :cable(to)
    :quote => false
  }
}

pub view FindingList(found: [Finding]) {
  if found.is_empty() { return }
  <ul class="findings" tabindex="-1">
    for i, finding in found key i {
      <li data-grade={finding.grade.name}>
        <Icon
          name={if finding.grade == :bad { icons.octagon_alert } else { icons.triangle_alert }}
        />
        if is_selected(finding.subject) {
          <span class="finding">{finding.text}</span>
        } else {
          <button class="plain finding" on.click={go_to(finding.subject)}>{finding.text}</button>
        }
        if finding.remedy is some(remedy) {
          <button class="small remedy" on.click={editor.change(it => remedy.apply(edit it))}>
            {remedy_label(remedy)}
          </button>
        }
      </li>
    }
  </ul>
}

// Whatever heads a circuit, and isn't a generator, goes under "Unpowered".
fn parent_of(station: Station) -> Text? {
  if editor.current.network.wiring.feeder_of(station.id) is some(feeder) { return "{feeder}" }
  if station.source is none { unpowered_id } else { none }
}

fn circuit_rows() -> List<(trees.Item, Text?)> {
  var rows = editor.survey.stations.map(it => {
    (trees.Item { id: "{it.id}", label: it.equipment.label(), starts_open: true }, parent_of(it))
  })

  if editor.survey.stations.any(it => it.source is none) {
    rows.push((trees.Item { id: unpowered_id, label: "Unpowered", starts_open: true }, none))
  }

  rows
}

view Circuits() {
  live rows = circuit_rows()
  live outline = trees.from_records(@rows, row => row.0, row => row.1)
  live tree = tree_view.tree(
    @outline,
    selects_branches: true,
    on.select: if value.to_int() is some(id) { tools.show(:equipment(id)) },
  )

  <tree_view.Rows tree={@tree} label="Circuits" class="circuits">
    view row(it) {
      <tree_view.TreeRow tree={@tree} row={it}>
        if it.id.to_int() is some(id) and editor.survey.station(id) is some(station) {
          <StationRow station={station}/>
        } else {
          <strong class="danger">{it.label}</strong>
        }
      </tree_view.TreeRow>
    }
  </tree_view.Rows>
}

view StationRow(station: Station) {
  <span
    class="station circuit-{symbols.circuit(editor.survey, station.source)}"
    data-grade={station.grade().name}
  >
    <Icon name={symbols.kind_icon(station.equipment.kind)}/>
    <span class="name">{station.equipment.label()}</span>
    if editor.survey.supply(station.id) is some(supply) {
      <b>{supply.sizing.frame.label}</b>
    } else if station.millivolts is some(millivolts) {
      <span class="volts">{units.volts(millivolts)}</span>
    }
  </span>
}
