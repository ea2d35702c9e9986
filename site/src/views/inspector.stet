// The side panel for whatever is selected.
import icons { Icon }
import ../rules/findings { Subject }
import ../rules/ground { Canopy }
import ../rules/noise
import ../rules/plan { Part }
import ../rules/units
import ../state/commands
import ../state/duplicating
import ../state/editor
import ./equipment_forms { ApplianceForm, FeedForm, GeneratorForm }
import ./form_parts { Fact, NameField, NumberField }
import ./grips { ReshapeButton }
import ./overview { FindingList }
import ./trade { Trade }

pub view Inspector(part: Part) {
  <div class="bar">
    <button class="ghost small" on.click={editor.select(none)}>
      <Icon name={icons.arrow_left}/>"All checks"
    </button>
    if part is :canopy(index) and index > 0 { <DuplicateButton index={index}/> }
    if part.is_removable() {
      <button class="ghost small" on.click={commands.run(:remove)}>
        <Icon name={icons.trash_2}/>"Remove"
      </button>
    }
  </div>
  match part {
    :equipment(id) => if editor.survey.station(id) is some(station) {
      <NameField
        name={station.equipment.name}
        on.rename={editor.change(it => it.network.rename(id, value))}
      />
      match station.equipment.kind {
        :generator(generator) => {
          <GeneratorForm id={id} generator={generator}/>
          <Trade id={id}/>
        }
        :appliance(appliance) => {
          <ApplianceForm station={station} appliance={appliance}/>
          <FeedForm to={id}/>
        }
        :board => <FeedForm to={id}/>
      }
    }
    :cable(to) => {
      <h2>"Cable to {editor.survey.name_of(to)}"</h2>
      // This panel would go with its cable, so there'd be no stepping back from "Nothing".
      <FeedForm to={to} can_unplug={false}/>
      <p>"Drag a hollow grip to bend the cable. Double-click a bend to take it out."</p>
      <ReshapeButton/>
    }
    :canopy(index) => if editor.current.ground.canopies.get(index) is some(canopy) {
      <CanopyForm index={index} canopy={canopy}/>
    }
    :path(index) => {
      <h2>"Guest path {index + 1}"</h2>
      <p>"It's 3 m wide, and any cable that lies on it is marked for a ramp."</p>
      <p>"Drag a hollow grip to add a corner. Double-click a corner to take it out."</p>
      <ReshapeButton/>
    }
  }
  <FindingList found={editor.findings.filter(it => is_about(it.subject, part))}/>
}

// The copy gets a new panel. So that pressing again makes a row, its button is given the focus, and
// takes a press however soon that comes.
view DuplicateButton(index: Size) {
  <button
    id="duplicate"
    class="ghost small"
    data-allow-double-press=""
    on.click={
      duplicating.duplicate(index)
      Window.focus("duplicate")
    }
  >
    <Icon name={icons.copy_plus}/>"Duplicate"
  </button>
}

// The panel for a piece of equipment also has the findings about its cable, and all that it feeds.
fn is_about(subject: Subject, shown: Part) -> Bool {
  match (shown, subject) {
    (:equipment(upper), :equipment(lower) | :cable(lower)) =>
      editor.current.network.wiring.supplies(upper, lower)
    (:cable(to), _) => subject == :cable(to)
    else => false
  }
}

view CanopyForm(index: Size, canopy: Canopy) {
  fn save(changed: Canopy) { editor.change(it => it.ground.canopies[index] = changed) }

  engines = editor.survey.engines

  <NameField name={canopy.name} on.rename={save(Canopy { ..canopy, name: value })}/>
  <div class="pair">
    <NumberField
      label="Width in m"
      number={canopy.width}
      limits={:canopy_side}
      on.enter={save(Canopy { ..canopy, width: value })}
    />
    <NumberField
      label="Depth in m"
      number={canopy.depth}
      limits={:canopy_side}
      on.enter={save(Canopy { ..canopy, depth: value })}
    />
  </div>
  if not engines.is_empty() {
    level = noise.decibels_at(engines, canopy.at.spot())
    <dl class="facts">
      <Fact label="Generator noise in the middle" figure={units.decibels(level)}/>
    </dl>
  }
  <p>"The appliances and boards under a canopy move with it."</p>
}
