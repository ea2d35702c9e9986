// The header's menu and its dialogs.
import icons { Icon }
import locale
import unicode
import uploads
import widgets/dialog { Dialog }
import widgets/menus { Menu, MenuItem }
import widgets/shortcuts
import ../rules/entries { Limits }
import ../rules/example
import ../rules/load
import ../rules/noise
import ../rules/plan { Plan }
import ../rules/units
import ../rules/voltage
import ../state/commands
import ../state/documents
import ../state/editor
import ../state/tools

type Popup = settings | files | earlier | help

pub view PlanMenu() {
  var popup: Popup? = none

  fn show(next: Popup) {
    tools.pick(:hand)
    @popup = next
  }

  <Menu class="ghost" aria-label="Plan">
    view label() {
      <span class="title">{editor.saved.title}</span><Icon name={icons.menu}/>
    }
    <MenuItem on.click={show(:settings)}>"Wedding name and field size"</MenuItem>
    <MenuItem on.click={show(:files)}>"Save or open a file"</MenuItem>
    <hr/>
    <MenuItem on.click={documents.replace_plan(Plan.empty(), "This is an empty field.")}>
      "Start with an empty field"
    </MenuItem>
    <MenuItem on.click={documents.replace_plan(example.wedding(), "This is the example.")}>
      "Load the example"
    </MenuItem>
    <MenuItem on.click={show(:earlier)}>"Earlier plans"</MenuItem>
    <hr/>
    <MenuItem on.click={show(:help)}>"How it works"</MenuItem>
  </Menu>
  match @popup {
    some(:settings) => <Settings on.close={@popup = none}/>
    some(:files) => <FileChoices on.close={@popup = none}/>
    some(:earlier) => <EarlierPlans on.close={@popup = none}/>
    some(:help) => <Help on.close={@popup = none}/>
    none => {}
  }
}

view Settings(on.close) {
  var opened = editor.saved
  var title = editor.saved.title
  var width = "{editor.saved.ground.width}"
  var depth = "{editor.saved.ground.depth}"
  var problem: Text? = none

  fn read_side(label: Str, typed: Str) -> Int? {
    side = Limits.field_side.read(typed)
    if side is none { @problem = Limits.field_side.refusal(label) }
    side
  }

  // Only what was changed here is saved, since another tab may have changed the rest.
  fn save() {
    new_width = read_side("Field width in m", copy @width) else return
    new_depth = read_side("Field depth in m", copy @depth) else return
    var next = copy editor.saved
    across = if new_width == @opened.ground.width { next.ground.width } else { new_width }
    down = if new_depth == @opened.ground.depth { next.ground.depth } else { new_depth }
    next.resize(across, down)
    if (next.ground.width, next.ground.depth) != (across, down) {
      @problem = "That would leave things outside the fence. Move them in first, or use {next.ground.width} × {next.ground.depth} m."
      return
    }

    name = unicode.trim(@title)
    if not name.is_empty() and name != @opened.title { next.title = name }
    editor.commit(next)
    on.close()
  }

  <Dialog aria-label="The wedding and its field" on.close={on.close()}>
    <form on.submit={save()}>
      <h2>"The wedding and its field"</h2>
      <label>"Wedding name" <input required maxlength="60" value={edit @title}/></label>
      <div class="pair">
        <label>"Field width in m" <input inputmode="numeric" value={edit @width}/></label>
        <label>"Field depth in m" <input inputmode="numeric" value={edit @depth}/></label>
      </div>
      if @problem is some(text) { <p class="alert danger" role="alert">{text}</p> }
      <footer>
        <button type="button" on.click={on.close()}>"Cancel"</button>
        <button class="primary">"Save"</button>
      </footer>
    </form>
  </Dialog>
}

view FileChoices(on.close) {
  fn open(files: [File]) {
    documents.open_file(files.first() else return)
    on.close()
  }

  <Dialog aria-label="Save or open a file" on.close={on.close()}>
    <div class="stack">
      <h2>"Save or open a file"</h2>
      <p>"Your plan is kept in this browser. To share it with the committee, send them a file."</p>
      <div class="row">
        <button
          class="primary"
          on.click={
            documents.download()
            on.close()
          }
        >
          "Save a file"
        </button>
        <uploads.FileButton accept=".json" multiple={false} on.files={open(value)}>
          "Open a file"
        </uploads.FileButton>
        <button class="ghost end" on.click={on.close()}>"Close"</button>
      </div>
    </div>
  </Dialog>
}

view EarlierPlans(on.close) {
  fn bring_back(plan: Plan) {
    documents.replace_plan(plan, "Brought back “{plan.title}”.")
    on.close()
  }

  <Dialog aria-label="Earlier plans" on.close={on.close()}>
    <div class="stack">
      <h2>"Earlier plans"</h2>
      <p>"When you start over or open a file, the plan that you had is kept here."</p>
      if documents.earlier_plans.is_empty() { <p class="muted">"There are none yet."</p> }
      <ul class="list">
        for i, it in documents.earlier_plans key i {
          <li>
            <div>
              <strong>{it.plan.title}</strong>
              <small>"Put aside {locale.date_time(it.replaced_at)}"</small>
            </div>
            <button class="small" on.click={bring_back(it.plan)}>"Bring back"</button>
          </li>
        }
      </ul>
      <button on.click={on.close()}>"Close"</button>
    </div>
  </Dialog>
}

view Help(on.close) {
  running = units.volts(voltage.good_millivolts)
  starting = units.volts(voltage.least_starting_millivolts)
  percent_lost = 100 - voltage.good_millivolts * 100 / voltage.supply_millivolts

  <Dialog aria-label="How it works" on.close={on.close()}>
    <div class="stack">
      <h2 tabindex="-1" autofocus>"How it works"</h2>
      <p>
        "Twice as far away, a generator is 6 dB quieter. But every metre of cable loses voltage. Aim for at most {noise.quiet_decibels} dB at the couple's table, and at least {running} everywhere, which is {percent_lost}% under {load.supply_volts} V. A motor also needs {starting} as it starts."
      </p>
      <p>
        "Select a generator to see, hatched in green, where it manages both. The arrow keys move whatever you last clicked on the map, and Enter goes to its settings."
      </p>
      <shortcuts.Sheet commands={commands.all}/>
      <p class="muted">
        "These are estimates from typical figures. An electrician must check them."
      </p>
      <button on.click={on.close()}>"Close"</button>
    </div>
  </Dialog>
}
