// The screen where the ground is planned.
import ../state/editor
import ./field { Field }
import ./inspector { Inspector }
import ./map_key { MapKey }
import ./meters { Meters }
import ./overview { Overview }
import ./toolbox { Hint, Toolbox }
import ./trade { ZoneKey }

pub view Workspace() {
  <div class="workspace">
    <div class="readings"><Meters/></div>
    <div class="tools"><Toolbox/></div>
    <div class="advice"><Hint/></div>
    <div class="map"><Field/></div>
    <div class="key"><MapKey><ZoneKey/></MapKey></div>
    <aside id="panel" class="panel" tabindex="-1" aria-label="Checks and settings">
      if editor.selected is some(part) { <Inspector key={part} part={part}/> } else { <Overview/> }
    </aside>
  </div>
}
