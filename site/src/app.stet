// A planner for the generators at an outdoor wedding.
import icons { Icon }
import widgets/shortcuts
import widgets/toasts
import ./state/commands
import ./state/editor
import ./views/field { Field }
import ./views/inspector { Inspector }
import ./views/map_key { MapKey }
import ./views/meters { Meters }
import ./views/overview { Overview }
import ./views/toolbox { Hint, Toolbox }
import ./views/trade { ZoneKey }

view Page() {
  var listener = shortcuts.Listener()

  <div
    class="app"
    on.keydown={if @listener.press(event, commands.all) is some(order) { commands.run(order) }}
  >
    <header>
      <h1><Icon name={icons.zap}/>"Owambe Power"</h1>
      <div class="actions">
        <button
          class="ghost icon"
          aria-label="Undo"
          disabled={not editor.can_undo}
          on.click={commands.run(:undo)}
        >
          <Icon name={icons.undo_2}/>
        </button>
        <button
          class="ghost icon"
          aria-label="Redo"
          disabled={not editor.can_redo}
          on.click={commands.run(:redo)}
        >
          <Icon name={icons.redo_2}/>
        </button>
      </div>
    </header>
    <main class="workspace">
      <div class="readings"><Meters/></div>
      <div class="tools"><Toolbox/></div>
      <div class="advice"><Hint/></div>
      <div class="map"><Field/></div>
      <div class="key"><MapKey><ZoneKey/></MapKey></div>
      <aside class="panel">
        if editor.selected is some(part) {
          <Inspector key={part} part={part}/>
        } else {
          <Overview/>
        }
      </aside>
    </main>
    <toasts.ToastList/>
  </div>
}
