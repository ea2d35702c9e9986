// A planner for the generators at an outdoor wedding.
import icons { Icon }
import widgets/toasts
import ./state/editor
import ./views/field { Field }
import ./views/meters { Meters }
import ./views/toolbox { Hint, Toolbox }

view Page() {
  <div class="app">
    <header>
      <h1><Icon name={icons.zap}/>"Owambe Power"</h1>
      <div class="actions">
        <button
          class="ghost icon"
          aria-label="Undo"
          disabled={not editor.can_undo}
          on.click={editor.step_back()}
        >
          <Icon name={icons.undo_2}/>
        </button>
        <button
          class="ghost icon"
          aria-label="Redo"
          disabled={not editor.can_redo}
          on.click={editor.step_forward()}
        >
          <Icon name={icons.redo_2}/>
        </button>
      </div>
    </header>
    <main class="workspace">
      <div class="readings"><Meters/></div>
      <div class="tools"><Toolbox/></div>
      <div class="advice"><Hint/></div>
      <div class="map"><Field/></div>
    </main>
    <toasts.ToastList/>
  </div>
}
