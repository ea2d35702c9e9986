// A planner for the generators at an outdoor wedding.
import icons { Icon }
import widgets/shortcuts
import widgets/tabs
import widgets/toasts
import ./state/commands { Screen }
import ./views/plan_menu { PlanMenu }
import ./views/quote_form { QuoteForm }
import ./views/sheet { Sheet }
import ./views/workspace { Workspace }

view Page() {
  var listener = shortcuts.Listener()

  <div
    class="app"
    on.keydown={if @listener.press(event, commands.all) is some(order) { commands.run(order) }}
  >
    <header>
      <h1><Icon name={icons.zap}/>"Owambe Power"</h1>
      <tabs.Tabs
        id="screens"
        class="screens"
        aria-label="Screens"
        items={Screen.all}
        selected={commands.screen}
        on.select={commands.open(value)}
      >
        view label(screen) { {screen.label} }
      </tabs.Tabs>
      <div class="actions">
        <button
          class="ghost icon"
          aria-label="Undo"
          disabled={not commands.can_undo}
          on.click={commands.run(:undo)}
        >
          <Icon name={icons.undo_2}/>
        </button>
        <button
          class="ghost icon"
          aria-label="Redo"
          disabled={not commands.can_redo}
          on.click={commands.run(:redo)}
        >
          <Icon name={icons.redo_2}/>
        </button>
        <PlanMenu/>
      </div>
    </header>
    <main>
      <tabs.Panel id="screens" class="screen">
        match commands.screen {
          :ground => <Workspace/>
          :quote => <QuoteForm/>
          :rental => <Sheet/>
        }
      </tabs.Panel>
    </main>
    <toasts.ToastList/>
  </div>
}
