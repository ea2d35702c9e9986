// Starting over, and keeping a plan in a file. A plan that's replaced is put aside.
import browser
import json { Json }
import page
import storage
import widgets/toasts
import ../rules/example
import ../rules/plan { Plan }
import ./editor
import ./tools

pub data Shelved is Json { plan: Plan, replaced_at: Moment }

// Undo lasts only until a reload, or a change in another tab, so these are saved.
live shelf = storage.records<Shelved>("earlier")

// The latest comes first.
pub live earlier_plans = @shelf.all.values().sorted_by(it => -it.replaced_at.ms())

// The example and the empty field are always in the menu.
fn put_aside(plan: Plan) {
  if plan == example.wedding() or plan == Plan.empty() { return }
  if @shelf.all.any((_, it) => it.plan == plan) { return }
  @shelf.set(page.uuid(), Shelved { plan, replaced_at: Clock.now() })
}

pub fn replace_plan(next: Plan, notice: Str) {
  tools.pick(:hand)
  editor.select(none)
  if next == editor.saved { return toasts.show(notice) }
  put_aside(editor.saved)
  editor.commit(next)
  toasts.show("{notice} The plan that you had is still in the menu.")
}

pub fn download() {
  Files.download(File([json.encode(editor.saved)], "wedding-power-plan.json"))
}

// Reading a plan checks the wiring's rules, so a file that joins two generators is refused.
pub action open_file(file: File) {
  queue if running

  text = await Files.read_text(file)
  var opened = json.try_decode<Plan>(text else "")
    else return toasts.show("That file isn't a sound plan, so nothing was changed.", kind: :error)

  // A file that was edited by hand may have things beyond its fence.
  opened.resize(opened.ground.width, opened.ground.depth)
  replace_plan(opened, "Opened “{opened.title}”.")
}
