// Starting over, and keeping a plan in a file. Whatever replaces the plan can be undone.
import browser
import json
import widgets/toasts
import ../rules/plan { Plan }
import ./editor
import ./tools

pub fn replace_plan(next: Plan, notice: Str) {
  tools.pick(:hand)
  editor.select(none)
  if next == editor.saved { return toasts.show(notice) }
  editor.commit(next)
  toasts.show("{notice} Undo brings back the plan that you had.")
}

pub fn download() {
  Files.download(File([json.encode(editor.saved)], "wedding-power-plan.json"))
}

// Reading a plan checks the wiring's rules, so a file that joins two generators is refused.
pub action open_file(file: File) {
  queue if running

  text = await Files.read_text(file)
  var opened = json.try_decode<Plan>(text else "")
    else return toasts.show("That file isn't a sound plan, so nothing was changed.", kind: :error)

  // A file that was edited by hand may have things beyond its fence.
  opened.resize(opened.ground.width, opened.ground.depth)
  replace_plan(opened, "Opened “{opened.title}”.")
}
