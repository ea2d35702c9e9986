// What Duplicate does, and the notices that it gives.
import widgets/toasts
import ../rules/duplication { duplicate_canopy }
import ./editor
import ./tools

// Copies a canopy, and selects the copy.
pub fn duplicate(index: Size) {
  var next = copy editor.saved
  copies = duplicate_canopy(edit next, index) else {
    name = editor.saved.ground.canopies[index].name
    return toasts.show("There's no room next to {name}.", kind: :error)
  }

  editor.commit(next)
  tools.show(:canopy(next.ground.canopies.size - 1))
  left_out = next.network.fed_beyond(copies).map(id => next.network.equipment[id].name)
  if not left_out.is_empty() { toasts.show(explain_left_out(left_out), kind: :warning) }
}

fn explain_left_out(names: [Text]) -> Text {
  if names is [name] {
    return "The cable to {name} wasn't copied, since nothing can be fed twice."
  }

  "The cables to {names.join(", ")} weren't copied, since nothing can be fed twice."
}
