// What the keys and the header's buttons do.
import widgets/shortcuts { Command }
import ./editor
import ./tools

pub type Order = undo | redo | hand | cable | path | finish | remove | escape

pub const all: List<Command<Order>> = [
  Command { id: :hand, label: "Move things", keys: "m" },
  Command { id: :cable, label: "Lay a cable", keys: "c" },
  Command { id: :path, label: "Draw a guest path", keys: "p" },
  Command { id: :finish, label: "Finish the path", keys: "f" },
  Command { id: :remove, label: "Remove what's selected", keys: "delete" },
  Command { id: :remove, label: "The same, on a Mac", keys: "backspace" },
  Command { id: :escape, label: "Cancel, or let go of the selection", keys: "escape" },
  Command { id: :undo, label: "Undo", keys: "mod+z" },
  Command { id: :redo, label: "Redo", keys: "mod+shift+z" },
]

pub table Screen | label: Str {
  ground         | "Ground plan"
  quote          | "Quote"
  rental         | "Rental list"
}

pub var screen = Screen.ground

pub live can_undo = editor.can_undo or tools.is_drawing
pub live can_redo = editor.can_redo and not tools.is_drawing

pub fn open(next: Screen) {
  tools.pick(:hand)
  @screen = next
}

// Whatever was clicked goes with the ground plan, so the focus has to be moved.
pub fn open_quote() {
  open(:quote)
  Window.focus("quote")
}

pub fn run(order: Order) {
  if @screen != :ground and order is not :undo | :redo { return }
  match order {
    :undo => if tools.is_drawing {
      tools.take_back()
    } else {
      tools.pick(:hand)
      editor.step_back()
    }
    :redo => if not tools.is_drawing {
      tools.pick(:hand)
      editor.step_forward()
    }
    :hand => tools.pick(:hand)
    :cable => tools.pick(:cable(none, []))
    :path => tools.pick(:path([]))
    :finish => tools.finish_path()
    :remove => remove_selected()
    :escape => {
      if not editor.is_dragging { editor.select(none) }
      tools.discard_tool()
    }
  }
}

fn remove_selected() {
  part = editor.selected else return
  if not part.is_removable() { return }
  tools.pick(:hand)
  editor.select(none)
  editor.change(it => it.remove(part))
}
