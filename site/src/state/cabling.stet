// Laying a cable that has been drawn, or saying why it can't be laid.
import widgets/toasts
import ../rules/equipment { Id }
import ../rules/geometry { Point }
import ../rules/network { Refusal }
import ../rules/wiring { Cable }
import ./editor

pub fn lay(start: Id, end: Id, bends: [Point]) {
  var next = copy editor.saved
  _ = next.network.lay(start, end, bends) catch refusal {
    (to, cable) = next.network.replacement(refusal, start, end, bends)
      else return toasts.show(explain(refusal), kind: :error)
    return offer(refusal, to, cable)
  }

  editor.commit(next)
}

// Says why a cable can't be laid, and offers it in place of the one that feeds `to`.
action offer(refusal: Refusal, to: Id, cable: Cable) {
  overlap if running

  seen = copy editor.saved
  button = "Feed {editor.survey.name_of(to)} this way instead"
  if not await toasts.show_with_button(explain(refusal), button, kind: :error) { return }
  if editor.saved != seen {
    return toasts.show("The plan has changed since then. Lay the cable again.")
  }

  editor.change(it => it.network.refeed(to, cable))
}

fn explain(refusal: Refusal) -> Text {
  match refusal {
    :would_join(one, other) => {
      names = "{editor.survey.name_of(one)} and {editor.survey.name_of(other)}"
      "That would join {names}. Two generators can never be joined."
    }
    :would_loop => "Those two are already on the same circuit."
    :already_fed(id) => "{editor.survey.name_of(id)} already has a cable that feeds it."
    :missing => "One end of that cable is no longer on the field."
  }
}
