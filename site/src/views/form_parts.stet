// Small pieces that the panel's forms share.
import unicode
import widgets/toasts
import ../rules/entries { Limits }

// A blank name is turned down, and the field goes back to the one that it had.
pub view NameField(name: Text, label: Str = "Name", on.rename: Text) {
  <input
    class="name"
    aria-label={label}
    maxlength="40"
    value={name}
    on.change={if not unicode.trim(value).is_empty() { on.rename(unicode.trim(value)) }}
  />
}

// An entry that's refused is told its range, and the field goes back to the number that it had.
pub view NumberField(label: Str, number: Int, limits: Limits, on.enter: Int) {
  fn read(typed: Str) {
    on.enter(limits.read(typed) else return toasts.show(limits.refusal(label), kind: :error))
  }

  <label>{label} <input inputmode="numeric" value="{number}" on.change={read(value)}/></label>
}

// One row of a `<dl class="facts">`.
pub view Fact(label: Str, figure: Str, ...div) {<div ...><dt>{label}</dt><dd>{figure}</dd></div>}
