// Small pieces that the panel's forms share.
import unicode

// A blank name is turned down, and the field goes back to the one that it had.
pub view NameField(name: Text, label: Str = "Name", on.rename: Text) {
  <input
    class="name"
    aria-label={label}
    maxlength="40"
    value={name}
    on.change={if not unicode.trim(value).is_empty() { on.rename(unicode.trim(value)) }}
  />
}

// One row of a `<dl class="facts">`.
pub view Fact(label: Str, figure: Str, ...div) {<div ...><dt>{label}</dt><dd>{figure}</dd></div>}
