// The screen where the firm's quote is entered. Each field is saved as it's left.
import widgets/toasts
import ../rules/entries
import ../state/editor
import ./form_parts { NumberField }

pub view QuoteForm() {
  <article class="quote">
    <h2>"The firm's quote"</h2>
    <div class="terms">
      <LengthsField/>
      <NumberField
        label="Hours of running"
        number={editor.saved.quote.hours}
        limits={:hours}
        on.enter={editor.change(it => it.quote.hours = value)}
      />
    </div>
  </article>
}

view LengthsField() {
  fn read(typed: Str) {
    lengths =
      entries.read_lengths(typed) else return toasts.show(entries.lengths_refusal, kind: :error)
    editor.change(it => it.quote.lengths = lengths)
  }

  <div>
    <label>
      "Stock lengths in m"
      <input
        aria-describedby="lengths-hint"
        placeholder="By the metre"
        value={editor.saved.quote.lengths.map(it => "{it}").join(", ")}
        on.change={read(value)}
      />
    </label>
    <p id="lengths-hint" class="muted">
      "The lengths that its cables come in, such as 10, 25, 50."
    </p>
  </div>
}
