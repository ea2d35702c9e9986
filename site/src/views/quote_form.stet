// The screen where the firm's quote is entered. Each field is saved as it's left.
import unicode
import widgets/toasts
import ../rules/entries { Limits }
import ../rules/quote { Naira, Rate }
import ../state/editor
import ./form_parts { NumberField }

pub view QuoteForm() {
  needed = Rate.every_one().filter(rate => editor.bill.lines.any(it => it.good.rate() == rate))

  <article class="quote">
    <h2 id="quote" tabindex="-1">"The firm's quote"</h2>
    <div class="terms">
      <LengthsField/>
      <NumberField
        label="Hours of running"
        number={editor.saved.quote.hours}
        limits={:hours}
        on.enter={editor.change(it => it.quote.hours = value)}
      />
      <NairaField
        label="Budget in naira"
        naira={editor.saved.quote.budget}
        placeholder="No budget"
        on.enter={editor.change(it => it.quote.budget = value)}
      />
    </div>
    if editor.saved.quote.prices.any((_, it) => it.is_sample) {
      <div class="samples">
        <p>"Prices marked “Sample” are made up. Replace them with your firm's."</p>
        <button class="small" on.click={editor.change(it => it.quote.clear_samples())}>
          "Clear the sample prices"
        </button>
      </div>
    }
    <section id="needed">
      <h3>"Prices that this plan needs, in naira"</h3>
      if needed.is_empty() { <p class="muted">"There's nothing to rent yet."</p> }
      <Prices rates={needed}/>
    </section>
    <details>
      <summary>"Other prices, in case the plan changes"</summary>
      <Prices rates={Rate.every_one().filter(rate => not needed.has(rate))}/>
    </details>
  </article>
}

view Prices(rates: [Rate]) {
  quoted = editor.saved.quote

  <div class="prices">
    for rate in rates key rate.label() {
      <div class="price">
        <NairaField
          label={rate.label()}
          naira={quoted.price(rate)}
          placeholder="No price"
          aria-description={if quoted.is_sample(rate) { "Sample" } else { none }}
          on.enter={editor.change(it => it.quote.set_price(rate, value))}
        />
        if quoted.is_sample(rate) { <span class="badge warning">"Sample"</span> }
      </div>
    }
  </div>
}

// Unlike a NumberField, it may be left blank.
view NairaField(label: Str, naira: Naira?, on.enter: Naira?, ...input) {
  // A browser reports no change if the text ends as it began, but typing a sample's own figure
  // makes it the firm's. So whatever has been typed is kept here, until Enter or the field is left.
  var draft: Text? = none

  fn finish() {
    typed = @draft.take() else return
    entered: Naira? = Limits.naira.read(typed)
    if entered is none and not unicode.trim(typed).is_empty() {
      return toasts.show("{Limits.naira.refusal(label)} It can also be blank.", kind: :error)
    }

    on.enter(entered)
  }

  <label>
    {label}
    <input
      inputmode="numeric"
      value={@draft else naira.map(it => it.with_commas()) else ""}
      on.input={@draft = value}
      on.change={finish()}
      on.keydown.enter={finish()}
      on.blur={finish()}
      ...
    />
  </label>
}

view LengthsField() {
  fn read(typed: Str) {
    lengths =
      entries.read_lengths(typed) else return toasts.show(entries.lengths_refusal, kind: :error)
    editor.change(it => it.quote.lengths = lengths)
  }

  <div>
    <label>
      "Stock lengths in m"
      <input
        aria-describedby="lengths-hint"
        placeholder="By the metre"
        value={editor.saved.quote.lengths.map(it => "{it}").join(", ")}
        on.change={read(value)}
      />
    </label>
    <p id="lengths-hint" class="muted">
      "The lengths that its cables come in, such as 10, 25, 50."
    </p>
  </div>
}
