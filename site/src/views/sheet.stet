// The rental list as it's printed, with all that an electrician needs to check it.
import icons { Icon }
import widgets/toasts
import ../rules/close_ups { CloseUp }
import ../rules/geometry { Rectangle }
import ../rules/load
import ../rules/rental
import ../rules/units
import ../rules/voltage
import ../state/editor
import ./drawing { Detail, Drawing }
import ./map_key { MapKey }
import ./schedules { Appliances, Cables, Generators, Items }

action copy_list() {
  skip if running

  if await Clipboard.write(rental.message(editor.current, editor.survey, editor.findings)) {
    toasts.show("Copied. Paste it into a message.", kind: :success)
  } else {
    toasts.show("This browser wouldn't copy it.", kind: :error)
  }
}

pub view Sheet() {
  live enlarged = close_ups.of(editor.current, editor.survey)

  field = editor.current.ground

  <article class="sheet">
    <header>
      <hgroup>
        <p class="kicker">"Rental list, for the electrician to check"</p>
        <h2>{editor.current.title}</h2>
      </hgroup>
      <div class="buttons">
        <button on.click={copy_list()}><Icon name={icons.copy_icon}/>"Copy as text"</button>
        <button class="primary" on.click={Window.print()}>
          <Icon name={icons.printer}/>"Print"
        </button>
      </div>
    </header>
    <Outstanding/>
    <section>
      <h3>"To rent"</h3>
      <Items/>
      <p id="total">"Total " <strong>{rental.total(editor.bill)}</strong></p>
      <p class="note">{rental.terms(editor.bill, editor.current.quote)}</p>
    </section>
    <section class="whole">
      <h3>"The ground, {field.width} × {field.depth} m"</h3>
      <svg
        viewBox="0 0 {field.bounds().right} {field.bounds().bottom}"
        role="img"
        aria-label="A map of the ground"
      >
        <Drawing plan={editor.current} survey={editor.survey} scale={field.marker_scale()}/>
        for it in @enlarged { <Outline close_up={it} scale={field.marker_scale()}/> }
      </svg>
      <MapKey>
        if editor.survey.decibels is some(level) {
          <span>"The couple hear {units.decibels(level)}"</span>
        }
      </MapKey>
    </section>
    for it in @enlarged { <Enlarged close_up={it}/> }
    <section><h3>"Generators"</h3><Generators/></section>
    <section><h3>"Cables"</h3><Cables/></section>
    <section><h3>"Appliances"</h3><Appliances/></section>
    <SignOff/>
  </article>
}

// Shows on the whole map where a close-up is. It's drawn last, so that nothing can hide it.
view Outline(close_up: CloseUp, scale: F64) {
  Rectangle { left, top, right, bottom } = close_up.shown

  <g class="outline">
    <rect x={left} y={top} width={right - left} height={bottom - top}/>
    <text x="4" y="12" transform="translate({left} {top}) scale({scale})">
      "Close-up {close_up.number}"
    </text>
  </g>
}

view Enlarged(close_up: CloseUp) {
  Rectangle { left, top, right, bottom } = close_up.shown

  <section class="whole enlarged">
    <h3>
      "Close-up {close_up.number}, {geometry.metres(right - left)} × {geometry.metres(bottom - top)} m"
    </h3>
    <svg
      viewBox="{left} {top} {right - left} {bottom - top}"
      role="img"
      aria-label="A crowded part of the map, enlarged"
    >
      <Detail plan={editor.current} survey={editor.survey} close_up={close_up}/>
    </svg>
  </section>
}

view Outstanding() {
  if editor.findings.is_empty() { return }
  <section class="outstanding">
    <h3>"Still to see to"</h3>
    <ul>
      for i, finding in editor.findings key i {
        <li data-grade={finding.grade.name}>{finding.text}</li>
      }
    </ul>
  </section>
}

view SignOff() {
  <section class="whole sign-off">
    <div>
      <h3>"What these figures assume"</h3>
      <ul>
        <li>"A single-phase supply at {load.supply_volts} V, with everything running at once."</li>
        <li>
          "Motors start one at a time, with everything else running. A starting voltage counts the loss in the cables, but the generator's own dip isn't counted."
        </li>
        <li>"Copper cable, fully unrolled, with {voltage.slack_metres} m of slack in each."</li>
        <li>"Typical power factors, surges and noise levels, over open ground."</li>
      </ul>
    </div>
    <div>
      <h3>"To check on the day"</h3>
      <ul class="ticks">
        <li>"Each nameplate agrees with this list."</li>
        <li>"Each generator is earthed, and none is joined to another or to the mains."</li>
        <li>"Each cable has a breaker within its rating, and a 30 mA RCD."</li>
        <li>"Motors are switched on one at a time, even those in a row."</li>
        <li>"Exhausts and fuel are well away from people."</li>
      </ul>
    </div>
    <p class="line">"Checked by"</p>
    <p class="line">"Date"</p>
  </section>
}
