// The two sides of the trade: the noise at the couple's table, and each crew's voltage. Then the
// cost.
import icons { Icon }
import ../rules/catalog { Crew }
import ../rules/noise
import ../rules/rental
import ../rules/units
import ../rules/voltage { Grade }
import ../state/editor
import ./symbols

pub view Meters() {
  <section class="meters" aria-label="Readings">
    <NoiseMeter/>
    for crew in [Crew.band, :fans, :caterers] key crew.name { <VoltMeter crew={crew}/> }
    <CostMeter/>
  </section>
}

table noise_verdict(grade: Grade) -> Str {
  :good    => "Easy to talk"
  :warning => "Voices are raised"
  :bad     => "They have to shout"
}

table voltage_verdict(grade: Grade) -> Str {
  :good    => "Healthy"
  :warning => "Low"
  :bad     => "Too low"
}

view NoiseMeter() {
  level = editor.survey.decibels
  grade = level.map(noise.grade)

  <div id="meter-noise" class="meter" data-grade={grade?.name}>
    <h2><Icon name={icons.heart}/>"Couple's table"</h2>
    if level is some(now) {
      before = editor.survey_before?.decibels else level else now
      <p class="value">
        <strong>{units.decibels(now)}</strong>
        <Change by={now.round_to(1) - before.round_to(1)} is_more_better={false}/>
      </p>
      <Gauge kind="noise" fraction={(now - 45.0) / 30.0}/>
      <p class="verdict">{noise_verdict(noise.grade(now))}</p>
    } else {
      <Blank reason="No generator yet"/>
    }
  </div>
}

view VoltMeter(crew: Crew) {
  reading = editor.survey.reading(crew)
  lowest = voltage.least_starting_millivolts

  <div id="meter-{crew.name}" class="meter" data-grade={reading.grade()?.name}>
    <h2><Icon name={symbols.crew_icon(crew)}/>{crew.label}</h2>
    if reading.weakest is some(weakest) and weakest.millivolts is some(now) {
      before = editor.survey_before?.reading(crew).millivolts() else now
      <p class="value">
        <strong>{units.volts(now)}</strong>
        <Change by={F64(now / 100 - before / 100) / 10.0} is_more_better={true}/>
      </p>
      <Gauge kind="volts" fraction={F64(now - lowest) / F64(voltage.supply_millivolts - lowest)}/>
      <p class="verdict">
        if reading.unpowered > 0 {
          "{reading.unpowered} unpowered"
        } else if reading.hard_to_start is some(motor) and weakest.grade() != :bad {
          "Hard to start at {motor.equipment.name}"
        } else {
          "{voltage_verdict(weakest.grade())} at {weakest.equipment.name}"
        }
      </p>
    } else {
      <Blank reason={if reading.unpowered > 0 { "Unpowered" } else { "None placed yet" }}/>
    }
  </div>
}

view CostMeter() {
  (bill, quote) = (editor.bill, editor.current.quote)
  grade = quote.budget.map(it => if bill.is_all_priced() and bill.total() <= it {
    Grade.good
  } else {
    Grade.warning
  })

  limit = quote.budget.map(it => "Budget {units.naira(it)}") else "No budget"

  <div id="meter-cost" class="meter" data-grade={grade?.name}>
    <h2><Icon name={icons.banknote}/>"Cost"</h2>
    <p class="value"><strong>{rental.total(bill)}</strong></p>
    if quote.budget is some(budget) {
      <Gauge kind="cost" fraction={F64(bill.total()) / (1.5 * F64(budget) + 1.0)}/>
    } else {
      <div class="gauge"></div>
    }
    <p class="verdict">
      if bill.has_samples(quote) { "{limit}, sample prices" } else { {limit} }
    </p>
  </div>
}

view Blank(reason: Str) {
  <p class="value"><strong>"–"</strong></p>
  <div class="gauge"></div>
  <p class="verdict">{reason}</p>
}

// What the latest change, or the drag that's under way, has done to a reading.
view Change(by: F64, is_more_better: Bool) {
  if by.abs() < 0.05 { return }
  <span class="change" class.better={(by > 0.0) == is_more_better}>
    "{if by > 0.0 { "▲" } else { "▼" }} {by.abs().to_fixed(1)}"
  </span>
}

// The style sheet paints each kind's bands, for 45 to 75 dB, for 195.5 to 230 V, and for up to a
// budget and a half.
view Gauge(kind: Literal, fraction: F64) {
  <div class="gauge {kind}"><i style.left="{(fraction.clamp(0.0, 1.0) * 100.0).round()}%"></i></div>
}
