// The rental list, and the schedules that let an electrician check it.
import fields { Fields }
import ./bill { Bill, Line }
import ./equipment { Id }
import ./findings { Finding }
import ./load
import ./plan { Plan }
import ./quote { Quote }
import ./survey { Run, Survey }
import ./units
import ./voltage

part proofs/rental

pub data Item { quantity: Text, item: Text, purpose: Text, amount: Text }

pub data GeneratorRow {
  id: Id,
  name: Text,
  running: Text,
  surge: Text,
  reserve: Text,
  needs: Text,
  size: Text,
  fuel: Text,
  check: Text,
}

pub data CableRow {
  tag: Text,
  route: Text,
  length: Text,
  size: Text,
  carries: Text,
  rated: Text,
  loses: Text,
  check: Text,
}

pub data ApplianceRow {
  id: Id,
  name: Text,
  watts: Text,
  source: Text,
  cable: Text,
  gets: Text,
  starts_on: Text,
  check: Text,
}

pub Item is Fields
pub GeneratorRow is Fields
pub CableRow is Fields
pub ApplianceRow is Fields

pub fn items(bill: Bill) -> List<Item> {
  claim result.size == bill.lines.size
  claim every i, it in bill.lines {
    result[i].item == it.good.label()
      and result[i].quantity == "{it.quantity}"
      and result[i].amount
        == if it.amount() is some(amount) { units.naira(amount) } else { "No price" }
  }

  bill.lines.map(it => Item {
    quantity: "{it.quantity}",
    item: it.good.label(),
    purpose: purpose(it),
    amount: it.amount().map(units.naira) else "No price",
  })
}

// A cable with several pieces alike is named once, as in "C1 ×2".
fn purpose(line: Line) -> Text {
  if line.good is not :cable(_, _) { return line.purposes.join(", ") }
  var counts = Map<Text, Int>()
  for tag in line.purposes { counts.get_or_insert(tag, 0) += 1 }
  counts.map((tag, count) => if count == 1 { tag } else { "{tag} ×{count}" }).join(", ")
}

pub fn total(bill: Bill) -> Text {
  spec priced = bill.lines.count(it => it.cost_each is not none)
  claim result
    == if priced == 0 {
      "–"
    } else if priced < bill.lines.size {
      "At least {units.naira(bill.total())}"
    } else {
      units.naira(bill.total())
    }

  if bill.lines.all(it => it.cost_each is none) { return "–" }
  "{if bill.is_all_priced() { "" } else { "At least " }}{units.naira(bill.total())}"
}

// What a reader of the total has to know.
pub fn terms(bill: Bill, quote: Quote) -> Text {
  hours = "This is for {units.hours(quote.hours)} of running"
  if bill.has_samples(quote) {
    "{hours}, and uses sample prices, which are no firm's."
  } else {
    "{hours}."
  }
}

pub fn generator_rows(survey: Survey) -> List<GeneratorRow> {
  claim result.size == survey.supplies.size
  claim every i, it in survey.supplies {
    result[i].id == it.id
      and result[i].size == it.sizing.frame.label
      and result[i].check == if it.sizing.is_too_small() { "Too small" } else { "OK" }
  }

  survey.supplies.map(it => {
    sizing = it.sizing
    GeneratorRow {
      id: it.id,
      name: it.name,
      running: units.kva(sizing.running_va),
      surge: sizing.surge.motor.map(id => "{units.kva(sizing.surge.va)} ({survey.name_of(id)})")
        else "No motor",
      reserve: units.kva(sizing.reserve_va),
      needs: units.kva(sizing.needed_va()),
      size: sizing.frame.label,
      fuel: units.litres(it.litres),
      check: if sizing.is_too_small() { "Too small" } else { "OK" },
    }
  })
}

pub fn cable_rows(survey: Survey) -> List<CableRow> {
  claim result.size == survey.runs.size
  claim every i, it in survey.runs {
    result[i].tag == it.tag
      and result[i].size == it.check.gauge.label
      and result[i].check.starts_with("Overloaded") == it.check.is_overloaded
  }

  survey.runs.map(it => CableRow {
    tag: it.tag,
    route: "{survey.name_of(it.from)} → {survey.name_of(it.to)}",
    length: it.length(),
    size: it.check.gauge.label,
    carries: units.amps(it.check.load_va),
    rated: "{it.check.gauge.amps} A",
    loses: if it.source is none { "–" } else { units.volts_lost(it.loss_millivolts) },
    check: cable_verdict(it),
  })
}

fn cable_verdict(run: Run) -> Text {
  claim result.starts_with("Overloaded") == run.check.is_overloaded
  claim (result == "OK")
    == (not run.check.is_overloaded and run.source is not none and run.crossings.is_empty())

  var notes = List<Text>()
  if run.check.is_overloaded { notes.push("Overloaded") }
  if run.source is none { notes.push("Not live") }
  if not run.crossings.is_empty() { notes.push("{run.ramp_metres()} m of ramp") }
  if notes.is_empty() { "OK" } else { notes.join(", ") }
}

// What the sheet has to say of an appliance that runs and starts on these voltages.
pub spec fn verdict_on(running: Int?, starting: Int?) -> Str {
  gets = running else return "Unpowered"
  if gets < 207_000 { return "Too low" }
  if starting is some(it) and it < 195_500 { return "Hard to start" }
  if gets < 218_500 { "Low" } else { "OK" }
}

pub fn appliance_rows(survey: Survey) -> List<ApplianceRow> {
  claim every id: Id {
    result.count(it => it.id == id)
      == survey.stations.count(it => it.id == id and it.equipment.is_appliance())
  }

  claim every it in survey.stations {
    if it.equipment.is_appliance() and (it.source is none) == (it.millivolts is none) {
      result.any(
        row => row.id == it.id and row.check == verdict_on(it.millivolts, it.starting_millivolts)
      )
    }
  }

  survey.stations.filter_map(it => {
    :appliance(appliance) = it.equipment.kind else return none
    ApplianceRow {
      id: it.id,
      name: it.equipment.label(),
      watts: "{(appliance.watts * appliance.count).with_commas()} W",
      source: it.source.map(id => survey.name_of(id)) else "None",
      cable: survey.run_to(it.id)?.tag else "–",
      gets: it.millivolts.map(units.volts) else "–",
      starts_on: it.starting_millivolts.map(units.volts) else "–",
      check: if it.source is none {
        "Unpowered"
      } else {
        voltage_verdict(it.grade(), it.is_hard_to_start())
      },
    }
  })
}

table voltage_verdict(running: voltage.Grade, is_hard_to_start: Bool) -> Str {
  :bad     | _     => "Too low"
  _        | true  => "Hard to start"
  :warning | false => "Low"
  :good    | false => "OK"
}

fn list_as_text(bill: Bill, quote: Quote) -> Text {
  lines = items(bill).map(it => "{it.quantity} × {it.item} ({it.purpose}): {it.amount}\n")
  "{lines.join("")}Total: {total(bill)}\n{terms(bill, quote)}"
}

// The list as a message, to send to the rental company or the committee's group chat.
pub fn message(plan: Plan, survey: Survey, found: [Finding]) -> Text {
  claim every it in found { result.contains(it.text) }

  var lines: List<Text> = [
    "Rental list: {plan.title}",
    "",
    list_as_text(Bill.of(survey, plan.quote), plan.quote),
  ]
  if not found.is_empty() { lines.extend(["", "Still to see to:"]) }
  notes = found.map(it => "- {it.text}")
  prove every i, it in found { notes[i].contains(it.text) }
  lines.extend(notes)
  lines.extend(["", "These are estimates. An electrician must check them."])
  lines.join("\n")
}
