// The rental sheet's tables.
import fields { Fields }
import extra/data_table { Column }
import ../rules/rental
import ../state/editor

fn words(field: Str, label: Str) -> Column { data_table.column(field, label, sortable: false) }

fn figure(field: Str, label: Str) -> Column {
  data_table.column(field, label, sortable: false, numeric: true)
}

view Schedule<T: Fields + Owned + Copy>(
  label: Str,
  rows: List<T>,
  id_of: fn(T) -> Text,
  columns: [Column],
) {
  // One page holds every row. An unpaged table has fixed columns, which cut off the names.
  live table = data_table.table(rows, id_of, columns, data_table.Query { page_size: rows.size + 1 })

  <data_table.Table
    table={@table}
    label={label}
    empty="There are none yet."
    cards={columns.size > 4}
    class="schedule"
    class.short={columns.size <= 4}
  >
    view cell(row, field) {
      text = @table.cell_text(row, field)
      <span class.pieces={field == "length"} class.flagged={field == "check" and text != "OK"}>
        {text}
      </span>
    }
  </data_table.Table>
}

pub view Items() {
  columns = [
    figure("quantity", "Qty"), words("item", "Item"), words("purpose", "For"),
    figure("amount", "Amount"),
  ]

  <Schedule
    label="To rent"
    rows={rental.items(editor.bill)}
    id_of={it => it.item}
    columns={columns}
  />
}

pub view Generators() {
  columns = [
    words("name", "Generator"),
    figure("running", "Running"),
    figure("surge", "Largest starting surge"),
    figure("reserve", "Reserve"),
    figure("needs", "Needs"),
    figure("size", "Size"),
    figure("fuel", "Fuel"),
    words("check", "Check"),
  ]

  <Schedule
    label="Generators"
    rows={rental.generator_rows(editor.survey)}
    id_of={it => "{it.id}"}
    columns={columns}
  />
}

pub view Cables() {
  columns = [
    words("tag", "Tag"), words("route", "Route"), figure("length", "Length"),
    figure("size", "Size"), figure("carries", "Carries"), figure("rated", "Rated"),
    figure("loses", "Loses"), words("check", "Check"),
  ]

  <Schedule
    label="Cables"
    rows={rental.cable_rows(editor.survey)}
    id_of={it => it.tag}
    columns={columns}
  />
}

pub view Appliances() {
  columns = [
    words("name", "Appliance"), figure("watts", "Power"), words("source", "Fed by"),
    words("cable", "Cable"), figure("gets", "Gets"), figure("starts_on", "Starts on"),
    words("check", "Check"),
  ]

  <Schedule
    label="Appliances"
    rows={rental.appliance_rows(editor.survey)}
    id_of={it => "{it.id}"}
    columns={columns}
  />
}
