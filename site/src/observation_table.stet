// The slip's record of what the caller saw, and what each answer ruled out.
import extra/data_table
import ./slip_wording { Row }

pub view ObservationTable(rows: List<Row>) {
  // The rows can't be sorted, since each one's effect depends on those above it.
  live columns = [
    data_table.column("subject", "Looked for", sortable: false, cell_class: "wrap"),
    data_table.column("place", "Where", sortable: false, cell_class: "wide-only"),
    data_table.column("answer", "Seen", sortable: false, cell_class: "card-top"),
    data_table.column("effect", "Effect", sortable: false, cell_class: "wrap"),
  ]
  live table = data_table.table(rows, row => row.subject, @columns)

  <data_table.Table
    table={@table}
    label="Observations"
    class="observations"
    empty="No questions were answered."
  >
    view cell(row, field) {
      if field == "answer" { {row.answer_on_form()} } else { {@table.cell_text(row, field)} }
    }
  </data_table.Table>
}
