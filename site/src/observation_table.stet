// The slip's record of what the caller saw, and what each answer ruled out.
import fields
import extra/data_table
import ./slip { Line }
import ./slip_wording

data Row { subject: Text, place: Text, answer: Text, effect: Text }
pub Row is fields.Fields

fn row_for(line: Line) -> Row {
  Row {
    subject: line.seen.question.subject,
    place: line.seen.question.place.label,
    answer: line.seen.answer.label,
    effect: slip_wording.effect(line),
  }
}

pub view ObservationTable(lines: List<Line>) {
  // The rows can't be sorted, since each one's effect depends on those above it.
  live columns = [
    data_table.column("subject", "Looked for", sortable: false, cell_class: "wrap"),
    data_table.column("place", "Where", sortable: false, cell_class: "wide-only"),
    data_table.column("answer", "Seen", sortable: false, cell_class: "card-top"),
    data_table.column("effect", "Effect", sortable: false, cell_class: "wrap"),
  ]
  live table = data_table.table(lines.map(row_for), row => row.subject, @columns)

  <data_table.Table
    table={@table}
    label="Observations"
    class="observations"
    empty="No questions were answered."
  />
}
