// The slip as plain text, to paste into a job ticket or a message.
import ./paperwork { Blank, Paperwork }
import ./slip { Finding, Slip }
import ./slip_wording { Row, explanation, headline, notes_for_van, observation_rows, small_print }

pub fn slip_text(slip: Slip, papers: Paperwork, date: Str) -> Text {
  var text = "HOME BATTERY INSPECTION SLIP\nNo. {papers.number()}, {date}\n"
  for blank in Blank.all {
    entry = papers.entry(blank)
    if not entry.is_blank() { text += "{blank.label}: {entry.trim()}\n" }
  }

  text += "\nFINDING: {slip.outcome.stamp}\n{headline(slip)}\n{explanation(slip)}\n"
  if slip.has_findings() {
    text += "Arrangement: {open_options(slip.arrangements())}\n"
    text += "Backup: {open_options(slip.backups())}\n"
  }

  text += "\nOBSERVATIONS\n"
  rows = observation_rows(slip)
  if rows.is_empty() { text += "No questions were answered.\n" }
  for row in rows {
    text += "- {row.place}: {row.subject} ({answer_in_text(row)}). {row.effect}.\n"
  }

  text += "\nFOR THE VAN\n"
  for note in notes_for_van(slip) { text += "- {note}\n" }

  text + "\n{small_print}"
}

fn answer_in_text(row: Row) -> Text {
  words = if row.remark is some(remark) { "{row.answer}, {remark}" } else { row.answer }
  words.lower_ascii()
}

fn open_options(findings: [Finding]) -> Text {
  labels = findings.filter(it => it.mark != :excluded).map(it => it.label)
  if labels is [only] { only } else { "not settled ({labels.join(" / ")})" }
}
