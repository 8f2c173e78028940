// The slip's sentences, which its paper form and its plain text share.
import fields
import ./evidence { contradiction }
import ./questions { Question }
import ./signs { separates }
import ./slip { Line, Slip }
import ./systems { Arrangement, System }

pub const small_print = "Based only on what the caller described. Confirm on site before any work."

fn codes(systems: [System]) -> Text { systems.map(system => system.code).join(", ") }

pub fn headline(slip: Slip) -> Text {
  match slip.outcome {
    :confirmed(system) | :identified(system) => "Type {system.code}: {system.title}"
    :unsettled => "{slip.possible.size} types still fit"
    :conflicting => "No type fits these answers"
    :emergency => "Smoke, hissing or swelling reported"
  }
}

pub fn explanation(slip: Slip) -> Text {
  match slip.outcome {
    :confirmed(system) =>
      "{system.description()} Every other type is ruled out by at least two answers."
    :identified(system) => system.description()
    :unsettled if slip.is_cut_short =>
      "The call ended early, and it could be any of {codes(slip.possible)}."
    :unsettled => "The caller couldn't see enough, and it could be any of {codes(slip.possible)}."
    :conflicting => {
      clashing = contradiction(slip.lines.map(line => line.seen)).map(seen => seen.summary())
      "These don't go together: {clashing.join("; ")}. Either one is mistaken, or the system isn't in the key."
    }
    :emergency => "The questions were stopped, with advice to get away and call emergency services."
  }
}

// One row under "Observations". A remark says how the answer came about, as in "asked twice".
pub data Row { subject: Text, place: Text, answer: Text, remark: Text? = none, effect: Text }
pub Row is fields.Fields

pub fn Row.answer_on_form(self) -> Text {
  if @remark is some(remark) { "{@answer} ({remark})" } else { @answer }
}

const danger_effect = "Danger reported"

const unasked_report = Row {
  subject: "Smoke, hissing or swelling, reported unasked",
  place: "During the call",
  answer: "Yes",
  effect: danger_effect,
}

pub fn observation_rows(slip: Slip) -> List<Row> {
  var rows = slip.lines.map(row_for)
  if slip.outcome == :emergency and not slip.lines.any(line => line.seen.reports_danger()) {
    rows.push(unasked_report)
  }

  rows
}

fn row_for(line: Line) -> Row {
  Row {
    subject: line.seen.question.subject,
    place: line.seen.question.place.label,
    answer: line.seen.answer.label,
    remark: remark_on(line),
    effect: effect(line),
  }
}

fn remark_on(line: Line) -> Text? {
  if line.first_answer is some(first) {
    return if first == line.seen.answer { "asked twice" } else { "first said {first.label}" }
  }

  if line.is_skipped { "skipped" } else { none }
}

fn effect(line: Line) -> Text {
  if line.seen.question.is_safety_check() {
    return match line.seen.answer {
      :yes => danger_effect
      :no => "None when asked"
      :cant_tell => "Not confirmed safe"
    }
  }

  if not line.ruled_out.is_empty() { return "Rules out {codes(line.ruled_out)}" }
  if line.seen.answer == :cant_tell { "Rules out nothing" } else { "Rules out nothing more" }
}

pub const keep_away_note = "Don't attend until emergency services have cleared the site."

pub const doubt_note =
  "The caller didn't rule out smoke, hissing or swelling. Check from a distance first."

pub const stays_live_note = "Circuits may stay live with the grid supply off."

pub fn notes_for_van(slip: Slip) -> List<Text> {
  claim if slip.outcome == :emergency { result == [keep_away_note] }
  claim slip.outcome == :emergency or is_safety_confirmed(slip) or result.has(doubt_note)
  claim if slip.outcome != :emergency and slip.possible.is_empty() { result.has(stays_live_note) }
  claim if slip.outcome != :emergency and slip.possible.any(system => system.backup != :no_backup) {
    result.has(stays_live_note)
  }

  claim if slip.outcome != :emergency and slip.close.any(system => system.backup != :no_backup) {
    result.has(stays_live_note)
  }

  if slip.outcome == :emergency { return [keep_away_note] }

  var notes = List<Text>()
  if not is_safety_confirmed(slip) { notes.push(doubt_note) }

  // When no type fits, nothing is known about backup either.
  if slip.possible.is_empty() or any_has_backup(slip.possible) or any_has_backup(slip.close) {
    notes.push(stays_live_note)
  }

  for arrangement in Arrangement.all {
    if slip.possible.any(system => system.arrangement == arrangement) {
      notes.push(kit_for(arrangement))
    }
  }

  if slip.outcome == :unsettled {
    notes.push("To settle it on site, look for: {deciding_signs(slip.possible)}.")
  }

  if slip.outcome == :conflicting { notes.push("Survey the whole system before any work.") }
  if slip.outcome is :identified(_) {
    lone = slip.lone_answers.map(seen => seen.summary())
    notes.push("Rests on a single answer: {lone.join("; ")}.")
  }

  notes
}

fn any_has_backup(systems: [System]) -> Bool { systems.any(system => system.backup != :no_backup) }

fn is_safety_confirmed(slip: Slip) -> Bool {
  claim result
    == (any line in slip.lines { line.seen.question.is_safety_check() }
      and every line in slip.lines {
        not line.seen.question.is_safety_check() or line.seen.answer == :no
      })

  checks = slip.lines.filter(line => line.seen.question.is_safety_check())
  not checks.is_empty() and checks.all(line => line.seen.answer == :no)
}

table kit_for(arrangement: Arrangement) -> Str {
  :shared => "Bring the hybrid inverter kit and the DC string tester."
  :own    => "Bring the AC coupling kit, and locks for two inverters."
  :alone  => "Bring the grid charger kit."
}

fn deciding_signs(possible: [System]) -> Text {
  signs = Question.all.filter(sign => possible.any(a => possible.any(b => separates(sign, a, b))))
  signs.map(sign => sign.subject).join("; ")
}
