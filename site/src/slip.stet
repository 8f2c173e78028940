// What the inspection slip finds, apart from how it's laid out.
import ./call { Call, garage_doubt }
import ./evidence {
  Observation, close_types, fits, is_close, is_ruled_out_twice, remaining, verdict,
}
import ./questions { Answer }
import ./systems { Arrangement, Backup, System }

pub table Outcome    | stamp: Str {
  confirmed(System)  | "Confirmed"
  identified(System) | "Identified"
  unsettled          | "Not settled"
  conflicting        | "Recheck"
  emergency          | "Emergency"
}

pub fn Outcome.named(self) -> System? {
  if self is :confirmed(system) | :identified(system) { system } else { none }
}

// An observation, the types that it was the first to rule out, any answer that it replaced at a
// second look, and whether a skip gave it.
pub data Line {
  seen: Observation,
  ruled_out: List<System>,
  first_answer: Answer?,
  is_skipped: Bool,
}

pub type Slip {
  pub readonly outcome: Outcome,
  pub readonly possible: List<System>,
  pub readonly close: List<System>,
  pub readonly lone_answers: List<Observation>,
  pub readonly lines: List<Line>,
  pub readonly is_cut_short: Bool,
}

pub fn Slip.of(call: Call) -> Slip {
  claim result.lines == lines_for(call.on_record(), call)
  claim result.lines.map(line => line.seen)
    == if call.has_doubt() and not call.has_answered(:garage_check) {
      call.observations + [garage_doubt]
    } else {
      call.observations
    }

  claim result.is_cut_short == call.is_cut_short
  claim (result.outcome == :emergency) == call.has_danger()
  claim (result.outcome == :conflicting) == (result.possible.is_empty() and not call.has_danger())
  claim result.has_findings() == not (result.possible.is_empty() or call.has_danger())
  claim every system: System {
    result.possible.has(system) == fits(system, call.observations)
  }

  claim every system: System {
    result.close.has(system) == is_close(system, call.observations)
  }

  // Outside an emergency, the slip names a type exactly when that alone fits the answers.
  claim call.has_danger() or every named: System {
    (result.outcome.named() == named)
      == every system: System { fits(system, call.observations) == (system == named) }
  }

  // It's confirmed exactly when every other type is ruled out by at least two answers.
  claim if result.outcome.named() is some(named) {
    (result.outcome == :confirmed(named)) == every other: System {
      other == named or is_ruled_out_twice(other, call.observations)
    }
  }

  close = close_types(call.observations)
  outcome: Outcome = match verdict(call.observations) {
    _ if call.has_danger() => :emergency
    :identified(system) if close.is_empty() => :confirmed(system)
    :identified(system) => :identified(system)
    :several_fit => :unsettled
    :none_fits => :conflicting
  }

  Slip {
    outcome,
    possible: remaining(call.observations),
    close,
    lone_answers: call.observations.filter(seen => seen.is_lone(call.observations)),
    lines: lines_for(call.on_record(), call),
    is_cut_short: call.is_cut_short,
  }
}

fn lines_for(observations: [Observation], call: Call) -> List<Line> {
  claim result.map(line => line.seen) == observations

  // A line lists only types that it really rules out, and every type that's gone is on some line.
  claim every line in result {
    every system in line.ruled_out { line.seen.rules_out(system) }
  }

  claim every system: System {
    fits(system, observations) or any line in result { line.ruled_out.has(system) }
  }

  var lines = List<Line>()
  for at, seen in observations {
    ruled_out =
      System.all.filter(system => fits(system, observations[..at]) and seen.rules_out(system))
    lines.push(Line {
      seen,
      ruled_out,
      first_answer: call.first_answer(seen.question),
      is_skipped: call.skipped.has(seen.question),
    })
  }

  lines
}

pub table Mark | label: Str {
  established  | "established"
  possible     | "possible"
  excluded     | "ruled out"
}

// One tick box on the form. A box can be established even when no single type is.
pub data Finding { label: Text, mark: Mark }

fn mark_for(possible: [System], applies_to: pure fn(System) -> Bool) -> Mark {
  if not possible.any(applies_to) { return :excluded }
  if possible.all(applies_to) { :established } else { :possible }
}

// A box is ruled out when no type that's left has it, and otherwise ticked when they all do.
spec fn is_fair(mark: Mark, possible: [System], applies_to: pure fn(System) -> Bool) -> Bool {
  some_have_it = any system in possible { applies_to(system) }
  some_lack_it = any system in possible { not applies_to(system) }
  match mark {
    :established => some_have_it and not some_lack_it
    :possible => some_have_it and some_lack_it
    :excluded => not some_have_it
  }
}

pub fn Slip.arrangements(self) -> List<Finding> {
  claim result.size == Arrangement.all.size
  claim every at, option in Arrangement.all {
    result[at].label == option.label
      and is_fair(result[at].mark, @possible, it => it.arrangement == option)
  }

  Arrangement.all.map(option => Finding {
    label: option.label,
    mark: mark_for(@possible, it => it.arrangement == option),
  })
}

pub fn Slip.backups(self) -> List<Finding> {
  claim result.size == Backup.all.size
  claim every at, option in Backup.all {
    result[at].label == option.label
      and is_fair(result[at].mark, @possible, it => it.backup == option)
  }

  Backup.all.map(option => Finding {
    label: option.label,
    mark: mark_for(@possible, it => it.backup == option),
  })
}

pub fn Slip.has_findings(self) -> Bool { @outcome is :confirmed(_) | :identified(_) | :unsettled }
