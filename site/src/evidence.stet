// What a set of answers says about the caller's system.
import ./questions { Answer, Question }
import ./signs { presence }
import ./systems { System }

pub data Observation { key question: Question, answer: Answer }

pub fn Observation.rules_out(self, system: System) -> Bool {
  claim if @answer == :cant_tell { not result }

  (@answer, presence(@question, system)) is (:yes, :absent) | (:no, :present)
}

pub fn Observation.reports_danger(self) -> Bool { @question.is_safety_check() and @answer == :yes }

pub fn Observation.summary(self) -> Text { "{@question.subject} ({@answer.label.lower_ascii()})" }

// The same answers, with a new one in the place of the one to its question.
pub fn with_replaced(observations: [Observation], newer: Observation) -> List<Observation> {
  claim result.size == observations.size
  claim every at, was in observations {
    result[at] == if was.question == newer.question { newer } else { was }
  }

  observations.map(seen => if seen.question == newer.question { newer } else { seen })
}

pub fn fits(system: System, observations: [Observation]) -> Bool {
  observations.all(seen => not seen.rules_out(system))
}

pub fn remaining(observations: [Observation]) -> List<System> {
  claim every system: System { result.has(system) == fits(system, observations) }
  claim result.is_empty() == every system: System { not fits(system, observations) }

  System.all.filter(system => fits(system, observations))
}

pub spec fn is_ruled_out_twice(system: System, observations: [Observation]) -> Bool {
  observations.count(seen => seen.rules_out(system)) >= 2
}

// Exactly one answer rules the type out, so it would fit if that one were mistaken.
pub fn is_close(system: System, observations: [Observation]) -> Bool {
  claim result == (not fits(system, observations) and not is_ruled_out_twice(system, observations))

  observations.count(seen => seen.rules_out(system)) == 1
}

pub fn close_types(observations: [Observation]) -> List<System> {
  claim every system: System { result.has(system) == is_close(system, observations) }
  claim result.is_empty() == every system: System { not is_close(system, observations) }

  System.all.filter(system => is_close(system, observations))
}

// Whether this one of the answers is all that rules out some type.
pub fn Observation.is_lone(self, observations: [Observation]) -> Bool {
  System.all.any(system => @rules_out(system) and is_close(system, observations))
}

pub type Verdict = identified(System) | several_fit | none_fits

pub fn verdict(observations: [Observation]) -> Verdict {
  // A type is named exactly when it fits the answers and no other does.
  claim every named: System {
    (result == :identified(named))
      == every system: System { fits(system, observations) == (system == named) }
  }

  claim (result == :none_fits) == every system: System { not fits(system, observations) }

  first = System.all.first_where(system => fits(system, observations)) else return :none_fits
  has_rival = System.all.any(other => other != first and fits(other, observations))
  if has_rival { :several_fit } else { :identified(first) }
}

// A few answers that no type fits, for the dispatcher to ask again. It's empty if some type fits.
pub fn contradiction(observations: [Observation]) -> List<Observation> {
  claim every seen in result { observations.has(seen) }
  claim if verdict(observations) == :none_fits {
    verdict(result) == :none_fits
  } else {
    result.is_empty()
  }

  if verdict(observations) != :none_fits { return [] }
  var clashing: List<Observation> = observations
  for spare in observations {
    others = clashing.filter(seen => seen != spare)
    if verdict(others) == :none_fits { clashing = others }
  }

  clashing
}

// Whether some answer would rule out one of the remaining types, and spare another.
pub spec fn could_narrow(question: Question, observations: [Observation]) -> Bool {
  any answer: Answer {
    any lost: System {
      any kept: System {
        fits(lost, observations)
          and fits(kept, observations)
          and Observation { question, answer }.rules_out(lost)
          and not Observation { question, answer }.rules_out(kept)
      }
    }
  }
}

pub fn fits_or_is_close(system: System, observations: [Observation]) -> Bool {
  fits(system, observations) or is_close(system, observations)
}

// Whether some answer would count against a type that fits or is close, and spare another.
pub spec fn could_double_check(question: Question, observations: [Observation]) -> Bool {
  any answer: Answer {
    any hit: System {
      any spared: System {
        fits_or_is_close(hit, observations)
          and fits_or_is_close(spared, observations)
          and Observation { question, answer }.rules_out(hit)
          and not Observation { question, answer }.rules_out(spared)
      }
    }
  }
}

// The types that a question has to tell apart. Close types count only while Double-check is on.
pub type Rivals = fitting | fitting_or_close

pub fn is_useful_among(rivals: Rivals, question: Question, observations: [Observation]) -> Bool {
  claim result == match rivals {
    :fitting => could_narrow(question, observations)
    :fitting_or_close => could_double_check(question, observations)
  }

  systems = System.all.filter(system => rivals.has(system, observations))
  prove every system: System { systems.has(system) == rivals.has(system, observations) }
  prove every system in systems { rivals.has(system, observations) }
  tells_apart(question, systems)
}

fn Rivals.has(self, system: System, observations: [Observation]) -> Bool {
  match self {
    :fitting => fits(system, observations)
    :fitting_or_close => fits_or_is_close(system, observations)
  }
}

fn tells_apart(question: Question, systems: [System]) -> Bool {
  claim result == any answer: Answer {
    any hit in systems {
      any spared in systems {
        Observation { question, answer }.rules_out(hit)
          and not Observation { question, answer }.rules_out(spared)
      }
    }
  }

  systems.any(a => systems.any(b => presence(question, a) != presence(question, b)))
}

// However many times the caller can't tell, and whenever, the same types are left.
pub proof fn cant_tell_eliminates_nothing(observations: [Observation], system: System) {
  claim fits(system, observations)
    == every seen in observations { seen.answer == :cant_tell or not seen.rules_out(system) }
}

// Whether a caller who has this type could give these answers without making a mistake.
pub spec fn are_true_of(actual: System, observations: [Observation]) -> Bool {
  every seen in observations { is_true_of(actual, seen) }
}

pub spec fn is_true_of(actual: System, seen: Observation) -> Bool {
  match presence(seen.question, actual) {
    :present => seen.answer != :no
    :absent => seen.answer != :yes
    :varies => true
  }
}

// The van is never sent for the wrong type, unless the caller was wrong about what they saw.
pub proof fn true_answers_never_mislead(observations: [Observation], actual: System) {
  require are_true_of(actual, observations)
  claim remaining(observations).has(actual)
  claim verdict(observations) == :identified(actual) or verdict(observations) == :several_fit
}
