// Facts that the proofs of a call's changes rely on. Nothing here runs.
part of call

// What comes next doesn't depend on which answers were skipped, or on what the caller was told.
pub proof fn same_answers_same_step(one: Call, other: Call) {
  require one.observations == other.observations and one.second_looks == other.second_looks
  require one.is_double_checking == other.is_double_checking
  require one.is_cut_short == other.is_cut_short and one.has_danger() == other.has_danger()
  claim one.step() == other.step()
}

// The garage's check rules nothing out, so the sign that it was asked for is still needed.
proof fn garage_is_still_needed(before: Call, after: Call, answer: Answer) {
  require after.observations
    == before.observations + [Observation { question: :garage_check, answer }]
  require after.is_double_checking == before.is_double_checking
  require after.second_looks == before.second_looks
  require before.step() == :ask(:garage_check)
  claim after.has_danger() or after.is_cut_short or after.is_asking_at(:garage)

  spec earlier = before.observations
  spec later = after.observations
  prove every system: System { fits(system, later) == fits(system, earlier) }
  prove every system: System { is_close(system, later) == is_close(system, earlier) }
  prove after.has_a_fit() == before.has_a_fit()
  prove every sign: Question { could_narrow(sign, later) == could_narrow(sign, earlier) }
  prove every sign: Question {
    could_double_check(sign, later) == could_double_check(sign, earlier)
  }

  prove every sign: Question { after.wants_sign(sign) == before.wants_sign(sign) }
  prove every seen in later {
    after.wants_second_look(seen) == before.wants_second_look(seen)
  }

  prove after.next_second_look() == before.next_second_look()
  prove every sign: Question { after.is_worth_asking(sign) == before.is_worth_asking(sign) }
  prove before.needs_garage() and after.needs_garage()
}

// This is what `Call.answer` claims to do, except at a second look.
pub spec fn is_one_answer_later(before: Call, after: Call, answer: Answer) -> Bool {
  before.step() is :ask(question)
    and after.observations == before.observations + [Observation { question, answer }]
    and after.is_double_checking == before.is_double_checking
}

// No answer in the garage sends the caller back out to the meter, unless Double-check is on and
// the answer leaves no type.
pub proof fn nobody_walks_back(before: Call, after: Call, answer: Answer) {
  require is_one_answer_later(before, after, answer)
  require not after.is_double_checking or after.has_a_fit()
  claim if before.step() is :ask(asked) and asked.place == :garage and after.step() is :ask(next) {
    next.place == :garage
  }

  // An answer only ever takes types away, so it can't make a sign worth asking about.
  spec earlier = before.observations
  spec later = after.observations
  prove every system: System { fits(system, earlier) or not fits(system, later) }
  prove every system: System {
    fits_or_is_close(system, earlier) or not fits_or_is_close(system, later)
  }

  prove every sign: Question { could_narrow(sign, earlier) or not could_narrow(sign, later) }
  prove every sign: Question {
    could_double_check(sign, earlier) or not could_double_check(sign, later)
  }

  prove every sign: Question { before.wants_sign(sign) or not after.wants_sign(sign) }
  prove not after.is_second_look()
}
