// Facts that the proofs of a call's changes rely on. Nothing here runs.
part of call

// What comes next doesn't depend on which answers were skipped, or on what the caller was told.
pub proof fn same_answers_same_step(one: Call, other: Call) {
  require one.observations == other.observations and one.second_looks == other.second_looks
  require one.is_double_checking == other.is_double_checking
  require one.is_cut_short == other.is_cut_short and one.has_danger() == other.has_danger()
  claim one.step() == other.step()
}

// The garage's check rules nothing out, so the sign that it was asked for is still needed.
proof fn garage_is_still_needed(before: Call, after: Call, answer: Answer) {
  require after.observations
    == before.observations + [Observation { question: :garage_check, answer }]
  require after.is_double_checking == before.is_double_checking
  require after.second_looks == before.second_looks
  require before.step() == :ask(:garage_check)
  claim after.has_danger() or after.is_cut_short or after.is_asking_at(:garage)

  spec earlier = before.observations
  spec later = after.observations
  prove every system: System { fits(system, later) == fits(system, earlier) }
  prove every system: System { is_close(system, later) == is_close(system, earlier) }
  prove after.has_a_fit() == before.has_a_fit()
  prove every sign: Question { could_narrow(sign, later) == could_narrow(sign, earlier) }
  prove every sign: Question {
    could_double_check(sign, later) == could_double_check(sign, earlier)
  }

  prove every sign: Question { after.wants_sign(sign) == before.wants_sign(sign) }
  prove every seen in later {
    after.wants_second_look(seen) == before.wants_second_look(seen)
  }

  prove after.next_second_look() == before.next_second_look()
  prove every sign: Question { after.is_worth_asking(sign) == before.is_worth_asking(sign) }
  prove before.needs_garage() and after.needs_garage()
}

// This is what `Call.answer` claims to do, except at a second look.
pub spec fn is_one_answer_later(before: Call, after: Call, answer: Answer) -> Bool {
  before.step() is :ask(question)
    and after.observations == before.observations + [Observation { question, answer }]
    and after.is_double_checking == before.is_double_checking
}

// No answer in the garage sends the caller back out to the meter, unless Double-check is on and
// the answer leaves no type.
pub proof fn nobody_walks_back(before: Call, after: Call, answer: Answer) {
  require is_one_answer_later(before, after, answer)
  require not after.is_double_checking or after.has_a_fit()
  claim if before.step() is :ask(asked) and asked.place == :garage and after.step() is :ask(next) {
    next.place == :garage
  }

  // An answer only ever takes types away, so it can't make a sign worth asking about.
  spec earlier = before.observations
  spec later = after.observations
  prove every system: System { fits(system, earlier) or not fits(system, later) }
  prove every system: System {
    fits_or_is_close(system, earlier) or not fits_or_is_close(system, later)
  }

  prove every sign: Question { could_narrow(sign, earlier) or not could_narrow(sign, later) }
  prove every sign: Question {
    could_double_check(sign, earlier) or not could_double_check(sign, later)
  }

  prove every sign: Question { before.wants_sign(sign) or not after.wants_sign(sign) }
  prove not after.is_second_look()
}

// What stays true while a place is being skipped, from `start` until its answers are marked.
spec fn is_skipping(start: Call, now: Call, place: Place) -> Bool {
  has_only_added_cant_tell(start, now, place)
    and has_learned_nothing(start, now)
    and has_kept_the_rest(start, now)
    and if place == :garage and now.step() is :ask(next) { next.place == :garage }
}

spec fn has_only_added_cant_tell(start: Call, now: Call, place: Place) -> Bool {
  from = start.observations.size
  seen = now.observations
  if seen.size <= from { return identical(now, start) }
  seen[..from] == start.observations
    and start.step() == :ask(seen[from].question)
    and not now.is_called_out
    and every at in from..seen.size {
      seen[at].answer == :cant_tell and seen[at].question.place == place
    }
}

spec fn has_learned_nothing(start: Call, now: Call) -> Bool {
  every system: System {
    fits(system, now.observations) == fits(system, start.observations)
      and is_close(system, now.observations) == is_close(system, start.observations)
  }
}

spec fn has_kept_the_rest(start: Call, now: Call) -> Bool {
  has_skipped_check =
    now.observations.size > start.observations.size and start.step() == :ask(:garage_check)
  now.skips == start.skips
    and now.second_looks == start.second_looks
    and now.is_double_checking == start.is_double_checking
    and not (now.is_cut_short or now.has_danger())
    and now.has_doubt() == (start.has_doubt() or has_skipped_check)
    and every marked: Question {
      now.skipped.has(marked) == start.skipped.has(marked)
        or (now.has_answered(marked) and not start.has_answered(marked))
    }
}

// A first "Can't tell" teaches nothing, so it sends nobody out of the garage. `Call.answer` has a
// claim of its own for the garage's check.
proof fn cant_tell_teaches_nothing(before: Call, after: Call) {
  spec is_at_sign = before.is_asking_at(:garage) and before.step() != :ask(:garage_check)

  require is_one_answer_later(before, after, :cant_tell) and not before.is_second_look()

  claim has_learned_nothing(before, after)
  claim if is_at_sign and after.step() is :ask(next) { next.place == :garage }

  if is_at_sign { nobody_walks_back(before, after, :cant_tell) }
}

// Recording a skip marks just its own answers. If the garage's check was among them, the caller is
// told to stay out, on a card or above the slip.
proof fn skip_is_complete(start: Call, answered: Call, after: Call, place: Place) {
  spec from = start.observations.size

  require is_skipping(start, answered, place) and answered.observations.size > from
  require after.observations == answered.observations
    and after.second_looks == answered.second_looks
  require after.is_double_checking == answered.is_double_checking
  require not after.is_cut_short and not after.has_danger()
  require after.latest_answer() == :skip(from)

  claim after.step() == answered.step()
  claim every marked: Question {
    after.observations[from..].map(seen => seen.question).has(marked)
      == (after.has_answered(marked) and not start.has_answered(marked))
  }

  claim if start.step() == :ask(:garage_check) {
    after.has_said(:garage_check, :cant_tell)
      and (after.ended_by_skipping_check() or after.is_asking_at(:garage))
  }
}
