// What the rules add up to, for a caller and the van. Nothing here runs, and all of it is proved.
import ./call { Call, garage_doubt, is_one_answer_later, nobody_walks_back, same_answers_same_step }
import ./evidence {
  Observation, are_true_of, could_double_check, could_narrow, fits, fits_or_is_close, is_close,
  is_ruled_out_twice, is_true_of, is_useful_among, verdict,
}
import ./questions { Answer, Question }
import ./signs { separates }
import ./slip { Slip }
import ./slip_wording { doubt_note, keep_away_note, notes_for_van, stays_live_note }
import ./systems { System }

// With Double-check off, no answer rules out every type. Only a correction can.
pub proof fn no_answer_is_a_dead_end(before: Call, after: Call, answer: Answer) {
  require is_one_answer_later(before, after, answer) and not before.is_double_checking
  claim verdict(before.observations) == :none_fits or verdict(after.observations) != :none_fits

  if before.step() is :ask(question) {
    some_type_survives(before.observations, Observation { question, answer })
  }
}

proof fn some_type_survives(observations: [Observation], next: Observation) {
  require next.question.is_safety_check() or could_narrow(next.question, observations)
  claim if any system: System { fits(system, observations) } {
    any system: System { fits(system, observations) and not next.rules_out(system) }
  }
}

fn skipped_and_taken_back(call: Call) -> Call? {
  if call.place_to_skip() is none { return none }
  var after = call
  after.skip_place()
  after.go_back()
  after
}

// A step back, straight after a skip, brings back the same question and the same answers.
pub proof fn back_undoes_a_skip(call: Call, after: Call) {
  require skipped_and_taken_back(call) == some(after)
  claim after.observations == call.observations
  claim after.step() == call.step()

  // What the caller was told may differ, but that doesn't choose the question.
  same_answers_same_step(call, after)
}

spec fn has_clear_view(observations: [Observation]) -> Bool {
  every seen in observations { seen.question.place != :garage or seen.answer != :cant_tell }
}

// A caller who makes no mistake, and can see what's in the garage, gets their own type named.
pub proof fn a_clear_view_settles_it(call: Call, actual: System) {
  require are_true_of(actual, call.observations) and has_clear_view(call.observations)
  claim if call.step() is :conclude(found) and not call.is_cut_short {
    found == :identified(actual)
  }

  if call.step() is :conclude(_) and not call.is_cut_short {
    prove fits(actual, call.observations)
    prove every sign: Question {
      could_double_check(sign, call.observations) or not could_narrow(sign, call.observations)
    }

    prove every rival: System { rival == actual or not fits(rival, call.observations) } by {
      rival_is_ruled_out(call.observations, actual, rival)
    }
  }
}

// Some sign in the garage separates the two types, and it has to be asked about while both fit.
proof fn rival_is_ruled_out(observations: [Observation], actual: System, rival: System) {
  require fits(actual, observations) and has_clear_view(observations)
  require every question: Question {
    observations.any(seen => seen.question == question) or not could_narrow(question, observations)
  }

  claim rival == actual or not fits(rival, observations)

  if rival == actual { return }
  sign = Question.all.first_where(it => it.place == :garage and separates(it, actual, rival))
  prove sign is not none
  if sign is some(question) and fits(rival, observations) {
    prove is_useful_among(:fitting, question, observations)

    // So it has been asked, and either a yes or a no would have ruled out one of the two.
    prove observations.any(seen => seen.question == question)
  }
}

// The van's crew is warned of each danger that the call reported or left open.
pub proof fn the_van_is_warned(call: Call) {
  spec notes = notes_for_van(Slip.of(call))
  claim if call.has_danger() { notes == [keep_away_note] }
  claim if is_safety_in_doubt(call) and not call.has_danger() { notes.has(doubt_note) }
  claim if could_have_backup(call) and not call.has_danger() { notes.has(stays_live_note) }

  spec slip = Slip.of(call)
  prove slip.lines.map(line => line.seen) == call.on_record()
  prove not call.has_doubt() or call.on_record().has(garage_doubt)
}

spec fn is_safety_in_doubt(call: Call) -> Bool {
  call.has_said(:first_check, :cant_tell)
    or call.has_doubt()
    or not (call.has_answered(:first_check) or call.has_answered(:garage_check))
}

// When no type fits, some answer is wrong, and it may be the one that ruled out backup.
spec fn could_have_backup(call: Call) -> Bool {
  verdict(call.observations) == :none_fits or any system: System {
    system.backup != :no_backup
      and (fits(system, call.observations) or is_close(system, call.observations))
  }
}

// One mistaken answer can't get a wrong type confirmed, or cost the van its warning.
pub proof fn one_mistake_does_no_harm(call: Call, actual: System) {
  require call.observations.count(seen => not is_true_of(actual, seen)) <= 1

  spec slip = Slip.of(call)
  claim if slip.outcome is :confirmed(named) { named == actual }
  claim if actual.backup != :no_backup and not call.has_danger() {
    notes_for_van(slip).has(stays_live_note)
  }

  // At most one answer rules out the caller's own type, so the slip still reckons with it.
  prove fits_or_is_close(actual, call.observations)
  the_van_is_warned(call)
}

// With Double-check on or off, a caller who makes no mistake gets no second look or walk back.
pub proof fn true_answers_lead_straight_on(
  before: Call,
  after: Call,
  answer: Answer,
  actual: System,
) {
  require is_one_answer_later(before, after, answer) and are_true_of(actual, after.observations)
  claim not after.is_second_look()
  claim if before.step() is :ask(asked) and asked.place == :garage and after.step() is :ask(next) {
    next.place == :garage
  }

  prove fits(actual, after.observations)

  nobody_walks_back(before, after, answer)
}

spec fn tells_every_sign(observations: [Observation]) -> Bool {
  every seen in observations { seen.question.is_safety_check() or seen.answer != :cant_tell }
}

// With Double-check on, a caller who sees everything rightly and finishes has their type confirmed.
pub proof fn double_checking_confirms_it(call: Call, actual: System) {
  require are_true_of(actual, call.observations) and tells_every_sign(call.observations)
  require call.is_double_checking and call.step() is :conclude(_) and not call.is_cut_short
  claim Slip.of(call).outcome == :confirmed(actual)

  prove fits(actual, call.observations)
  prove call.has_a_fit()
  prove every sign: Question {
    call.has_answered(sign) or not could_double_check(sign, call.observations)
  } by {
    prove not call.wants_sign(sign)
  }

  prove every rival: System {
    rival == actual or not fits_or_is_close(rival, call.observations)
  } by {
    rival_is_not_close(call.observations, actual, rival)
  }

  prove Slip.of(call).outcome.named() == actual
}

// Two signs separate any two types, and both are asked about while the rival fits or is close.
proof fn rival_is_not_close(observations: [Observation], actual: System, rival: System) {
  require fits(actual, observations) and tells_every_sign(observations)
  require every question: Question {
    observations.any(seen => seen.question == question)
      or not could_double_check(question, observations)
  }

  claim rival == actual or not fits_or_is_close(rival, observations)

  if rival == actual or not fits_or_is_close(rival, observations) { return }
  two_signs_separate(actual, rival)
  prove every sign: Question {
    is_useful_among(:fitting_or_close, sign, observations) or not separates(sign, actual, rival)
  }

  // So each has been asked, and its answer ruled out the rival. That makes two, which is too many.
  prove every sign: Question {
    observations.any(seen => seen.question == sign and seen.rules_out(rival))
      or not separates(sign, actual, rival)
  }

  first = observations.find_where(seen => seen.rules_out(rival))
  last = observations.find_last_where(seen => seen.rules_out(rival))
  prove first is not none and last is not none and first != last
  if first is some(earlier) and last is some(later) {
    two_answers_count(observations, rival, earlier, later)
  }
}

proof fn two_signs_separate(a: System, b: System) {
  require a != b
  claim any one: Question {
    any other: Question {
      one != other and separates(one, a, b) and separates(other, a, b)
    }
  }
}

proof fn two_answers_count(observations: [Observation], system: System, earlier: Int, later: Int) {
  require 0 <= earlier < later < observations.size
  require observations[earlier].rules_out(system) and observations[later].rules_out(system)
  claim is_ruled_out_twice(system, observations)
}
