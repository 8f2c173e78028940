// Which question is asked next, or how the call ends.
part of call

pub type Step = ask(Question) | conclude(Verdict) | get_away

// Whether a sign hasn't been asked about, and could help in the way that the switch calls for.
pub spec fn Call.wants_sign(self, question: Question) -> Bool {
  not @has_answered(question)
    and if @is_double_checking {
      @has_a_fit() and could_double_check(question, @observations)
    } else {
      could_narrow(question, @observations)
    }
}

pub spec fn Call.wants_second_look(self, seen: Observation) -> Bool {
  @is_double_checking
    and not @has_a_fit()
    and seen.is_lone(@observations)
    and @first_answer(seen.question) is none
}

fn Call.next_second_look(self) -> Question? {
  claim (result is none) == every seen in @observations { not @wants_second_look(seen) }

  // They go from the bottom of the answers upward.
  claim if result is some(question) {
    any at, seen in @observations {
      seen.question == question
        and @wants_second_look(seen)
        and every below in at + 1..@observations.size {
          not @wants_second_look(@observations[below])
        }
    }
  }

  if not @is_double_checking or @has_a_fit() { return none }
  at = try @observations.find_last_where(
    seen => seen.is_lone(@observations) and @first_answer(seen.question) is none
  )
  @observations[at].question
}

fn Call.is_worth_asking(self, question: Question) -> Bool {
  claim result == (@wants_sign(question) or @next_second_look() == question)

  if @has_answered(question) { return @next_second_look() == question }
  if not @is_double_checking { return is_useful_among(:fitting, question, @observations) }
  @has_a_fit() and is_useful_among(:fitting_or_close, question, @observations)
}

fn Call.needs_garage(self) -> Bool {
  Question.all.any(question => question.place == :garage and @is_worth_asking(question))
}

fn Call.is_due(self, question: Question) -> Bool {
  match question {
    :first_check => not @has_answered(question)
    :garage_check => not @has_answered(question) and @needs_garage()
    else => @is_worth_asking(question)
  }
}

fn Call.next_question(self) -> Question? { Question.all.first_where(question => @is_due(question)) }

pub fn Call.step(self) -> Step {
  claim (result == :get_away) == @has_danger()
  claim if result is :conclude(found) { found == verdict(@observations) }

  // Only a second look repeats a question, and only a safety check is asked though it can't help.
  claim if result is :ask(asked) {
    if @has_answered(asked) {
      @next_second_look() == asked and not asked.is_safety_check()
    } else {
      asked.is_safety_check() or @wants_sign(asked)
    }
  }

  // Nothing is asked at the garage while something useful is left at the meter.
  claim if result is :ask(asked) and asked.place == :garage {
    every other: Question { other.place != :meter or not @wants_sign(other) }
  }

  // A safety check comes before everything else, and another before any sign in the garage.
  claim if result is :ask(asked) { asked == :first_check or @has_answered(:first_check) }
  claim if result is :ask(asked) and asked.place == :garage {
    asked == :garage_check or @has_answered(:garage_check)
  }

  // The key doesn't give up by itself while a question could still help.
  claim if result is :conclude(_) and not @is_cut_short {
    @next_second_look() is none and every other: Question { not @wants_sign(other) }
  }

  if @has_danger() { return :get_away }
  if not @is_cut_short and @next_question() is some(next) { return :ask(next) }
  :conclude(verdict(@observations))
}

pub fn Call.is_second_look(self) -> Bool { @step() is :ask(question) and @has_answered(question) }

spec fn Call.is_asking_at(self, place: Place) -> Bool {
  @step() is :ask(question) and question.place == place
}
