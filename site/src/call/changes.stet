// An answer, a correction, the Double-check switch, an early end and the alarm.
part of call

// What the answers so far would be, once this one had been given.
pub fn Call.observations_after(self, given: Observation) -> List<Observation> {
  if @has_answered(given.question) {
    with_replaced(@observations, given)
  } else {
    @observations + [given]
  }
}

// Answers the question that's being asked, if there is one.
pub fn Call.answer(edit self, answer: Answer) {
  claim match (old self).step() {
    :ask(question) if old @has_answered(question) =>
      @observations == with_replaced(old @observations, Observation { question, answer })
    :ask(question) => @observations == old @observations + [Observation { question, answer }]
    else => identical(self, old self)
  }

  // A second look is recorded with the answer that it replaced, so there's never a third.
  claim if (old self).step() is :ask(question) and old @has_answered(question) {
    any first in old @observations {
      first.question == question
        and @second_looks
          == old @second_looks + [SecondLook { first, answer_count: @observations.size }]
    }
  } else {
    @second_looks == old @second_looks
  }

  claim @skips == old @skips
  claim every marked: Question {
    @skipped.has(marked) == ((old @skipped).has(marked) and (old self).step() != :ask(marked))
  }

  claim if (old self).step() is :ask(question) { @last_answered() == question }
  claim @is_cut_short == old @is_cut_short and @is_double_checking == old @is_double_checking
  claim @has_doubt()
    == if (old self).step() == :ask(:garage_check) {
      answer == :cant_tell
    } else {
      old @has_doubt()
    }

  claim if answer == :cant_tell {
    every system: System {
      if fits(system, old @observations) {
        fits(system, @observations)
      } else {
        old @is_second_look() or not fits(system, @observations)
      }
    }
  }

  claim old @has_danger()
    or (@step() == :get_away)
      == (answer == :yes and (old self).step() is :ask(:first_check | :garage_check))

  // Doubt at the garage's entrance is met at once, so the call can't run out before it's said.
  claim if answer == :cant_tell and (old self).step() == :ask(:garage_check) {
    @directions() == :stay_out_and_look
  }

  claim if (old self).step() is :ask(_) {
    not @is_called_out and @has_followed_card(old @last_directions)
  }

  :ask(question) = @step() else return
  answered = @observations_after(Observation { question, answer })
  if @observations.first_where(seen => seen.question == question) is some(first) {
    @second_looks.push(SecondLook { first, answer_count: @observations.size })
  }

  @observations = answered
  @skipped.retain(marked => marked != question)
  if question == :garage_check { @is_doubt_taken_back = false }
  @direct_after_answer()

  prove @last_answered() == question
  prove question != :garage_check or answer == :yes or @is_asking_at(:garage) by {
    if question == :garage_check { garage_is_still_needed(old self, self, answer) }
  }
}

// Changes an earlier answer. The others stay, so that the caller needn't walk round again.
pub fn Call.correct(edit self, question: Question, answer: Answer) {
  claim if old @has_danger() { identical(self, old self) }

  claim @second_looks == old @second_looks and @is_double_checking == old @is_double_checking

  claim @skips == old @skips
  claim old @has_danger() or every marked: Question {
    is_changed = marked == question and answer != :cant_tell and old @has_answered(question)
    @skipped.has(marked) == ((old @skipped).has(marked) and not is_changed)
  }

  // That one answer changes, and every other keeps its place.
  claim @observations.size == old @observations.size
  claim old @has_danger() or every at in 0..@observations.size {
    was = (old @observations)[at]
    @observations[at]
      == if was.question == question { Observation { question, answer } } else { was }
  }

  claim old @has_danger()
    or (@step() == :get_away)
      == (answer == :yes and question.is_safety_check() and old @has_answered(question))

  spec is_rechecked =
    question == :garage_check and old @has_answered(question) and not old @has_danger()
  claim @has_doubt() == if is_rechecked { answer == :cant_tell } else { old @has_doubt() }

  // When the garage comes into doubt, the caller is told to come out before anything else, wherever
  // they were last sent. No other correction brings those words, and only another answer to that
  // check ends them.
  spec is_new_doubt = is_rechecked and answer == :cant_tell and not old @has_doubt()
  claim if is_new_doubt { @to_say().first() == :come_out }
  claim is_new_doubt or @is_called_out == (old @is_called_out and @has_doubt())
  claim if old @has_answered(question) and not old @has_danger() {
    if is_new_doubt and old @was_led_inside() {
      not @was_led_inside()
    } else {
      @has_followed_card(old @last_directions)
    }
  }

  // It doesn't end a call early, or bring up a question in one that was.
  claim if old @is_cut_short { @step() is not :ask(_) } else { not @is_cut_short }

  if @has_danger() { return }
  position = @observations.find_where(seen => seen.question == question) else return
  wanted_before = @wanted_spot()
  was_inside = @was_led_inside()
  changes_check = question == :garage_check and answer != @observations[position].answer
  if changes_check { @end_call_out() }
  @observations[position].answer = answer
  if answer != :cant_tell { @skipped.retain(marked => marked != question) }
  if changes_check and answer == :cant_tell { @call_out(was_inside) }
  spec noted = @last_directions
  @replan(wanted_before)

  // No direction leads back into a garage that's in doubt.
  prove @has_followed_card(noted)
  prove if is_new_doubt { @directions() is not some(:step_in | :back_in) }
}

// This works as a correction does, though it changes no answer.
pub fn Call.set_double_checking(edit self, is_on: Bool) {
  claim if old @has_danger() { identical(self, old self) } else { @is_double_checking == is_on }
  claim @observations == old @observations and @second_looks == old @second_looks
  claim @has_danger() == old @has_danger()
  claim @has_doubt() == old @has_doubt() and @is_called_out == old @is_called_out
  claim @has_followed_card(old @last_directions)
  claim if old @is_cut_short { @step() is not :ask(_) } else { not @is_cut_short }

  if @has_danger() { return }
  wanted_before = @wanted_spot()
  @is_double_checking = is_on
  @replan(wanted_before)
}

// Follows a change to what has to be asked, other than by an answer.
fn Call.replan(edit self, wanted_before: Spot) {
  claim @has_followed_card(old @last_directions)

  // The change may have settled a call that was cut short, which leaves nothing to resume.
  if @is_cut_short and @next_question() is none { @is_cut_short = false }
  @direct_after_change(wanted_before)
}

pub fn Call.cut_short(edit self) {
  claim if old @has_danger() { identical(self, old self) }
  claim @observations == old @observations
  claim @has_doubt() == old @has_doubt()
  claim @is_called_out == old @is_called_out and @last_directions == old @last_directions
  claim old @has_danger() or @step() == :conclude(verdict(@observations))
  claim @is_cut_short == (old @is_cut_short or (old self).step() is :ask(_))

  if @step() is :ask(_) { @is_cut_short = true }
}

pub fn Call.report_danger(edit self) {
  claim @step() == :get_away
  claim @observations == old @observations
  claim @has_doubt() == old @has_doubt()

  @is_alarm_raised = true
}
