// Skipping a place that the caller can't get to.
part of call

pub fn Call.place_to_skip(self) -> Place? {
  claim every place: Place {
    (result == place) == (place != :start and @is_asking_at(place) and not @is_second_look())
  }

  :ask(question) = @step() else return none
  if question.place == :start or @has_answered(question) { none } else { question.place }
}

// Answers "Can't tell" to all that the key would go on to ask at this place.
pub fn Call.skip_place(edit self) {
  spec count = old @observations.size
  claim if (old self).place_to_skip() is none { identical(self, old self) }

  // It changes no earlier answer, and rules out no type.
  claim @observations.size >= count and @observations[..count] == old @observations
  claim every system: System {
    fits(system, @observations) == fits(system, old @observations)
  }

  // It begins with the question on the card, and goes on until the key is done with the place.
  claim if (old self).place_to_skip() is some(left) {
    @latest_answer() == :skip(count)
      and (old self).step() == :ask(@observations[count].question)
      and @place_to_skip() != left
  }

  claim every seen in @observations[count..] {
    seen.answer == :cant_tell and (old self).place_to_skip() == seen.question.place
  }

  claim every marked: Question {
    @skipped.has(marked)
      == ((old @skipped).has(marked) or (@has_answered(marked) and not old @has_answered(marked)))
  }

  claim @has_danger() == old @has_danger() and @is_cut_short == old @is_cut_short
  claim @second_looks == old @second_looks and @is_double_checking == old @is_double_checking

  // Skipping the garage's check is a doubt like any other, and is met at once.
  claim @has_doubt() == (old @has_doubt() or (old self).step() == :ask(:garage_check))
  claim if (old self).step() == :ask(:garage_check) {
    @to_say().has(:stay_out_after_skip)
      or @directions() is some(:stay_out_and_look | :back_but_stay_out)
  }

  claim if (old self).place_to_skip() is not none { not @is_called_out }

  place = @place_to_skip() else return
  from = @observations.size
  while @place_to_skip() == place {
    invariant is_skipping(old self, self, place)

    spec before = self
    @answer(:cant_tell)
    proof cant_tell_teaches_nothing(before, self)
  }

  spec answered = self
  @skips.push(Skip { from, to: @observations.size })
  @skipped += @observations[from..].map(seen => seen.question)

  proof skip_is_complete(old self, answered, self, place)
}
