// Where the caller is, and what they're told.
part of call

// Where the caller has to stand to answer a question.
fn Call.spot_for(self, question: Question) -> Spot {
  claim (result == :in_garage) == (question.place == :garage and @has_said(:garage_check, :no))

  is_garage_safe = @observations.has(Observation { question: :garage_check, answer: :no })
  match question.place {
    :start => :anywhere
    :meter => :by_meter
    :garage => if is_garage_safe { :in_garage } else { :at_entrance }
  }
}

// Where the caller is wanted. Once there's nothing left to ask, that's where they last answered.
fn Call.spot(self) -> Spot {
  if @next_question() is some(next) { return @spot_for(next) }
  if @last_answered() is some(last) { @spot_for(last) } else { :anywhere }
}

// Whether the last directions put the caller in the garage. An older save doesn't have them, so its
// answers decide, and if they can't, the caller counts as inside.
fn Call.is_inside(self) -> Bool {
  if @last_directions is some(given) { return leads_to(given) == :in_garage }
  @spot() == :in_garage or (@is_rerouted and @step() is not :ask(_))
}

// Skipping the garage's check leaves no card to say "stay out", so that's said above the slip.
fn Call.is_kept_out(self) -> Bool {
  @latest_answer() is :skip(from)
    and @observations[from..].has(garage_doubt)
    and @step() is :conclude(_)
    and not @is_called_out
}

// All that the caller has to be told now, whether a question or the slip is showing.
pub fn Call.to_say(self) -> List<Directions> {
  claim result.has(:come_out) == (@is_called_out and not @has_danger())
  claim if result.has(:come_out) {
    result.first() == :come_out and not result.has(:stay_out_and_look)
  }

  claim result.has(:stay_out_after_skip) == @is_kept_out()
  claim every given: Directions {
    given is :come_out | :stay_out_after_skip or result.has(given) == (@directions() == given)
  }

  var said = List<Directions>()
  if @is_called_out and not @has_danger() { said.push(:come_out) }
  if @is_kept_out() { said.push(:stay_out_after_skip) }
  if @directions() is some(given) and given != :come_out { said.push(given) }
  said
}

// The directions that go with the question that's being asked.
fn Call.directions(self) -> Directions? {
  // A caller who can't tell whether the garage is safe is asked to stay out before each question
  // there, and nobody else is.
  claim (result is some(:stay_out_and_look | :back_but_stay_out | :come_out))
    == (@is_asking_at(:garage) and @has_said(:garage_check, :cant_tell))

  claim if result == :come_out { @is_called_out }

  // Nobody is invited in without having said that there's no danger there.
  claim if result is some(:step_in | :back_in) {
    @has_said(:garage_check, :no) and not @has_danger()
  }

  // The garage's check is always asked at the entrance, so only a correction finds anyone inside.
  claim (result == :to_garage) == (@step() == :ask(:garage_check))

  // A caller who follows a direction ends up where they can answer the question.
  claim if result is some(given) and @step() is :ask(asked) { leads_to(given) == @spot_for(asked) }

  // A caller who has to move is told where to go.
  claim if @last_answered() is some(last) {
    match last.place {
      :start => if @is_asking_at(:meter) { result == :to_meter }
      :meter => if @is_asking_at(:garage) {
        result is some(:to_garage | :back_in | :back_but_stay_out)
          or (result == :come_out and @last_directions == :come_out)
      }
      :garage => if @is_asking_at(:meter) { result == :back_to_meter }
    }
  }

  :ask(next) = @step() else return none
  last = @last_answered() else return :welcome
  is_garage_in_doubt = @observations.has(garage_doubt)
  way_back: Directions = if is_garage_in_doubt { :back_but_stay_out } else { :back_in }
  match (last.place, next.place) {
    (:start, :meter) => :to_meter
    (:garage, :meter) => :back_to_meter
    (:meter, :meter) if @is_rerouted => :back_to_meter
    (_, :garage) if next == :garage_check => :to_garage
    (_, :garage) if @is_called_out and @last_directions == :come_out => :come_out
    (:meter, :garage) => way_back

    // The caller was sent to the meter, and is wanted back before they've answered anything there.
    (_, :garage)
      if @is_rerouted and (@last_directions == :back_to_meter or @last_directions == way_back) =>
        way_back
    (_, :garage) if is_garage_in_doubt => if @is_called_out {
      :come_out
    } else {
      :stay_out_and_look
    }
    (_, :garage) if last == :garage_check or @is_rerouted => :step_in
    else => none
  }
}

fn Call.note_directions(edit self) {
  claim @directions() == old @directions()

  if @directions() is some(given) { @last_directions = given }
}
