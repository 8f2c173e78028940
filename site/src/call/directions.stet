// Where the caller is, and what they're told.
//
// The page can't see the caller, so it takes them to have followed each direction that it showed.
// That usually leaves them where they last answered. Three of the call's fields cover the other
// cases: is_rerouted, last_directions and is_called_out. Only the functions at the foot of this
// file change them.
part of call

// Where a caller can stand. The garage has two spots, since nobody goes in until it's found safe.
type Spot = anywhere | by_meter | at_entrance | in_garage

table leads_to(directions: Directions) -> Spot {
  :welcome                          => :anywhere
  :to_meter or :back_to_meter       => :by_meter
  :to_garage or :back_but_stay_out  => :at_entrance
  :stay_out_and_look                => :at_entrance
  :come_out or :stay_out_after_skip => :at_entrance
  :step_in or :back_in              => :in_garage
}

// Where the caller has to stand to answer a question.
fn Call.spot_for(self, question: Question) -> Spot {
  claim (result == :in_garage) == (question.place == :garage and @has_said(:garage_check, :no))

  is_garage_safe = @observations.has(Observation { question: :garage_check, answer: :no })
  match question.place {
    :start => :anywhere
    :meter => :by_meter
    :garage => if is_garage_safe { :in_garage } else { :at_entrance }
  }
}

// Once there's nothing left to ask, the caller is wanted where they last answered.
fn Call.wanted_spot(self) -> Spot {
  if @next_question() is some(next) { return @spot_for(next) }
  if @last_answered() is some(last) { @spot_for(last) } else { :anywhere }
}

// An older save doesn't have the last directions, so its answers decide, and if they can't, the
// caller counts as inside.
fn Call.was_led_inside(self) -> Bool {
  if @last_directions is some(given) { return leads_to(given) == :in_garage }
  @wanted_spot() == :in_garage or (@is_rerouted and @step() is not :ask(_))
}

// All that the caller has to be told now, whether a question or the slip is showing.
pub fn Call.to_say(self) -> List<Directions> {
  claim result.has(:come_out) == (@is_called_out and not @has_danger())
  claim if result.has(:come_out) { result.first() == :come_out }

  // "Come out" takes the place of either way to say "stay out", and of nothing else.
  claim result.has(:stay_out_and_look)
    == (@directions() == :stay_out_and_look and not @is_called_out)
  claim result.has(:stay_out_after_skip) == (@ended_by_skipping_check() and not @is_called_out)
  claim every given: Directions {
    given is :come_out | :stay_out_and_look | :stay_out_after_skip
      or result.has(given) == (@directions() == given)
  }

  if @has_danger() { return [] }
  @with_call_out(if @ended_by_skipping_check() { :stay_out_after_skip } else { @directions() })
}

// This is the one place where "come out" gets into what's read.
fn Call.with_call_out(self, needed: Directions?) -> List<Directions> {
  if not @is_called_out {
    return if needed is some(given) { [given] } else { [] }
  }

  match needed {
    none | some(:stay_out_and_look | :stay_out_after_skip) => [:come_out]
    some(given) => [:come_out, given]
  }
}

// Skipping the garage's check leaves no card to say "stay out", so that's said above the slip.
fn Call.ended_by_skipping_check(self) -> Bool {
  @latest_answer() is :skip(from)
    and @observations[from..].has(garage_doubt)
    and @step() is :conclude(_)
}

// What the caller needs to hear to answer the question on the card. It's never "come out".
fn Call.directions(self) -> Directions? {
  claim result is not some(:come_out | :stay_out_after_skip)

  // A caller who can't tell whether the garage is safe is asked to stay out before each question
  // there, and nobody else is.
  claim (result is some(:stay_out_and_look | :back_but_stay_out))
    == (@is_asking_at(:garage) and @has_said(:garage_check, :cant_tell))

  // Nobody is invited in without having said that there's no danger there.
  claim if result is some(:step_in | :back_in) {
    @has_said(:garage_check, :no) and not @has_danger()
  }

  // The garage's check is always asked at the entrance, so only a correction finds anyone inside.
  claim (result == :to_garage) == (@step() == :ask(:garage_check))

  // A caller who follows a direction ends up where they can answer the question.
  claim if result is some(given) and @step() is :ask(asked) { leads_to(given) == @spot_for(asked) }

  // A caller who has to move is told where to go.
  claim if @last_answered() is some(last) {
    match last.place {
      :start => if @is_asking_at(:meter) { result == :to_meter }
      :meter => if @is_asking_at(:garage) {
        result is some(:to_garage | :back_in | :back_but_stay_out)
          or (result == :stay_out_and_look and @is_called_out and @last_directions == :come_out)
      }
      :garage => if @is_asking_at(:meter) { result == :back_to_meter }
    }
  }

  :ask(next) = @step() else return none
  last = @last_answered() else return :welcome
  match next.place {
    :start => none
    :meter => @way_to_meter(last)
    :garage => if next == :garage_check { :to_garage } else { @way_to_garage_sign(last) }
  }
}

fn Call.way_to_meter(self, last: Question) -> Directions? {
  match last.place {
    :start => :to_meter
    :meter => if @is_rerouted { :back_to_meter } else { none }
    :garage => :back_to_meter
  }
}

fn Call.way_to_garage_sign(self, last: Question) -> Directions? {
  is_in_doubt = @observations.has(garage_doubt)
  way_back: Directions = if is_in_doubt { :back_but_stay_out } else { :back_in }
  match (@is_coming_from_meter(last, way_back), is_in_doubt) {
    (true, _) => way_back
    (false, true) => :stay_out_and_look
    (false, false) => if last == :garage_check or @is_rerouted { :step_in } else { none }
  }
}

fn Call.is_coming_from_meter(self, last: Question, way_back: Directions) -> Bool {
  if last.place == :meter {
    // They answered there, but may since have been led into the garage and called out of it.
    not (@is_called_out and @last_directions == :come_out)
  } else {
    // They were sent there and have answered nothing since. The way back may be on the card
    // already.
    @is_rerouted and (@last_directions == :back_to_meter or @last_directions == way_back)
  }
}

// Whether the caller is taken to have followed the directions on the card, as they're read. If it
// needs none, the earlier ones stand.
spec fn Call.has_followed_card(self, earlier: Directions?) -> Bool {
  if @is_called_out and @directions() == :stay_out_and_look { return @last_directions == :come_out }
  @last_directions == (@directions() else earlier)
}

fn Call.note_directions(edit self) {
  claim @directions() == old @directions()
  claim @has_followed_card(old @last_directions)

  if @directions() is some(given) { @last_directions = @with_call_out(given).last() }
}

// An answer shows where the caller is, whatever came before it.
fn Call.direct_after_answer(edit self) {
  @is_rerouted = false
  @is_called_out = false
  @note_directions()
}

// A correction, the switch or Back may leave the caller wanted somewhere else.
fn Call.direct_after_change(edit self, wanted_before: Spot) {
  if @wanted_spot() != wanted_before { @is_rerouted = true }
  @note_directions()
}

// "Come out" is read wherever the caller is, but it doesn't fetch one from the meter. So it only
// moves one who's inside.
fn Call.call_out(edit self, is_inside: Bool) {
  proved require @observations.has(garage_doubt)

  @is_called_out = true
  if is_inside { @last_directions = :come_out }
}

fn Call.end_call_out(edit self) { @is_called_out = false }
