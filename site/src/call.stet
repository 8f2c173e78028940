// One call: what has been answered so far, and what comes next.
import json { Json }
import ./evidence {
  Observation, Verdict, could_double_check, could_narrow, fits, is_close, is_useful_among, verdict,
  with_replaced,
}
import ./promises { nobody_walks_back }
import ./questions { Answer, Directions, Place, Question, Spot, leads_to }
import ./systems { System }

pub const garage_doubt = Observation { question: :garage_check, answer: :cant_tell }

// A sign that was asked about again. Its new answer is among the call's observations.
pub data SecondLook {
  first: Observation,
  // How many observations there were, which tells a step back when this one's turn has come.
  answer_count: Int,
}

// The observations that one skip added, as the range from..to.
data Skip { from: Int, to: Int }

pub type Call {
  pub readonly observations: List<Observation> = [],
  // The caller mentioned danger without being asked.
  is_alarm_raised: Bool = false,
  // The dispatcher stopped while there were still questions to ask.
  pub readonly is_cut_short: Bool = false,
  // Since the latest answer, a correction or a step back has changed where the caller has to be. So
  // the answers no longer show where they are.
  is_rerouted: Bool = false,
  // A step back took away "Can't tell" at the garage's check, which hasn't been answered since.
  pub readonly is_doubt_taken_back: Bool = false,
  // The latest directions that were shown, which the caller is taken to have followed.
  last_directions: Directions? = none,
  // A correction put the garage in doubt, and the words to come out haven't gone yet.
  is_called_out: Bool = false,
  pub readonly is_double_checking: Bool = false,
  // These are in the order in which they were answered.
  pub readonly second_looks: List<SecondLook> = [],
  skips: List<Skip> = [],
  // The questions whose "Can't tell" on the slip came from a skip, and has never been changed.
  pub readonly skipped: List<Question> = [],
}
  // No question has two answers.
  // allow(slow-guard): there are only fourteen questions, so a longer list repeats one early on.
  claim every later in 0..@observations.size {
    every earlier in 0..later {
      @observations[earlier].question != @observations[later].question
    }
  }
  claim if @is_doubt_taken_back { @observations.all(seen => seen.question != :garage_check) }
  claim if @is_called_out { @observations.has(garage_doubt) }
  claim @second_looks.all(look => not look.first.question.is_safety_check())
  claim @second_looks.all(look => look.answer_count <= @observations.size)
  // Skips are in order, and no other step comes in the middle of one.
  claim @skips.all(run => 0 <= run.from < run.to <= @observations.size)
  // allow(slow-guard): each skip has its own answers, so a list of over fourteen fails early on.
  claim every later in 0..@skips.size {
    every earlier in 0..later { @skips[earlier].to <= @skips[later].from }
  }
  // allow(slow-guard): there are at most fourteen skips.
  claim every run in @skips {
    every look in @second_looks { look.answer_count <= run.from or run.to <= look.answer_count }
  }
  // Only "Can't tell" is ever marked as skipped.
  // allow(slow-guard): there are at most fourteen observations.
  claim every question in @skipped {
    @observations.has(Observation { question, answer: :cant_tell })
      or (question == :garage_check and @is_doubt_taken_back)
  }

pub Call is Json

pub type Step = ask(Question) | conclude(Verdict) | get_away

pub fn Call.new(is_double_checking: Bool = false) -> Call { Call { is_double_checking } }

pub fn Call.is_blank(self) -> Bool {
  @on_record().is_empty() and not @is_alarm_raised and not @is_cut_short
}

pub fn Call.has_answered(self, question: Question) -> Bool {
  @observations.any(seen => seen.question == question)
}

// What the caller said at first, if the question has had a second look.
pub fn Call.first_answer(self, question: Question) -> Answer? {
  claim (result is none) == @second_looks.all(look => look.first.question != question)

  @second_looks.first_where(look => look.first.question == question)?.first.answer
}

// The position of the latest answer among the second looks, if it was one.
fn Call.latest_look(self) -> Int? {
  @second_looks.find_last_where(look => look.answer_count == @observations.size)
}

// The skip that gave the latest answer, if one did.
fn Call.latest_skip(self) -> Skip? {
  last = try @skips.last()
  if last.to == @observations.size and @latest_look() is none { last } else { none }
}

fn Call.last_answered(self) -> Question? {
  if @latest_look() is some(at) { return @second_looks[at].first.question }
  @observations.last()?.question
}

pub fn Call.has_danger(self) -> Bool {
  claim result
    == (@is_alarm_raised or @has_said(:first_check, :yes) or @has_said(:garage_check, :yes))

  @is_alarm_raised or @observations.any(seen => seen.reports_danger())
}

// Whether the caller's latest answer to the garage's check was "Can't tell".
pub spec fn Call.has_doubt(self) -> Bool {
  @has_said(:garage_check, :cant_tell) or @is_doubt_taken_back
}

// What the slip records: the answers so far, and then any doubt that has outlasted its answer.
pub fn Call.on_record(self) -> List<Observation> {
  if @is_doubt_taken_back { @observations + [garage_doubt] } else { @observations }
}

pub fn Call.has_a_fit(self) -> Bool { System.all.any(system => fits(system, @observations)) }

// Whether a sign hasn't been asked about, and could help in the way that the switch calls for.
pub spec fn Call.wants_sign(self, question: Question) -> Bool {
  not @has_answered(question)
    and if @is_double_checking {
      @has_a_fit() and could_double_check(question, @observations)
    } else {
      could_narrow(question, @observations)
    }
}

pub spec fn Call.wants_second_look(self, seen: Observation) -> Bool {
  @is_double_checking
    and not @has_a_fit()
    and seen.is_lone(@observations)
    and @first_answer(seen.question) is none
}

fn Call.next_second_look(self) -> Question? {
  claim (result is none) == every seen in @observations { not @wants_second_look(seen) }

  // They go from the bottom of the answers upward.
  claim if result is some(question) {
    any at, seen in @observations {
      seen.question == question
        and @wants_second_look(seen)
        and every below in at + 1..@observations.size {
          not @wants_second_look(@observations[below])
        }
    }
  }

  if not @is_double_checking or @has_a_fit() { return none }
  at = try @observations.find_last_where(
    seen => seen.is_lone(@observations) and @first_answer(seen.question) is none
  )
  @observations[at].question
}

fn Call.is_worth_asking(self, question: Question) -> Bool {
  claim result == (@wants_sign(question) or @next_second_look() == question)

  if @has_answered(question) { return @next_second_look() == question }
  if not @is_double_checking { return is_useful_among(:fitting, question, @observations) }
  @has_a_fit() and is_useful_among(:fitting_or_close, question, @observations)
}

fn Call.needs_garage(self) -> Bool {
  Question.all.any(question => question.place == :garage and @is_worth_asking(question))
}

fn Call.is_due(self, question: Question) -> Bool {
  match question {
    :first_check => not @has_answered(question)
    :garage_check => not @has_answered(question) and @needs_garage()
    else => @is_worth_asking(question)
  }
}

fn Call.next_question(self) -> Question? { Question.all.first_where(question => @is_due(question)) }

pub fn Call.step(self) -> Step {
  claim (result == :get_away) == @has_danger()
  claim if result is :conclude(found) { found == verdict(@observations) }

  // Only a second look repeats a question, and only a safety check is asked though it can't help.
  claim if result is :ask(asked) {
    if @has_answered(asked) {
      @next_second_look() == asked and not asked.is_safety_check()
    } else {
      asked.is_safety_check() or @wants_sign(asked)
    }
  }

  // Nothing is asked at the garage while something useful is left at the meter.
  claim if result is :ask(asked) and asked.place == :garage {
    every other: Question { other.place != :meter or not @wants_sign(other) }
  }

  // A safety check comes before everything else, and another before any sign in the garage.
  claim if result is :ask(asked) { asked == :first_check or @has_answered(:first_check) }
  claim if result is :ask(asked) and asked.place == :garage {
    asked == :garage_check or @has_answered(:garage_check)
  }

  // The key doesn't give up by itself while a question could still help.
  claim if result is :conclude(_) and not @is_cut_short {
    @next_second_look() is none and every other: Question { not @wants_sign(other) }
  }

  if @has_danger() { return :get_away }
  if not @is_cut_short and @next_question() is some(next) { return :ask(next) }
  :conclude(verdict(@observations))
}

pub fn Call.is_second_look(self) -> Bool { @step() is :ask(question) and @has_answered(question) }

pub spec fn Call.has_said(self, question: Question, answer: Answer) -> Bool {
  any seen in @observations { seen.question == question and seen.answer == answer }
}

spec fn Call.is_asking_at(self, place: Place) -> Bool {
  @step() is :ask(question) and question.place == place
}

// Where the caller has to stand to answer a question.
fn Call.spot_for(self, question: Question) -> Spot {
  claim (result == :in_garage) == (question.place == :garage and @has_said(:garage_check, :no))

  is_garage_safe = @observations.has(Observation { question: :garage_check, answer: :no })
  match question.place {
    :start => :anywhere
    :meter => :by_meter
    :garage => if is_garage_safe { :in_garage } else { :at_entrance }
  }
}

// Where the caller is wanted. Once there's nothing left to ask, that's where they last answered.
fn Call.spot(self) -> Spot {
  if @next_question() is some(next) { return @spot_for(next) }
  if @last_answered() is some(last) { @spot_for(last) } else { :anywhere }
}

// Whether the last directions put the caller in the garage. An older save doesn't have them, so its
// answers decide, and if they can't, the caller counts as inside.
fn Call.is_inside(self) -> Bool {
  if @last_directions is some(given) { return leads_to(given) == :in_garage }
  @spot() == :in_garage or (@is_rerouted and @step() is not :ask(_))
}

// Skipping the garage's check leaves no card to say "stay out", so that's said above the slip.
fn Call.is_kept_out(self) -> Bool {
  @latest_skip() is some(latest)
    and @observations[latest.from..].has(garage_doubt)
    and @step() is :conclude(_)
    and not @is_called_out
}

// All that the caller has to be told now, whether a question or the slip is showing.
pub fn Call.to_say(self) -> List<Directions> {
  claim result.has(:come_out) == (@is_called_out and not @has_danger())
  claim if result.has(:come_out) { result.first() == :come_out and not result.has(:stay_out) }
  claim result.has(:keep_out) == @is_kept_out()
  claim every given: Directions {
    given is :come_out | :keep_out or result.has(given) == (@directions() == given)
  }

  var said = List<Directions>()
  if @is_called_out and not @has_danger() { said.push(:come_out) }
  if @is_kept_out() { said.push(:keep_out) }
  if @directions() is some(given) and given != :come_out { said.push(given) }
  said
}

// The directions that go with the question that's being asked.
fn Call.directions(self) -> Directions? {
  // A caller who can't tell whether the garage is safe is asked to stay out before each question
  // there, and nobody else is.
  claim (result is some(:stay_out | :back_but_stay_out | :come_out))
    == (@is_asking_at(:garage) and @has_said(:garage_check, :cant_tell))

  claim if result == :come_out { @is_called_out }

  // Nobody is invited in without having said that there's no danger there.
  claim if result is some(:step_in | :back_in) {
    @has_said(:garage_check, :no) and not @has_danger()
  }

  // The garage's check is always asked at the entrance, so only a correction finds anyone inside.
  claim (result == :to_garage) == (@step() == :ask(:garage_check))

  // A caller who follows a direction ends up where they can answer the question.
  claim if result is some(given) and @step() is :ask(asked) { leads_to(given) == @spot_for(asked) }

  // A caller who has to move is told where to go.
  claim if @last_answered() is some(last) {
    match last.place {
      :start => if @is_asking_at(:meter) { result == :to_meter }
      :meter => if @is_asking_at(:garage) {
        result is some(:to_garage | :back_in | :back_but_stay_out)
          or (result == :come_out and @last_directions == :come_out)
      }
      :garage => if @is_asking_at(:meter) { result == :back_to_meter }
    }
  }

  :ask(next) = @step() else return none
  last = @last_answered() else return :welcome
  is_garage_in_doubt = @observations.has(garage_doubt)
  way_back: Directions = if is_garage_in_doubt { :back_but_stay_out } else { :back_in }
  match (last.place, next.place) {
    (:start, :meter) => :to_meter
    (:garage, :meter) => :back_to_meter
    (:meter, :meter) if @is_rerouted => :back_to_meter
    (_, :garage) if next == :garage_check => :to_garage
    (_, :garage) if @is_called_out and @last_directions == :come_out => :come_out
    (:meter, :garage) => way_back

    // The caller was sent to the meter, and is wanted back before they've answered anything there.
    (_, :garage)
      if @is_rerouted and (@last_directions == :back_to_meter or @last_directions == way_back) =>
        way_back
    (_, :garage) if is_garage_in_doubt => if @is_called_out { :come_out } else { :stay_out }
    (_, :garage) if last == :garage_check or @is_rerouted => :step_in
    else => none
  }
}

fn Call.note_directions(edit self) {
  claim @directions() == old @directions()

  if @directions() is some(given) { @last_directions = given }
}

// What the answers so far would be, once this one had been given.
pub fn Call.observations_after(self, given: Observation) -> List<Observation> {
  if @has_answered(given.question) {
    with_replaced(@observations, given)
  } else {
    @observations + [given]
  }
}

// Answers the question that's being asked, if there is one.
pub fn Call.answer(edit self, answer: Answer) {
  claim match (old self).step() {
    :ask(question) if old @has_answered(question) =>
      @observations == with_replaced(old @observations, Observation { question, answer })
    :ask(question) => @observations == old @observations + [Observation { question, answer }]
    else => identical(self, old self)
  }

  // A second look is recorded with the answer that it replaced, so there's never a third.
  claim if (old self).step() is :ask(question) and old @has_answered(question) {
    any first in old @observations {
      first.question == question
        and @second_looks
          == old @second_looks + [SecondLook { first, answer_count: @observations.size }]
    }
  } else {
    @second_looks == old @second_looks
  }

  claim @skips == old @skips
  claim every marked: Question {
    @skipped.has(marked) == ((old @skipped).has(marked) and (old self).step() != :ask(marked))
  }

  claim if (old self).step() is :ask(question) { @last_answered() == question }
  claim @is_cut_short == old @is_cut_short and @is_double_checking == old @is_double_checking
  claim @has_doubt()
    == if (old self).step() == :ask(:garage_check) {
      answer == :cant_tell
    } else {
      old @has_doubt()
    }

  claim if answer == :cant_tell {
    every system: System {
      if fits(system, old @observations) {
        fits(system, @observations)
      } else {
        old @is_second_look() or not fits(system, @observations)
      }
    }
  }

  claim old @has_danger()
    or (@step() == :get_away)
      == (answer == :yes and (old self).step() is :ask(:first_check | :garage_check))

  // Doubt at the garage's entrance is met at once, so the call can't run out before it's said.
  claim if answer == :cant_tell and (old self).step() == :ask(:garage_check) {
    @directions() == :stay_out
  }

  claim if (old self).step() is :ask(_) {
    not @is_called_out and @last_directions == (@directions() else old @last_directions)
  }

  :ask(question) = @step() else return
  answered = @observations_after(Observation { question, answer })
  if @observations.first_where(seen => seen.question == question) is some(first) {
    @second_looks.push(SecondLook { first, answer_count: @observations.size })
  }

  @observations = answered
  @skipped.retain(marked => marked != question)
  @is_rerouted = false
  if question == :garage_check { @is_doubt_taken_back = false }
  @is_called_out = false
  @note_directions()

  prove @last_answered() == question
  prove question != :garage_check or answer == :yes or @is_asking_at(:garage) by {
    if question == :garage_check { garage_is_still_needed(old self, self, answer) }
  }
}

// The garage's check rules nothing out, so the sign that it was asked for is still needed.
proof fn garage_is_still_needed(before: Call, after: Call, answer: Answer) {
  require after.observations
    == before.observations + [Observation { question: :garage_check, answer }]
  require after.is_double_checking == before.is_double_checking
  require after.second_looks == before.second_looks
  require before.step() == :ask(:garage_check)
  claim after.has_danger() or after.is_cut_short or after.is_asking_at(:garage)

  spec earlier = before.observations
  spec later = after.observations
  prove every system: System { fits(system, later) == fits(system, earlier) }
  prove every system: System { is_close(system, later) == is_close(system, earlier) }
  prove after.has_a_fit() == before.has_a_fit()
  prove every sign: Question { could_narrow(sign, later) == could_narrow(sign, earlier) }
  prove every sign: Question {
    could_double_check(sign, later) == could_double_check(sign, earlier)
  }

  prove every sign: Question { after.wants_sign(sign) == before.wants_sign(sign) }
  prove every seen in later {
    after.wants_second_look(seen) == before.wants_second_look(seen)
  }

  prove after.next_second_look() == before.next_second_look()
  prove every sign: Question { after.is_worth_asking(sign) == before.is_worth_asking(sign) }
  prove before.needs_garage() and after.needs_garage()
}

pub fn Call.place_to_skip(self) -> Place? {
  claim every place: Place {
    (result == place) == (place != :start and @is_asking_at(place) and not @is_second_look())
  }

  :ask(question) = @step() else return none
  if question.place == :start or @has_answered(question) { none } else { question.place }
}

// Answers "Can't tell" to all that the key would go on to ask at this place.
pub fn Call.skip_place(edit self) {
  spec count = old @observations.size
  claim if (old self).place_to_skip() is none { identical(self, old self) }

  // It changes no earlier answer, and rules out no type.
  claim @observations.size >= count and @observations[..count] == old @observations
  claim every system: System {
    fits(system, @observations) == fits(system, old @observations)
  }

  // It begins with the question on the card, and goes on until the key is done with the place.
  claim if (old self).place_to_skip() is some(left) {
    @latest_skip() == Skip { from: count, to: @observations.size }
      and (old self).step() == :ask(@observations[count].question)
      and @place_to_skip() != left
  }

  claim every seen in @observations[count..] {
    seen.answer == :cant_tell and (old self).place_to_skip() == seen.question.place
  }

  claim every marked: Question {
    @skipped.has(marked)
      == ((old @skipped).has(marked) or (@has_answered(marked) and not old @has_answered(marked)))
  }

  claim @has_danger() == old @has_danger() and @is_cut_short == old @is_cut_short
  claim @second_looks == old @second_looks and @is_double_checking == old @is_double_checking

  // Skipping the garage's check is a doubt like any other, and is met at once.
  claim @has_doubt() == (old @has_doubt() or (old self).step() == :ask(:garage_check))
  claim if (old self).step() == :ask(:garage_check) {
    @to_say().has(:keep_out) or @directions() is some(:stay_out | :back_but_stay_out)
  }

  claim if (old self).place_to_skip() is not none { not @is_called_out }

  place = @place_to_skip() else return
  from = @observations.size
  while @place_to_skip() == place {
    invariant @observations.size >= from and @observations[..from] == old @observations
    invariant every at in from..@observations.size {
      @observations[at].answer == :cant_tell and @observations[at].question.place == place
    }

    invariant if @observations.size == from {
      identical(self, old self)
    } else {
      (old self).step() == :ask(@observations[from].question) and not @is_called_out
    }

    invariant every system: System {
      fits(system, @observations) == fits(system, old @observations)
    }

    invariant every system: System {
      is_close(system, @observations) == is_close(system, old @observations)
    }

    invariant @skips == old @skips and @second_looks == old @second_looks
    invariant @is_double_checking == old @is_double_checking
      and not @is_cut_short
      and not @has_danger()
    invariant @has_doubt()
      == (old @has_doubt()
        or (@observations.size > from and (old self).step() == :ask(:garage_check)))
    invariant every marked: Question {
      @skipped.has(marked) == (old @skipped).has(marked)
        or (@has_answered(marked) and not old @has_answered(marked))
    }

    invariant if place == :garage and @step() is :ask(next) { next.place == :garage }

    spec before = self
    @answer(:cant_tell)
    prove if place == :garage and @step() is :ask(next) { next.place == :garage } by {
      if before.step() != :ask(:garage_check) { nobody_walks_back(before, self, :cant_tell) }
    }
  }

  spec answered = self
  @skips.push(Skip { from, to: @observations.size })
  @skipped += @observations[from..].map(seen => seen.question)

  proof same_answers_same_step(answered, self)
  prove every marked: Question {
    @observations[from..].map(seen => seen.question).has(marked)
      == (@has_answered(marked) and not old @has_answered(marked))
  }

  prove if (old self).step() == :ask(:garage_check) { @observations[from..][0] == garage_doubt }
  prove if (old self).step() == :ask(:garage_check) { @observations[from..].has(garage_doubt) }
  prove if (old self).step() == :ask(:garage_check) { @has_said(:garage_check, :cant_tell) }
  prove if (old self).step() == :ask(:garage_check) { @is_kept_out() or @is_asking_at(:garage) }
}

// What comes next doesn't depend on which answers were skipped, or on what the caller was told.
pub proof fn same_answers_same_step(one: Call, other: Call) {
  require one.observations == other.observations and one.second_looks == other.second_looks
  require one.is_double_checking == other.is_double_checking
  require one.is_cut_short == other.is_cut_short and one.has_danger() == other.has_danger()
  claim one.step() == other.step()
}

// Changes an earlier answer. The others stay, so that the caller needn't walk round again.
pub fn Call.correct(edit self, question: Question, answer: Answer) {
  claim if old @has_danger() { identical(self, old self) }

  claim @second_looks == old @second_looks and @is_double_checking == old @is_double_checking

  claim @skips == old @skips
  claim old @has_danger() or every marked: Question {
    is_changed = marked == question and answer != :cant_tell and old @has_answered(question)
    @skipped.has(marked) == ((old @skipped).has(marked) and not is_changed)
  }

  // That one answer changes, and every other keeps its place.
  claim @observations.size == old @observations.size
  claim old @has_danger() or every at in 0..@observations.size {
    was = (old @observations)[at]
    @observations[at]
      == if was.question == question { Observation { question, answer } } else { was }
  }

  claim old @has_danger()
    or (@step() == :get_away)
      == (answer == :yes and question.is_safety_check() and old @has_answered(question))

  spec is_rechecked =
    question == :garage_check and old @has_answered(question) and not old @has_danger()
  claim @has_doubt() == if is_rechecked { answer == :cant_tell } else { old @has_doubt() }

  // When the garage comes into doubt, the caller is told to come out before anything else, wherever
  // they were last sent. No other correction brings those words, and only another answer to that
  // check ends them.
  spec is_new_doubt = is_rechecked and answer == :cant_tell and not old @has_doubt()
  claim if is_new_doubt { @to_say().first() == :come_out }
  claim is_new_doubt or @is_called_out == (old @is_called_out and @has_doubt())
  claim if old @has_answered(question) and not old @has_danger() {
    if is_new_doubt and old @is_inside() {
      not @is_inside()
    } else {
      @last_directions == (@directions() else old @last_directions)
    }
  }

  // It doesn't end a call early, or bring up a question in one that was.
  claim if old @is_cut_short { @step() is not :ask(_) } else { not @is_cut_short }

  if @has_danger() { return }
  position = @observations.find_where(seen => seen.question == question) else return
  spot_before = @spot()
  if question == :garage_check and answer != @observations[position].answer {
    // "Come out" doesn't fetch a caller from the meter, so it only moves one who's inside.
    if answer == :cant_tell and @is_inside() { @last_directions = :come_out }
    @is_called_out = answer == :cant_tell
  }

  @observations[position].answer = answer
  if answer != :cant_tell { @skipped.retain(marked => marked != question) }
  @replan(spot_before)

  prove if is_new_doubt { @directions() is not some(:step_in | :back_in) }
}

// This works as a correction does, though it changes no answer.
pub fn Call.set_double_checking(edit self, is_on: Bool) {
  claim if old @has_danger() { identical(self, old self) } else { @is_double_checking == is_on }
  claim @observations == old @observations and @second_looks == old @second_looks
  claim @has_danger() == old @has_danger()
  claim @has_doubt() == old @has_doubt() and @is_called_out == old @is_called_out
  claim @last_directions == (@directions() else old @last_directions)
  claim if old @is_cut_short { @step() is not :ask(_) } else { not @is_cut_short }

  if @has_danger() { return }
  spot_before = @spot()
  @is_double_checking = is_on
  @replan(spot_before)
}

// Follows a change to what has to be asked, other than by an answer or a step back.
fn Call.replan(edit self, spot_before: Spot) {
  if @spot() != spot_before { @is_rerouted = true }

  // The change may have settled a call that was cut short, which leaves nothing to resume.
  if @next_question() is none { @is_cut_short = false }
  @note_directions()
}

pub fn Call.can_go_back(self) -> Bool {
  not @has_danger() and (@is_cut_short or not @observations.is_empty())
}

// Resumes a call that was cut short, or else takes back the latest answer or skip.
pub fn Call.go_back(edit self) {
  claim if old @has_danger() { identical(self, old self) }
  claim @has_danger() == old @has_danger()
  claim @has_doubt() == old @has_doubt()
  claim old @has_danger() or not @is_cut_short
  claim @is_double_checking == old @is_double_checking
  claim if old @has_danger() or old @is_cut_short or old @observations.is_empty() {
    @observations == old @observations and @second_looks == old @second_looks
  } else if (old self).latest_look() is some(at) {
    @observations == with_replaced(old @observations, (old @second_looks)[at].first)
      and @second_looks == (old @second_looks)[..at] + (old @second_looks)[at + 1..]
  } else if (old self).latest_skip() is some(latest) {
    @observations == (old @observations)[..latest.from] and @second_looks == old @second_looks
  } else {
    @observations == (old @observations)[..old @observations.size - 1]
      and @second_looks == old @second_looks
  }

  claim every marked in @skipped { (old @skipped).has(marked) }
  claim if old @can_go_back() {
    not @is_called_out and @last_directions == (@directions() else old @last_directions)
  }

  if not @can_go_back() { return }
  spot_before = @spot()
  @is_called_out = false
  if @is_cut_short {
    @is_cut_short = false
  } else if @latest_look() is some(at) {
    @observations = with_replaced(@observations, @second_looks.remove(at).first)
  } else if @latest_skip() is some(latest) {
    if @observations[latest.from..].has(garage_doubt) { @is_doubt_taken_back = true }
    @observations.truncate(latest.from)
    _ = @skips.pop()
  } else {
    taken_back = @observations.pop()
    if taken_back == garage_doubt { @is_doubt_taken_back = true }
  }

  // A mark goes with its row on the slip, so a doubt that outlasts its answer keeps one.
  @skipped = @skipped.filter(
    question => @observations.has(Observation { question, answer: :cant_tell })
      or (question == :garage_check and @is_doubt_taken_back)
  )
  if @spot() != spot_before { @is_rerouted = true }
  @note_directions()
}

pub fn Call.cut_short(edit self) {
  claim if old @has_danger() { identical(self, old self) }
  claim @observations == old @observations
  claim @has_doubt() == old @has_doubt()
  claim @is_called_out == old @is_called_out and @last_directions == old @last_directions
  claim old @has_danger() or @step() == :conclude(verdict(@observations))
  claim @is_cut_short == (old @is_cut_short or (old self).step() is :ask(_))

  if @step() is :ask(_) { @is_cut_short = true }
}

pub fn Call.report_danger(edit self) {
  claim @step() == :get_away
  claim @observations == old @observations
  claim @has_doubt() == old @has_doubt()

  @is_alarm_raised = true
}
