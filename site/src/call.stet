// One call, as it's saved, and what has been said in it. The files in call/ are parts of this
// module, and have the rules for what comes next and for each change.
import json { Json }
import ./evidence {
  Observation, Verdict, could_double_check, could_narrow, fits, fits_or_is_close, is_close,
  is_useful_among, verdict, with_replaced,
}
import ./questions { Answer, Directions, Place, Question }
import ./systems { System }

part call/next_step, call/directions, call/changes, call/skipping, call/back, call/lemmas

pub const garage_doubt = Observation { question: :garage_check, answer: :cant_tell }

// A sign that was asked about again. Its new answer is among the call's observations.
pub data SecondLook {
  first: Observation,
  // How many observations there were, which tells a step back when this one's turn has come.
  answer_count: Int,
}

// The observations that one skip added, as the range from..to.
data Skip { from: Int, to: Int }

pub type Call {
  pub readonly observations: List<Observation> = [],
  // The caller mentioned danger without being asked.
  is_alarm_raised: Bool = false,
  // The dispatcher stopped while there were still questions to ask.
  pub readonly is_cut_short: Bool = false,
  // Since the latest answer, a correction, the switch or a step back has changed where the caller
  // has to be. So the answers no longer show where they are.
  is_rerouted: Bool = false,
  // A step back took away "Can't tell" at the garage's check, which hasn't been answered since.
  pub readonly is_doubt_taken_back: Bool = false,
  // The latest directions that were shown, which the caller is taken to have followed.
  last_directions: Directions? = none,
  // A correction put the garage in doubt, and the words to come out haven't gone yet.
  is_called_out: Bool = false,
  pub readonly is_double_checking: Bool = false,
  // These are in the order in which they were answered.
  pub readonly second_looks: List<SecondLook> = [],
  skips: List<Skip> = [],
  // The questions whose "Can't tell" on the slip came from a skip, and has never been changed.
  pub readonly skipped: List<Question> = [],
}
  // No question has two answers.
  // allow(slow-guard): there are only fourteen questions, so a longer list repeats one early on.
  claim every later in 0..@observations.size {
    every earlier in 0..later {
      @observations[earlier].question != @observations[later].question
    }
  }
  claim if @is_doubt_taken_back { @observations.all(seen => seen.question != :garage_check) }
  claim if @is_called_out { @observations.has(garage_doubt) }
  claim @second_looks.all(look => not look.first.question.is_safety_check())
  claim @second_looks.all(look => look.answer_count <= @observations.size)
  // Skips are in order, and no other step comes in the middle of one.
  claim @skips.all(run => 0 <= run.from < run.to <= @observations.size)
  // allow(slow-guard): each skip has its own answers, so a list of over fourteen fails early on.
  claim every later in 0..@skips.size {
    every earlier in 0..later { @skips[earlier].to <= @skips[later].from }
  }
  // allow(slow-guard): there are at most fourteen skips.
  claim every run in @skips {
    every look in @second_looks { look.answer_count <= run.from or run.to <= look.answer_count }
  }
  // Only "Can't tell" is ever marked as skipped.
  // allow(slow-guard): there are at most fourteen observations.
  claim every question in @skipped {
    @observations.has(Observation { question, answer: :cant_tell })
      or (question == :garage_check and @is_doubt_taken_back)
  }

pub Call is Json

pub fn Call.new(is_double_checking: Bool = false) -> Call { Call { is_double_checking } }

pub fn Call.is_blank(self) -> Bool {
  @on_record().is_empty() and not @is_alarm_raised and not @is_cut_short
}

pub fn Call.has_answered(self, question: Question) -> Bool {
  @observations.any(seen => seen.question == question)
}

pub spec fn Call.has_said(self, question: Question, answer: Answer) -> Bool {
  any seen in @observations { seen.question == question and seen.answer == answer }
}

// What the caller said at first, if the question has had a second look.
pub fn Call.first_answer(self, question: Question) -> Answer? {
  claim (result is none) == @second_looks.all(look => look.first.question != question)

  @second_looks.first_where(look => look.first.question == question)?.first.answer
}

pub fn Call.has_danger(self) -> Bool {
  claim result
    == (@is_alarm_raised or @has_said(:first_check, :yes) or @has_said(:garage_check, :yes))

  @is_alarm_raised or @observations.any(seen => seen.reports_danger())
}

// Whether the caller's latest answer to the garage's check was "Can't tell".
pub spec fn Call.has_doubt(self) -> Bool {
  @has_said(:garage_check, :cant_tell) or @is_doubt_taken_back
}

// What the slip records: the answers so far, and then any doubt that has outlasted its answer.
pub fn Call.on_record(self) -> List<Observation> {
  if @is_doubt_taken_back { @observations + [garage_doubt] } else { @observations }
}

pub fn Call.has_a_fit(self) -> Bool { System.all.any(system => fits(system, @observations)) }
