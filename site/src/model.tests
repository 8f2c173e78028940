// A slow model of the key, written from the tickets' words. It keeps every answer in the order
// given, and works all else out afresh. It shares only the table of signs with the code.
import ./call { Call }
import ./helpers { Press, apply, presses_for }
import ./questions { Answer, Question }
import ./sentences { stays_live }
import ./signs { presence }
import ./slip { Slip }
import ./slip_wording { notes_for_van, observation_rows }
import ./systems { System }

type Model {
  history: List<(Question, Answer)> = [],
  // How long the history was before each answer or skip.
  steps: List<Int> = [],
  // Whether a skip had the last word on each question.
  was_skipped: Map<Question, Bool> = Map(),
  is_on: Bool = false,
  is_ended: Bool = false,
  has_doubt: Bool = false,
}

fn counts_against(question: Question, answer: Answer, system: System) -> Bool {
  answer != :cant_tell
    and presence(question, system) == if answer == :yes { :absent } else { :present }
}

fn Model.said(self, question: Question) -> List<Answer> {
  @history.filter(it => it.0 == question).map(it => it.1)
}

fn Model.latest(self, question: Question) -> Answer { @said(question).last() else :cant_tell }

fn Model.rows(self) -> List<Question> {
  var rows = List<Question>()
  for (question, _) in @history {
    if not rows.has(question) { rows.push(question) }
  }

  rows
}

fn Model.against(self, system: System) -> List<Question> {
  @rows().filter(row => counts_against(row, @latest(row), system))
}

fn Model.types_within(self, answers: Int) -> List<System> {
  System.all.filter(system => @against(system).size <= answers)
}

fn Model.lone(self) -> List<Question> {
  reasons = System.all.map(system => @against(system))
  @rows().filter(row => reasons.any(it => it == [row]))
}

fn Model.has_danger(self) -> Bool {
  @latest(:first_check) == :yes or @latest(:garage_check) == :yes
}

fn Model.next(self) -> Question? {
  if @history.is_empty() { return :first_check }
  if @types_within(0).is_empty() {
    if not @is_on { return none }
    return try @lone().last_where(row => @said(row).size == 1)
  }

  pool = @types_within(if @is_on { 1 } else { 0 })
  for sign in Question.all {
    hits = Answer.all.map(answer => pool.count(system => counts_against(sign, answer, system)))
    if @said(sign).is_empty() and hits.any(count => 0 < count < pool.size) {
      return if sign.place == :garage and @said(:garage_check).is_empty() {
        :garage_check
      } else {
        sign
      }
    }
  }

  none
}

fn Model.asking(self) -> Question? {
  if @is_ended or @has_danger() { none } else { @next() }
}

fn Model.answer(edit self, answer: Answer) {
  question = @asking() else return
  @steps.push(@history.size)
  @history.push((question, answer))
  @was_skipped[question] = false
}

fn Model.skip_place(edit self) {
  shown = @asking() else return
  if @history.is_empty() or not @said(shown).is_empty() { return }
  @steps.push(@history.size)
  while @asking() is some(question) and question.place == shown.place {
    @history.push((question, :cant_tell))
    @was_skipped[question] = true
  }
}

fn Model.correct(edit self, question: Question, answer: Answer) {
  at = @history.find_last_where(it => it.0 == question) else return
  @history[at] = (question, answer)
  if answer is :yes | :no { @was_skipped[question] = false }
}

fn Model.apply(edit self, press: Press) {
  if @has_danger() { return }
  rows = @rows()
  match press {
    :answer(answer) => @answer(answer)
    :skip_place => @skip_place()
    :correct(row, answer) => if not rows.is_empty() { @correct(rows[Int(row) % rows.size], answer) }
    :recheck(is_safe) => @correct(:garage_check, if is_safe { :no } else { :cant_tell })
    :back => if @is_ended { @is_ended = false } else { @history.truncate(@steps.pop() else 0) }
    :end => @is_ended = true
    :turn_switch => @is_on = not @is_on
  }

  if @next() is none { @is_ended = false }
  if @said(:garage_check) is [given] { @has_doubt = given == :cant_tell }
}

fn Model.stamp(self) -> Text {
  match (@types_within(0).size, @types_within(1).size) {
    (0, _) => "Recheck"
    (1, 1) => "Confirmed"
    (1, _) => "Identified"
    else => "Not settled"
  }
}

fn Model.cell(self, question: Question) -> Text {
  match @said(question) {
    [first, second] if first == second => "{second.label} (asked twice)"
    [first, second] => "{second.label} (first said {first.label})"
    _ if @was_skipped.get(question) == true => "Can't tell (skipped)"
    else => @latest(question).label
  }
}

fn expect_same(call: Call, model: Model) {
  asked: Question? = if call.step() is :ask(question) { question } else { none }
  expect asked == model.asking() and call.has_danger() == model.has_danger()
  if model.has_danger() { return }

  slip = Slip.of(call)
  expect slip.outcome.stamp == model.stamp()
  var rows = model.rows()
  if model.has_doubt and not rows.has(:garage_check) { rows.push(:garage_check) }
  expect observation_rows(slip).map(row => "{row.subject}: {row.answer_on_form()}")
    == rows.map(row => "{row.subject}: {model.cell(row)}")

  notes = notes_for_van(slip)
  lone = model.lone().map(row => "{row.subject} ({model.latest(row).name})")
  expect (notes.last() == "Rests on a single answer: {lone.join("; ")}.")
    == (model.stamp() == "Identified")
  expect notes.has(stays_live)
    == (model.stamp() == "Recheck" or model.types_within(1).any(it => it.backup != :no_backup))
}

type Presses = List<Press> where it.size <= 30

test "the key and its slip agree with the model, whatever is pressed" (presses: Presses) {
  var call = Call(), model = Model {}
  for press in presses_for(each("n", "*n", "*nnyyyny", "*nnyyynnnyyy", "ncccccccccccc*"))
      + presses {
    apply(edit call, press)
    model.apply(press)
    expect_same(call, model)
  }
}

// These begin with a skip before a second look, one after it, and two at the same place.
test "they agree about skips too, and as Back undoes the whole call" (presses: Presses) {
  clash: List<Press> = [:correct(1, :no), :correct(6, :yes)]
  opening = each(
    presses_for("*ns") + clash + presses_for("cs"),
    presses_for("*nnyyynyyys"),
    presses_for("nyns*s"),
    presses_for("nsns"),
    presses_for("nss") + [Press.back],
  )
  var call = Call(), model = Model {}
  for press in opening + presses + List.filled(30, Press.back) {
    apply(edit call, press)
    model.apply(press)
    expect_same(call, model)
  }
}
