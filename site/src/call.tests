import ./helpers { Press, apply, call_with, presses_for }
import ./signs { presence }
import ./slip { Slip }
import ./slip_wording { doubt_note, notes_for_van, observation_rows }

fn asked(call: Call) -> List<Question> { call.observations.map(seen => seen.question) }

test "a call that's settled at the meter never goes to the garage" {
  call = call_with("nny")
  expect asked(call) == [:first_check, :solar_label, :gateway]
  expect call.step() == :conclude(:identified(:c3))
}

test "a caller who can tell nothing is asked everything, and no type is named" {
  call = call_with("c".repeat(20))
  expect asked(call) == Question.all
  expect call.step() == :conclude(:several_fit)
}

test "each type is found, whatever is said of the signs that vary" {
  actual = each(System.all)
  where_it_varies = each(Answer.all)
  var call = Call()
  while call.step() is :ask(question) {
    call.answer(match presence(question, actual) {
      :present => :yes
      :varies if not question.is_safety_check() => where_it_varies
      else => :no
    })
  }

  expect call.step() == :conclude(:identified(actual))
}

test "double-checking confirms each type, even after a mistake that a second look puts right" {
  actual = each(System.all)
  where_it_varies = each(Answer.all)
  mistaken = each(Question.all)
  var call = Call(is_double_checking: true)
  while call.step() is :ask(question) {
    is_mistake = question == mistaken and not call.is_second_look()
    call.answer(match presence(question, actual) {
      :present => if is_mistake { :no } else { :yes }
      :absent => if is_mistake { :yes } else { :no }
      :varies => if question.is_safety_check() { :no } else { where_it_varies }
    })
  }

  expect Slip.of(call).outcome == :confirmed(actual)
}

test "a correction keeps the later answers, and can reopen a question at the meter" {
  var call = call_with("nynnnn")
  expect call.step() == :ask(:backup_light)
  call.correct(:battery_box, :yes)
  expect call.step() == :ask(:second_meter)
  call.answer(:yes)
  expect call.step() == :ask(:backup_light)
}

test "a correction that contradicts another answer leaves no type" {
  var call = call_with("nyyn")
  call.correct(:solar_label, :no)
  expect call.step() == :conclude(:none_fits)
}

test "going back resumes a call that was cut short, and then takes back an answer" {
  var call = call_with("ny")
  call.cut_short()
  expect call.step() == :conclude(:several_fit)
  call.go_back()
  expect call.step() == :ask(:gateway)
  call.go_back()
  expect call.step() == :ask(:solar_label)
}

test "correcting a safety check to yes ends the call for good" {
  var call = call_with("nny")
  call.correct(:first_check, :yes)
  call.correct(:first_check, :no)
  call.go_back()
  expect call.step() == :get_away
}

test "the slip has a doubt just when that was the last word on the garage" (presses: List<Press>) {
  var call = Call(), is_unsure = false
  for press in presses_for(each("nyyync", "nynnnn", "ncccccccc", "*nnyyynncyy")) + presses {
    apply(edit call, press)
    if call.observations.first_where(seen => seen.question == :garage_check) is some(listed) {
      is_unsure = listed.answer == :cant_tell
    }

    slip = Slip.of(call)
    rows = observation_rows(slip).filter(row => row.subject == Question.garage_check.subject)
    doubt = if call.skipped.has(:garage_check) { "Can't tell (skipped)" } else { "Can't tell" }
    expect rows.size <= 1 and rows.any(row => row.answer_on_form() == doubt) == is_unsure
    if is_unsure {
      expect call.has_danger() or notes_for_van(slip).has(doubt_note)
      expect not call.is_blank()
    } else if call.observations.has(Observation { question: :first_check, answer: :no }) {
      expect not notes_for_van(slip).has(doubt_note)
    }
  }
}

test "a skip answers just what the key would have asked there, and Back takes it all" {
  var call = call_with("ny")
  call.skip_place()
  expect asked(call)[2..] == [:gateway, :outage_warning, :battery_box, :second_meter]
  expect call.step() == :ask(:garage_check)
  call.go_back()
  expect asked(call) == [:first_check, :solar_label] and call.step() == :ask(:gateway)
}
