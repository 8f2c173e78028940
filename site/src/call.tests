import ./helpers { Press, apply, call_with, presses_for }
import ./signs { presence }
import ./slip { Slip }
import ./slip_wording { doubt_note, notes_for_van, observation_rows }

fn asked(call: Call) -> List<Question> { call.observations.map(seen => seen.question) }

test "a call that's settled at the meter never goes to the garage" {
  call = call_with("nny")
  expect asked(call) == [:first_check, :solar_label, :gateway]
  expect call.step() == :conclude(:identified(:c3))
}

test "a caller who can tell nothing is asked everything, and no type is named" {
  call = call_with("c".repeat(20))
  expect asked(call) == Question.all
  expect call.step() == :conclude(:several_fit)
}

test "each type is found, whatever is said of the signs that vary" {
  actual = each(System.all)
  where_it_varies = each(Answer.all)
  var call = Call()
  while call.step() is :ask(question) {
    call.answer(match presence(question, actual) {
      :present => :yes
      :varies if not question.is_safety_check() => where_it_varies
      else => :no
    })
  }

  expect call.step() == :conclude(:identified(actual))
}

test "double-checking confirms each type, even after a mistake that a second look puts right" {
  actual = each(System.all)
  where_it_varies = each(Answer.all)
  mistaken = each(Question.all)
  var call = Call(is_double_checking: true)
  while call.step() is :ask(question) {
    is_mistake = question == mistaken and not call.is_second_look()
    call.answer(match presence(question, actual) {
      :present => if is_mistake { :no } else { :yes }
      :absent => if is_mistake { :yes } else { :no }
      :varies => if question.is_safety_check() { :no } else { where_it_varies }
    })
  }

  expect Slip.of(call).outcome == :confirmed(actual)
}

test "a correction keeps the later answers, and can reopen a question at the meter" {
  var call = call_with("nynnnn")
  expect call.step() == :ask(:backup_light)
  call.correct(:battery_box, :yes)
  expect call.step() == :ask(:second_meter)
  call.answer(:yes)
  expect call.step() == :ask(:backup_light)
}

test "a correction that contradicts another answer leaves no type" {
  var call = call_with("nyyn")
  call.correct(:solar_label, :no)
  expect call.step() == :conclude(:none_fits)
}

test "going back resumes a call that was cut short, and then takes back an answer" {
  var call = call_with("ny")
  call.cut_short()
  expect call.step() == :conclude(:several_fit)
  call.go_back()
  expect call.step() == :ask(:gateway)
  call.go_back()
  expect call.step() == :ask(:solar_label)
}

test "correcting a safety check to yes ends the call for good" {
  var call = call_with("nny")
  call.correct(:first_check, :yes)
  call.correct(:first_check, :no)
  call.go_back()
  expect call.step() == :get_away
}

// Moves the caller as the card says to, if it does, and checks where that leaves them. "Come out"
// only moves one who's inside.
fn follow_card(call: Call, edit standing: Spot) {
  for given in call.to_say() {
    if given != :come_out or standing == :in_garage { standing = leads_to(given) }
  }

  if call.step() is :ask(question) { expect standing == call.spot_for(question) }
}

test "a caller who moves only when told to is always in the right place" (presses: List<Press>) {
  var call = Call(), standing = Spot.anywhere
  for press in presses_for(each("", "nss", "nynnn", "nccccccnc", "ncccccccc", "*nnyyynnnyy"))
      + presses {
    apply(edit call, press)
    follow_card(call, edit standing)
  }
}

test "the slip has a doubt just when that was the last word on the garage" (presses: List<Press>) {
  var call = Call(), is_unsure = false
  for press in presses_for(each("nyyync", "nynnnn", "ncccccccc", "*nnyyynncyy")) + presses {
    apply(edit call, press)
    if call.observations.first_where(seen => seen.question == :garage_check) is some(listed) {
      is_unsure = listed.answer == :cant_tell
    }

    slip = Slip.of(call)
    rows = observation_rows(slip).filter(row => row.subject == Question.garage_check.subject)
    doubt = if call.skipped.has(:garage_check) { "Can't tell (skipped)" } else { "Can't tell" }
    expect rows.size <= 1 and rows.any(row => row.answer_on_form() == doubt) == is_unsure
    if is_unsure {
      expect call.has_danger() or notes_for_van(slip).has(doubt_note)
      expect not call.is_blank()
    } else if call.observations.has(Observation { question: :first_check, answer: :no }) {
      expect not notes_for_van(slip).has(doubt_note)
    }
  }
}

// This goes by the words alone, and "stay out" doesn't move a caller who's already in.
fn is_inside_after(words: Str, was_inside: Bool) -> Bool {
  if words.contains("go in now") or words.contains("into the garage") { return true }
  was_inside and not ["come out", "meter", "the entrance"].any(way_out => words.contains(way_out))
}

test "a caller is called out when a correction puts the garage in doubt" (presses: List<Press>) {
  found_safe = Observation { question: :garage_check, answer: :no }
  var call = Call(), is_inside = false, is_due_out = false
  for press in presses_for(each("nynnnnn", "nynnncn", "nynnnn", "nccccccnc", "*nnyyynnny"))
      + presses {
    before = copy call
    apply(edit call, press)
    is_in_doubt = call.on_record().has(garage_doubt) and not call.has_danger()
    is_answer = (press is :answer(_) and before.step() is :ask(_))
      or (press == :skip_place and before.place_to_skip() is not none)
    if not is_in_doubt or press == :back or is_answer { is_due_out = false }

    if is_in_doubt and before.observations.has(found_safe) { is_due_out = true }

    said = call.to_say()
    for given in said { is_inside = is_inside_after(given.words, is_inside) }
    expect not (is_in_doubt and is_inside)
    expect said.any(given => given.words.contains("come out")) == is_due_out
  }
}

test "however the check becomes Can't tell, the caller hears to stay out" (presses: List<Press>) {
  var call = Call()
  for press in presses_for(each("nynnn", "nynnnnn", "nynnncn", "nss", "nccccccnc", "*nnyyynnny"))
      + presses {
    was_unsure = call.observations.has(garage_doubt)
    apply(edit call, press)
    if call.observations.has(garage_doubt) and not was_unsure {
      expect call.to_say().first() is some(first) and first.words.contains("stay out")
    }
  }
}

// This goes by the words too. "You can go in" and "stay out" don't fetch anyone from the meter.
test "a caller who's needed at the other place is told to go there" (presses: List<Press>) {
  var call = Call(), place = Place.start
  for press in presses_for(
    each("n", "nynnns", "nynnnc**", "nynnnn**", "*nnyyynncyy", "*nnyyynnnyy")
  ) + presses {
    apply(edit call, press)
    for given in call.to_say() {
      if given.words.contains("meter") { place = :meter }
      if given.words.contains("walk") and given.words.contains("garage") { place = :garage }
    }

    if call.step() is :ask(question) { expect question == :first_check or place == question.place }
  }
}

test "a skip answers just what the key would have asked there, and Back takes it all" {
  var call = call_with("ny")
  call.skip_place()
  expect asked(call)[2..] == [:gateway, :outage_warning, :battery_box, :second_meter]
  expect call.step() == :ask(:garage_check)
  call.go_back()
  expect asked(call) == [:first_check, :solar_label] and call.step() == :ask(:gateway)
}

test "a caller is told to stay out as soon as the garage's check is skipped" {
  var call = call_with("nynnn")
  call.skip_place()
  expect call.step() == :conclude(:several_fit) and call.to_say() == [:keep_out]
  call.correct(:garage_check, each(:no, :yes))
  expect call.to_say() == []
}
