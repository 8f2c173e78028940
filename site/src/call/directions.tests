// What the caller is told: where to go, when to stay out of the garage, and when to come out.
import test_tabs { css }
import ../helpers {
  Press, apply, call_with, click_and_wait, copied_text, give, open_call, presses_for, question_on,
  reload_with, said_on, saved_call,
}
import ../sentences {
  back_but_stay_out, back_in, back_to_meter, check_from_afar, come_out, garage_check,
  stay_out_and_look, step_in, to_garage, to_meter,
}

with test_tabs

test "a call begins with safety, and the caller is told when to move" {
  tab = open_call("")
  expect question_on(tab).starts_with("Have you noticed any smoke, hissing or swelling")
  give(tab, "n")
  expect said_on(tab) == [to_meter]
  expect question_on(tab) == "Is there a red label near the meter with the word SOLAR on it?"
  expect tab.has_text(css(".hint"), "the size of a postcard")
  give(tab, "y")
  expect tab.count(css(".directions")) == 0
  give(tab, "nnn")
  expect said_on(tab) == [to_garage]
  give(tab, "n")
  expect said_on(tab) == [step_in]
}

test "a correction that reopens the meter says so, and then leads to the garage again" {
  tab = open_call("nynnnn")
  tab.click("Gray box marked BATTERY: Yes")
  expect said_on(tab) == [back_to_meter]
  give(tab, "n")
  expect said_on(tab) == [back_in]
}

test "a caller who found the garage safe is invited in again after going back to the meter" {
  tab = open_call("nynnnn")
  tab.click("Gray box marked BATTERY: Yes")
  give(tab, "n")
  expect question_on(tab).starts_with("Does the battery's cable")
  expect said_on(tab) == [back_in]
}

test "a caller at the garage is sent back when Back reaches a question at the meter" {
  tab = open_call("nynnnn")
  for _ in 0..2 { click_and_wait(tab, "Back") }
  expect question_on(tab).contains("near the meter")
  expect said_on(tab) == [back_to_meter]
}

test "a caller who has just been sent to the garage is sent back if a correction needs the meter" {
  tab = open_call("nynnn")
  tab.click("Gray box marked BATTERY: Yes")
  expect said_on(tab) == [back_to_meter]
  tab.reload()
  expect said_on(tab) == [back_to_meter]
}

test "a caller who's already in the right place isn't told to move" {
  tab = open_call("nynnn")
  for _ in 0..2 { click_and_wait(tab, "Back") }
  give(tab, "n")
  expect tab.is_visible("The caller should still be at the meter.")
  tab.click(each("Back", "Red SOLAR label: Can't tell"))
  expect tab.is_visible("The caller should still be at the meter.")
}

test "turning Double-check tells the caller to move, and brings no wait at the garage's check" {
  tab = open_call("nynnn")
  click_and_wait(tab, "Double-check")
  expect said_on(tab) == [back_to_meter]
  tab.click("Double-check")
  expect said_on(tab) == [to_garage]
  tab.press("n")
  expect said_on(tab) == [step_in]
}

test "a caller who can't tell whether the garage is safe is kept out of it" {
  tab = open_call(each("nynnnc", "nynnncc"))
  expect said_on(tab) == [stay_out_and_look]
}

test "they're asked to stay out before every sign in the garage, in the longest call too" {
  tab = open_call("c".repeat(8))
  for _ in 0..6 {
    expect said_on(tab) == [stay_out_and_look]
    give(tab, "c")
  }

  expect question_on(tab) == ""
}

test "they're still asked to stay out after a correction has sent them back to the meter" {
  tab = open_call("nynnnc")
  tab.click("Gray box marked BATTERY: Yes")
  give(tab, "n")
  expect said_on(tab) == [back_but_stay_out]
}

test "a caller who was kept out is invited in once their Can't tell is changed to No" {
  tab = open_call("nynnncc")
  tab.click("{garage_check}: No")
  expect said_on(tab) == [step_in]
}

test "a caller is asked to come out once their No at the garage is changed to Can't tell" {
  tab = open_call(each("nynnnn", "nynnnnc"))
  tab.click("{garage_check}: Can't tell")
  expect said_on(tab) == [come_out]
}

test "a caller who grows unsure in the garage is told to come out, though the slip is showing" {
  tab = open_call("nynnnnn")
  tab.click("{garage_check}: Can't tell")
  expect tab.is_visible(come_out) and tab.is_visible(check_from_afar)
  expect tab.has_text(css(".headline"), "Type A1:") and not copied_text(tab).contains("come out")
  tab.click("{garage_check}: No")
  expect not tab.is_visible(come_out) and not tab.is_visible(check_from_afar)
}

test "a caller who was sent to the meter as the call ended is still told to come out" {
  tab = open_call("nynnnnn")
  for control in [
    "Gray box marked BATTERY: Yes",
    "End the call here",
    "{garage_check}: Can't tell",
  ] {
    tab.click(control)
  }

  if each(false, true) { tab.reload() }
  expect said_on(tab) == [come_out] and tab.texts(css(".stamp")) == ["Not settled"]
  expect not copied_text(tab).contains("come out")
}

test "a caller who's wanted at the meter is told to come out, and then to go there" {
  tab = open_call("nynnnnn")
  tab.click("Gray box marked BATTERY: Yes")
  tab.click("{garage_check}: Can't tell")
  expect question_on(tab).contains("second, smaller meter")
  expect said_on(tab) == ["{come_out} {back_to_meter}"]
  tab.click("{garage_check}: No")
  expect said_on(tab) == [back_to_meter]
}

test "on a card, the words to come out replace those to stay out, until the next answer" {
  tab = open_call("nynnnn")
  tab.click("{garage_check}: Can't tell")
  expect question_on(tab).contains("BACKUP") and said_on(tab) == [come_out]
  give(tab, "c")
  expect question_on(tab).contains("ESSENTIAL LOADS")
  expect said_on(tab) == [stay_out_and_look]
}

test "the words outlast an early end and a reload, and go at Back, an emergency or a No" {
  tab = open_call("nynnnn")
  clicks = ["End the call here", "{garage_check}: Can't tell"]
  for at in each([0, 1], [1, 0]) { tab.click(clicks[at]) }
  tab.press("n")  // There's no question, so this isn't an answer.
  tab.reload()
  expect said_on(tab) == [come_out] and tab.is_visible(css(".slip"))
  tab.click(
    each("Resume the call", css(".alarm"), "Smoke, hissing or swelling: Yes", "{garage_check}: No")
  )
  expect not tab.is_visible(come_out)
}

test "a caller is told to come out though they were never asked in, or were called out before" {
  tab = open_call(each("nynnncn", "nynnnnn"))
  for answer in ["Can't tell", "No", "Can't tell"] { tab.click("{garage_check}: {answer}") }
  expect said_on(tab) == [come_out] and tab.is_visible(check_from_afar)
}

test "a caller who's needed at the meter is told to come out first, whichever change came first" {
  tab = open_call("nynnnn")
  tab.click("{garage_check}: Can't tell")
  tab.click("Gray box marked BATTERY: Yes")
  expect said_on(tab) == ["{come_out} {back_to_meter}"]
  for answer in ["No", "Can't tell"] { tab.click("{garage_check}: {answer}") }
  expect said_on(tab) == ["{come_out} {back_to_meter}"]
}

test "the words to come out don't take the place of those to walk back from the meter" {
  tab = open_call("nynnnn")
  tab.click("Gray box marked BATTERY: Yes")
  tab.click("End the call here")
  tab.click("{garage_check}: Can't tell")
  tab.click("Gray box marked BATTERY: No")
  tab.click("Resume the call")
  expect said_on(tab) == [back_but_stay_out]
}

test "a caller who was invited back in is called out, and told to walk back only from the meter" {
  tab = open_call("nynnnn")
  tab.click("Gray box marked BATTERY: Yes")
  give(tab, "n")
  tab.click("{garage_check}: Can't tell")
  expect said_on(tab) == [come_out]
  for answer in ["Can't tell", "Yes"] { tab.click("Red SOLAR label: {answer}") }
  expect said_on(tab) == ["{come_out} {back_but_stay_out}"]
}

test "the words to come out outlast a turn of the switch" {
  tab = open_call("nynnnnn")
  tab.click("{garage_check}: Can't tell")
  tab.click("Double-check")
  expect said_on(tab) == ["{come_out} {back_to_meter}"]
}

test "a caller is called out in a call that was saved before directions were kept" {
  tab = open_call("nynnnnn")
  saved = saved_call(tab)
  (answers, some(rest)) = saved.cut(']') else panic("there's no list of answers")
  (_, some(papers)) = rest.cut('}') else panic("the call doesn't end")
  old_fields = `],"is_alarm_raised":false,"is_cut_short":false,"is_rerouted":false}`
  reload_with(tab, "{answers}{old_fields}{papers}")
  tab.click("{garage_check}: Can't tell")
  expect said_on(tab) == [come_out] and tab.has_text(css(".headline"), "Type A1:")
}

// Moves the caller as the card says to, if it does, and checks where that leaves them. "Come out"
// only moves one who's inside.
fn follow_card(call: Call, edit standing: Spot) {
  for given in call.to_say() {
    if given != :come_out or standing == :in_garage { standing = leads_to(given) }
  }

  if call.step() is :ask(question) { expect standing == call.spot_for(question) }
}

test "a caller who moves only when told to is always in the right place" (presses: List<Press>) {
  var call = Call(), standing = Spot.anywhere
  for press in presses_for(each("", "nss", "nynnn", "nccccccnc", "ncccccccc", "*nnyyynnnyy"))
      + presses {
    apply(edit call, press)
    follow_card(call, edit standing)
  }
}

// This goes by the words alone, and "stay out" doesn't move a caller who's already in.
fn is_inside_after(words: Str, was_inside: Bool) -> Bool {
  if words.contains("go in now") or words.contains("into the garage") { return true }
  was_inside and not ["come out", "meter", "the entrance"].any(way_out => words.contains(way_out))
}

test "a caller is called out when a correction puts the garage in doubt" (presses: List<Press>) {
  found_safe = Observation { question: :garage_check, answer: :no }
  var call = Call(), is_inside = false, is_due_out = false
  for press in presses_for(each("nynnnnn", "nynnncn", "nynnnn", "nccccccnc", "*nnyyynnny"))
      + presses {
    before = copy call
    apply(edit call, press)
    is_in_doubt = call.on_record().has(garage_doubt) and not call.has_danger()
    is_answer = (press is :answer(_) and before.step() is :ask(_))
      or (press == :skip_place and before.place_to_skip() is not none)
    if not is_in_doubt or press == :back or is_answer { is_due_out = false }

    if is_in_doubt and before.observations.has(found_safe) { is_due_out = true }

    said = call.to_say()
    for given in said { is_inside = is_inside_after(given.words, is_inside) }
    expect not (is_in_doubt and is_inside)
    expect said.any(given => given.words.contains("come out")) == is_due_out
  }
}

test "however the check becomes Can't tell, the caller hears to stay out" (presses: List<Press>) {
  var call = Call()
  for press in presses_for(each("nynnn", "nynnnnn", "nynnncn", "nss", "nccccccnc", "*nnyyynnny"))
      + presses {
    was_unsure = call.observations.has(garage_doubt)
    apply(edit call, press)
    if call.observations.has(garage_doubt) and not was_unsure {
      expect call.to_say().first() is some(first) and first.words.contains("stay out")
    }
  }
}

// This goes by the words too. "You can go in" and "stay out" don't fetch anyone from the meter.
test "a caller who's needed at the other place is told to go there" (presses: List<Press>) {
  var call = Call(), place = Place.start
  for press in presses_for(
    each("n", "nynnns", "nynnnc**", "nynnnn**", "*nnyyynncyy", "*nnyyynnnyy")
  ) + presses {
    apply(edit call, press)
    for given in call.to_say() {
      if given.words.contains("meter") { place = :meter }
      if given.words.contains("walk") and given.words.contains("garage") { place = :garage }
    }

    if call.step() is :ask(question) { expect question == :first_check or place == question.place }
  }
}

test "a caller is told to stay out as soon as the garage's check is skipped" {
  var call = call_with("nynnn")
  call.skip_place()
  expect call.step() == :conclude(:several_fit) and call.to_say() == [:stay_out_after_skip]
  call.correct(:garage_check, each(:no, :yes))
  expect call.to_say() == []
}
