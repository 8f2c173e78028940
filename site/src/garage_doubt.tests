// What the page does when a caller can't tell whether the garage is safe.
import test_tabs { css }
import ./helpers {
  answer_count, click_and_wait, copied_text, give, notes_on, open_call, question_on, reload_with,
  said_on, saved_call,
}
import ./sentences {
  back_but_stay_out, back_to_meter, check_from_afar, come_out, garage_check, hybrid_kit, keep_away,
  rests_on_box_and_light, stay_out_and_look, stays_live,
}

with test_tabs

test "a doubt that Back took off the answers is still on the slip, even after a reload" {
  tab = open_call("nyyync")
  for _ in 0..2 { click_and_wait(tab, "Back") }
  give(tab, "y")
  tab.reload()
  expect tab.has_text(css(".headline"), "Type B3:") and tab.texts(css(".stamp")) == ["Identified"]
  expect notes_on(tab).has(check_from_afar)
  expect answer_count(tab) == 5 and tab.count(css(".observations tbody tr")) == 6
  expect tab.texts(css(".observations tr:last-child td"))
    == [garage_check, "At the garage", "Can't tell", "Not confirmed safe"]
  expect copied_text(tab).contains(
    "- At the garage: {garage_check} (can't tell). Not confirmed safe.\n\nFOR THE VAN\n- {check_from_afar}\n"
  )
}

test "a No, when the check is asked again, ends the doubt" {
  tab = open_call("nynnnc")
  tab.click("Back")
  give(tab, "nn")
  expect tab.has_text(css(".headline"), "Type A1:")
  expect tab.count(css(".observations td", text: garage_check)) == 1
  expect tab.texts(css(".observations tr:nth-child(6) td"))
    == [garage_check, "At the garage", "No", "None when asked"]
  expect notes_on(tab) == [stays_live, hybrid_kit, rests_on_box_and_light]
}

test "a new call clears a doubt, even when no answer is left" {
  tab = open_call("nynnnc")
  for _ in 0..6 { click_and_wait(tab, "Back") }
  tab.click("New call")
  tab.click("Clear and start")
  give(tab, "nny")
  expect tab.has_text(css(".headline"), "Type C3:")
  expect tab.count(css(".observations tbody tr")) == 3 and not tab.is_visible(check_from_afar)
}

test "an emergency's slip keeps the doubt's row, but only tells the van to keep away" {
  tab = open_call("nynnnc")
  tab.click("Back")
  tab.press("!")
  expect tab.texts(css(".observations td:last-child"))[5..]
    == ["Not confirmed safe", "Danger reported"]
  expect notes_on(tab) == [keep_away]
}

test "a caller who grows unsure in the garage is told to come out, though the slip is showing" {
  tab = open_call("nynnnnn")
  tab.click("{garage_check}: Can't tell")
  expect tab.is_visible(come_out) and tab.is_visible(check_from_afar)
  expect tab.has_text(css(".headline"), "Type A1:") and not copied_text(tab).contains("come out")
  tab.click("{garage_check}: No")
  expect not tab.is_visible(come_out) and not tab.is_visible(check_from_afar)
}

test "a caller who was sent to the meter as the call ended is still told to come out" {
  tab = open_call("nynnnnn")
  for control in [
    "Gray box marked BATTERY: Yes",
    "End the call here",
    "{garage_check}: Can't tell",
  ] {
    tab.click(control)
  }

  if each(false, true) { tab.reload() }
  expect said_on(tab) == [come_out] and tab.texts(css(".stamp")) == ["Not settled"]
  expect not copied_text(tab).contains("come out")
}

test "a caller who's wanted at the meter is told to come out, and then to go there" {
  tab = open_call("nynnnnn")
  tab.click("Gray box marked BATTERY: Yes")
  tab.click("{garage_check}: Can't tell")
  expect question_on(tab).contains("second, smaller meter")
  expect said_on(tab) == ["{come_out} {back_to_meter}"]
  tab.click("{garage_check}: No")
  expect said_on(tab) == [back_to_meter]
}

test "on a card, the words to come out replace those to stay out, until the next answer" {
  tab = open_call("nynnnn")
  tab.click("{garage_check}: Can't tell")
  expect question_on(tab).contains("BACKUP") and said_on(tab) == [come_out]
  give(tab, "c")
  expect question_on(tab).contains("ESSENTIAL LOADS")
  expect said_on(tab) == [stay_out_and_look]
}

test "the words outlast an early end and a reload, and go at Back, an emergency or a No" {
  tab = open_call("nynnnn")
  clicks = ["End the call here", "{garage_check}: Can't tell"]
  for at in each([0, 1], [1, 0]) { tab.click(clicks[at]) }
  tab.press("n")  // There's no question, so this isn't an answer.
  tab.reload()
  expect said_on(tab) == [come_out] and tab.is_visible(css(".slip"))
  tab.click(
    each("Resume the call", css(".alarm"), "Smoke, hissing or swelling: Yes", "{garage_check}: No")
  )
  expect not tab.is_visible(come_out)
}

test "a caller is told to come out though they were never asked in, or were called out before" {
  tab = open_call(each("nynnncn", "nynnnnn"))
  for answer in ["Can't tell", "No", "Can't tell"] { tab.click("{garage_check}: {answer}") }
  expect said_on(tab) == [come_out] and tab.is_visible(check_from_afar)
}

test "a caller who's needed at the meter is told to come out first, whichever change came first" {
  tab = open_call("nynnnn")
  tab.click("{garage_check}: Can't tell")
  tab.click("Gray box marked BATTERY: Yes")
  expect said_on(tab) == ["{come_out} {back_to_meter}"]
  for answer in ["No", "Can't tell"] { tab.click("{garage_check}: {answer}") }
  expect said_on(tab) == ["{come_out} {back_to_meter}"]
}

test "the words to come out don't take the place of those to walk back from the meter" {
  tab = open_call("nynnnn")
  tab.click("Gray box marked BATTERY: Yes")
  tab.click("End the call here")
  tab.click("{garage_check}: Can't tell")
  tab.click("Gray box marked BATTERY: No")
  tab.click("Resume the call")
  expect said_on(tab) == [back_but_stay_out]
}

test "a caller who was invited back in is called out, and told to walk back only from the meter" {
  tab = open_call("nynnnn")
  tab.click("Gray box marked BATTERY: Yes")
  give(tab, "n")
  tab.click("{garage_check}: Can't tell")
  expect said_on(tab) == [come_out]
  for answer in ["Can't tell", "Yes"] { tab.click("Red SOLAR label: {answer}") }
  expect said_on(tab) == ["{come_out} {back_but_stay_out}"]
}

test "a caller is called out in a call that was saved before directions were kept" {
  tab = open_call("nynnnnn")
  saved = saved_call(tab)
  (answers, some(rest)) = saved.cut(']') else panic("there's no list of answers")
  (_, some(papers)) = rest.cut('}') else panic("the call doesn't end")
  old_fields = `],"is_alarm_raised":false,"is_cut_short":false,"is_rerouted":false}`
  reload_with(tab, "{answers}{old_fields}{papers}")
  tab.click("{garage_check}: Can't tell")
  expect said_on(tab) == [come_out] and tab.has_text(css(".headline"), "Type A1:")
}
