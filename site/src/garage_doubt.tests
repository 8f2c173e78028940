// What the page does when a caller can't tell whether the garage is safe.
import test_tabs { css }
import ./helpers { click_and_wait, copied_text, give, open_call, question_on, said_on }

with test_tabs

const check = "Smoke, hissing or swelling in the garage"

const warning =
  "The caller didn't rule out smoke, hissing or swelling. Check from a distance first."

const come_out = "To be safe, please come out of the garage now, and stay out."

const to_meter = "That changes things. Could you go back to the meter for a moment?"

test "a doubt that Back took off the answers is still on the slip, even after a reload" {
  tab = open_call("nyyync")
  for _ in 0..2 { click_and_wait(tab, "Back") }
  give(tab, "y")
  tab.reload()
  expect tab.has_text(css(".headline"), "Type B3:") and tab.texts(css(".stamp")) == ["Identified"]
  expect tab.texts(css(".notes li")).has(warning)
  expect tab.count(css(".log li")) == 5 and tab.count(css(".observations tbody tr")) == 6
  expect tab.texts(css(".observations tr:last-child td"))
    == [check, "At the garage", "Can't tell", "Not confirmed safe"]
  expect copied_text(tab).contains(
    "- At the garage: {check} (can't tell). Not confirmed safe.\n\nFOR THE VAN\n- {warning}\n"
  )
}

test "a No, when the check is asked again, ends the doubt" {
  tab = open_call("nynnnc")
  tab.click("Back")
  give(tab, "nn")
  expect tab.has_text(css(".headline"), "Type A1:")
  expect tab.count(css(".observations td", text: check)) == 1
  expect tab.texts(css(".observations tr:nth-child(6) td"))
    == [check, "At the garage", "No", "None when asked"]
  expect tab.texts(css(".notes li")) == [
    "Circuits may stay live with the grid supply off.",
    "Bring the hybrid inverter kit and the DC string tester.",
    "Rests on a single answer: Gray box marked BATTERY (no); BACKUP light on the battery (no).",
  ]
}

test "a new call clears a doubt, even when no answer is left" {
  tab = open_call("nynnnc")
  for _ in 0..6 { click_and_wait(tab, "Back") }
  tab.click("New call")
  tab.click("Clear and start")
  give(tab, "nny")
  expect tab.has_text(css(".headline"), "Type C3:")
  expect tab.count(css(".observations tbody tr")) == 3 and not tab.is_visible(warning)
}

test "an emergency's slip keeps the doubt's row, but only tells the van to keep away" {
  tab = open_call("nynnnc")
  tab.click("Back")
  tab.press("!")
  expect tab.texts(css(".observations td:last-child"))[5..]
    == ["Not confirmed safe", "Danger reported"]
  expect tab.texts(css(".notes li"))
    == ["Don't attend until emergency services have cleared the site."]
}

test "a caller who grows unsure in the garage is told to come out, though the slip is showing" {
  tab = open_call("nynnnnn")
  tab.click("{check}: Can't tell")
  expect tab.is_visible(come_out) and tab.is_visible(warning)
  expect tab.has_text(css(".headline"), "Type A1:") and not copied_text(tab).contains("come out")
  tab.click("{check}: No")
  expect not tab.is_visible(come_out) and not tab.is_visible(warning)
}

test "a caller who was sent to the meter as the call ended is still told to come out" {
  tab = open_call("nynnnnn")
  for control in ["Gray box marked BATTERY: Yes", "End the call here", "{check}: Can't tell"] {
    tab.click(control)
  }

  if each(false, true) { tab.reload() }
  expect said_on(tab) == [come_out] and tab.texts(css(".stamp")) == ["Not settled"]
  expect not copied_text(tab).contains("come out")
}

test "a caller who's wanted at the meter is told to come out, and then to go there" {
  tab = open_call("nynnnnn")
  tab.click("Gray box marked BATTERY: Yes")
  tab.click("{check}: Can't tell")
  expect question_on(tab).contains("second, smaller meter")
  expect said_on(tab) == ["{come_out} {to_meter}"]
  tab.click("{check}: No")
  expect said_on(tab) == [to_meter]
}

test "on a card, the words to come out replace those to stay out, until the next answer" {
  tab = open_call("nynnnn")
  tab.click("{check}: Can't tell")
  expect question_on(tab).contains("BACKUP") and said_on(tab) == [come_out]
  give(tab, "c")
  expect question_on(tab).contains("ESSENTIAL LOADS")
  expect said_on(tab)
    == ["To be safe, stay out of the garage. Just tell me what you can see from there."]
}

test "the words outlast an early end and a reload, and go at Back, an emergency or a No" {
  tab = open_call("nynnnn")
  clicks = ["End the call here", "{check}: Can't tell"]
  for at in each([0, 1], [1, 0]) { tab.click(clicks[at]) }
  tab.press("n")  // There's no question, so this isn't an answer.
  tab.reload()
  expect said_on(tab) == [come_out] and tab.is_visible(css(".slip"))
  tab.click(
    each("Resume the call", css(".alarm"), "Smoke, hissing or swelling: Yes", "{check}: No")
  )
  expect not tab.is_visible(come_out)
}

test "a caller is told to come out though they were never asked in, or were called out before" {
  tab = open_call(each("nynnncn", "nynnnnn"))
  for answer in ["Can't tell", "No", "Can't tell"] { tab.click("{check}: {answer}") }
  expect said_on(tab) == [come_out] and tab.is_visible(warning)
}

test "a caller who's needed at the meter is told to come out first, whichever change came first" {
  tab = open_call("nynnnn")
  tab.click("{check}: Can't tell")
  tab.click("Gray box marked BATTERY: Yes")
  expect said_on(tab) == ["{come_out} {to_meter}"]
  for answer in ["No", "Can't tell"] { tab.click("{check}: {answer}") }
  expect said_on(tab) == ["{come_out} {to_meter}"]
}

test "the words to come out don't take the place of those to walk back from the meter" {
  tab = open_call("nynnnn")
  tab.click("Gray box marked BATTERY: Yes")
  tab.click("End the call here")
  tab.click("{check}: Can't tell")
  tab.click("Gray box marked BATTERY: No")
  tab.click("Resume the call")
  expect said_on(tab)
    == ["Please walk back, but stay out of the garage. Just look from the entrance."]
}

test "a caller who was invited back in is called out, and told to walk back only from the meter" {
  tab = open_call("nynnnn")
  tab.click("Gray box marked BATTERY: Yes")
  give(tab, "n")
  tab.click("{check}: Can't tell")
  expect said_on(tab) == [come_out]
  for answer in ["Can't tell", "Yes"] { tab.click("Red SOLAR label: {answer}") }
  expect said_on(tab)
    == ["{come_out} Please walk back, but stay out of the garage. Just look from the entrance."]
}

test "a caller is called out in a call that was saved before directions were kept" {
  tab = open_call("nynnnnn")
  saved = tab.stored(:tab, "call") else panic("nothing was saved")
  (answers, some(rest)) = saved.cut(']') else panic("there's no list of answers")
  (_, some(papers)) = rest.cut('}') else panic("the call doesn't end")
  old_fields = `],"is_alarm_raised":false,"is_cut_short":false,"is_rerouted":false}`
  tab.store(:tab, "call", "{answers}{old_fields}{papers}")
  tab.reload()
  tab.click("{check}: Can't tell")
  expect said_on(tab) == [come_out] and tab.has_text(css(".headline"), "Type A1:")
}
