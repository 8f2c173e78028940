// What the slip keeps when a caller can't tell whether the garage is safe. What they're told is in
// call/directions.tests.
import test_tabs { css }
import ./helpers {
  answer_count, click_and_wait, copied_text, finding_on, give, notes_on, open_call, question_on,
  said_on,
}
import ./sentences {
  check_from_afar, garage_check, hybrid_kit, keep_away, rests_on_box_and_light, stays_live, step_in,
}

with test_tabs

test "a doubt that Back took off the answers is still on the slip, even after a reload" {
  tab = open_call("nyyync")
  for _ in 0..2 { click_and_wait(tab, "Back") }
  give(tab, "y")
  tab.reload()
  expect tab.has_text(css(".headline"), "Type B3:") and tab.texts(css(".stamp")) == ["Identified"]
  expect notes_on(tab).has(check_from_afar)
  expect answer_count(tab) == 5 and tab.count(css(".observations tbody tr")) == 6
  expect tab.texts(css(".observations tr:last-child td"))
    == [garage_check, "At the garage", "Can't tell", "Not confirmed safe"]
  expect copied_text(tab).contains(
    "- At the garage: {garage_check} (can't tell). Not confirmed safe.\n\nFOR THE VAN\n- {check_from_afar}\n"
  )
}

test "a No, when the check is asked again, ends the doubt" {
  tab = open_call("nynnnc")
  tab.click("Back")
  give(tab, "nn")
  expect tab.has_text(css(".headline"), "Type A1:")
  expect tab.count(css(".observations td", text: garage_check)) == 1
  expect tab.texts(css(".observations tr:nth-child(6) td"))
    == [garage_check, "At the garage", "No", "None when asked"]
  expect notes_on(tab) == [stays_live, hybrid_kit, rests_on_box_and_light]
}

test "a new call clears a doubt, even when no answer is left" {
  tab = open_call("nynnnc")
  for _ in 0..6 { click_and_wait(tab, "Back") }
  tab.click("New call")
  tab.click("Clear and start")
  give(tab, "nny")
  expect tab.has_text(css(".headline"), "Type C3:")
  expect tab.count(css(".observations tbody tr")) == 3 and not tab.is_visible(check_from_afar)
}

test "an emergency's slip keeps the doubt's row, but only tells the van to keep away" {
  tab = open_call("nynnnc")
  tab.click("Back")
  tab.press("!")
  expect tab.texts(css(".observations td:last-child"))[5..]
    == ["Not confirmed safe", "Danger reported"]
  expect notes_on(tab) == [keep_away]
}

test "a doubt at the first check warns the van, but keeps nobody out of a garage that's found safe" {
  tab = open_call("csn", by: :keys)
  expect said_on(tab) == [step_in] and question_on(tab).contains("battery's cable")
  tab.click("End the call here")
  expect finding_on(tab)[0] == "9 types still fit" and notes_on(tab)[0] == check_from_afar
}
