import test_tabs { css }
import ./helpers { click_and_wait, give, open_call, question_on }
import ./sentences { garage_check, get_away, step_in }

with test_tabs

test "a call begins with safety, and the caller is told when to move" {
  tab = open_call("")
  expect question_on(tab).starts_with("Have you noticed any smoke, hissing or swelling")
  give(tab, "n")
  expect tab.has_text(css(".directions"), "walk out to your electric meter")
  expect question_on(tab) == "Is there a red label near the meter with the word SOLAR on it?"
  expect tab.has_text(css(".hint"), "the size of a postcard")
  give(tab, "y")
  expect tab.count(css(".directions")) == 0
  give(tab, "nnn")
  expect tab.has_text(css(".directions"), "walk to the garage, and stop at the entrance")
  give(tab, "n")
  expect tab.has_text(css(".directions"), step_in)
}

test "a caller who can't tell whether the garage is safe is kept out of it" {
  tab = open_call(each("nynnnc", "nynnncc"))
  expect tab.has_text(css(".directions"), "stay out of the garage")
}

test "they're asked to stay out before every sign in the garage, in the longest call too" {
  tab = open_call("c".repeat(8))
  for _ in 0..6 {
    expect tab.has_text(css(".directions"), "stay out of the garage")
    give(tab, "c")
  }

  expect question_on(tab) == ""
}

test "they're still asked to stay out after a correction has sent them back to the meter" {
  tab = open_call("nynnnc")
  tab.click("Gray box marked BATTERY: Yes")
  give(tab, "n")
  expect tab.has_text(css(".directions"), "stay out of the garage")
  expect tab.has_text(css(".directions"), "walk back")
}

test "they're asked to come out once their No at the garage is changed to Can't tell" {
  tab = open_call(each("nynnnn", "nynnnnc"))
  tab.click("{garage_check}: Can't tell")
  expect tab.has_text(css(".directions"), "come out of the garage now, and stay out")
}

test "a caller who found the garage safe is invited in again after going back to the meter" {
  tab = open_call("nynnnn")
  tab.click("Gray box marked BATTERY: Yes")
  give(tab, "n")
  expect question_on(tab).starts_with("Does the battery's cable")
  expect not tab.has_text(css(".directions"), "stop at the entrance")
  expect tab.has_text(css(".directions"), "into the garage")
}

test "a caller at the garage is sent back when Back reaches a question at the meter" {
  tab = open_call("nynnnn")
  for _ in 0..2 { click_and_wait(tab, "Back") }
  expect question_on(tab).contains("near the meter")
  expect tab.has_text(css(".question"), "go back to the meter")
}

test "a caller who has just been sent to the garage is sent back if a correction needs the meter" {
  tab = open_call("nynnn")
  tab.click("Gray box marked BATTERY: Yes")
  expect tab.has_text(css(".question"), "go back to the meter")
  tab.reload()
  expect tab.has_text(css(".question"), "go back to the meter")
}

test "a caller who was kept out is invited in once their Can't tell is changed to No" {
  tab = open_call("nynnncc")
  tab.click("{garage_check}: No")
  expect tab.has_text(css(".question"), step_in)
}

test "a caller who's already in the right place isn't told to move" {
  tab = open_call("nynnn")
  for _ in 0..2 { click_and_wait(tab, "Back") }
  give(tab, "n")
  expect tab.is_visible("The caller should still be at the meter.")
  tab.click(each("Back", "Red SOLAR label: Can't tell"))
  expect tab.is_visible("The caller should still be at the meter.")
}

test "the alarm ends the questions at any point, even after the last" {
  tab = open_call("c".repeat(each(0..=14)))
  tab.click(css(".alarm"))
  expect tab.is_visible(get_away)
  expect tab.is_visible("Hang up and call emergency services.")
  expect question_on(tab) == "" and not tab.is_visible("Back")
}

test "a yes to either safety check ends the questions" {
  tab = open_call(each("y", "nynnny"))
  expect tab.is_visible(get_away) and question_on(tab) == ""
}

test "a double click answers just one question" {
  tab = open_call("")
  tab.double_click(css(".answer-no"))
  expect question_on(tab).contains("SOLAR")
}

test "Back asks the last question again" {
  tab = open_call("ny")
  click_and_wait(tab, "Back")
  expect question_on(tab).contains("SOLAR")
  tab.click("Back")
  expect tab.is_disabled("Back") and tab.is_disabled("New call")
}

test "a new call starts only once it's confirmed" {
  tab = open_call("y")
  tab.click("New call")
  tab.click("Cancel")
  expect tab.is_visible(get_away)
  tab.click("New call")
  tab.click("Clear and start")
  expect question_on(tab).starts_with("Have you noticed") and tab.is_disabled("New call")
}

test "each answer says what it would do" {
  tab = open_call("")
  expect tab.texts(css(".answers small"))
    == ["ends the questions", "carry on", "carry on with care"]
  give(tab, "ny")
  expect tab.texts(css(".answers small")) == ["leaves 2", "leaves 4", "keeps all 6"]
}

test "the page survives being used at random" {
  set_time_limit(120s)
  open_call(each("n", "nynnnn", "nny")).run_random_steps(60)
}

test "it survives that with Double-check on too" {
  set_time_limit(120s)
  open_call("*nnyyynnnyy").run_random_steps(60)
}
