import test_tabs { css, wait }
import ./helpers { answer_count, answers_on, open_call, question_on }
import ./sentences { get_away, step_in }

with test_tabs

test "a whole call can be taken from the keyboard" {
  tab = open_call("")
  for pressed in ["n", "c", "y", "y", "backspace", "n"] { tab.press(pressed) }
  expect answers_on(tab) == ["No", "Can't tell", "Yes", "No"]
  expect tab.is_visible("Type A3: Hybrid Island")
}

test "each button shows its own keys" {
  expect open_call("n").texts(css(".key-hint")) == ["!", "F2", "Y", "N", "C", "Backspace", "S"]
}

test "no key brings the questions back after the alarm's" {
  tab = open_call("nn")
  for pressed in ["!", "backspace", "n"] { tab.press(pressed) }
  expect tab.is_visible(get_away) and question_on(tab) == ""
}

test "a held key answers once" {
  tab = open_call("")
  tab.key_down("n")
  for _ in 0..3 { tab.key_repeat("n") }
  expect answer_count(tab) == 1
}

test "Enter, held on an answer's button, answers once" {
  tab = open_call("")
  tab.focus(css(".answer-no"))
  tab.key_down("enter")
  for _ in 0..3 { tab.key_repeat("enter") }
  expect answer_count(tab) == 1
}

test "typing on the slip sets off no shortcut" {
  tab = open_call("nny")
  tab.type("Caller", "nancy!")
  tab.press_in("Caller", "backspace")
  expect tab.is_visible("Type C3: Solo Island")
}

test "keys don't answer a question that's behind a dialog" {
  tab = open_call("n")
  tab.click(css(".tile", text: "A1"))
  tab.press("y")
  tab.press("escape")
  expect answer_count(tab) == 1
  tab.press("y")
  expect answer_count(tab) == 2
}

test "Space and Enter don't repeat a clicked answer, but press one that's reached with Tab" {
  tab = open_call("nynny")
  tab.click(css(each(".answer-no", ".answer-yes")))
  wait(2s)
  for pressed in ["space", "enter"] { tab.press(pressed) }
  expect answer_count(tab) == 6 and question_on(tab).starts_with("From the entrance")
  tab.press("tab")
  while not tab.is_focused(css(".answer-no")) { tab.press("shift+tab") }
  tab.press(each("space", "enter"))
  expect tab.has_text(css(".directions"), step_in)
}

test "Space doesn't repeat a clicked skip" {
  tab = open_call("n")
  tab.click("Skip the meter")
  wait(2s)
  tab.press("space")
  expect answer_count(tab) == 7 and question_on(tab).starts_with("From the entrance")
}
