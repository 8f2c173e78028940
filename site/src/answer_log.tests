import test_tabs { css }
import ./helpers { answers_on, open_call, possible_on, question_on }
import ./sentences { get_away }

with test_tabs

test "the log lists each answer" {
  tab = open_call("nyc")
  expect tab.texts(css(".log .subject"))
    == ["Smoke, hissing or swelling", "Red SOLAR label", "Cabinet marked GATEWAY"]
  expect answers_on(tab) == ["No", "Yes", "Can't tell"]
}

test "changing an answer to Can't tell brings its types back" {
  tab = open_call("nyn")
  tab.click("Red SOLAR label: Can't tell")
  expect possible_on(tab) == "A1 A2 B1 B2 C1 C2"
}

test "answers that contradict each other are marked until one is mended" {
  tab = open_call("nyyn")
  tab.click("Red SOLAR label: No")
  expect possible_on(tab) == ""
  expect tab.texts(css(".log mark")) == ["Red SOLAR label", "Gray box marked BATTERY"]
  tab.click("Gray box marked BATTERY: Yes")
  expect possible_on(tab) == "C3" and tab.count(css(".log mark")) == 0
}

test "changing a safety answer to yes ends the questions" {
  tab = open_call("ny")
  tab.click("Smoke, hissing or swelling: Yes")
  expect tab.is_visible(get_away)
  expect question_on(tab) == "" and tab.count(css(".log")) == 0
}
