import test_tabs { css }
import ./helpers { click_and_wait, column, finding_on, give, notes_on, open_call, question_on }
import ./sentences { get_away, hybrid_kit, rests_on_box_and_light, stays_live }

with test_tabs

test "the call in README.md runs as it's shown there" {
  tab = open_call("")
  for (asked_about, pressed, left) in [
    ("smoke, hissing or swelling from the battery", "n", 9),
    ("SOLAR", "y", 6),
    ("GATEWAY", "n", 4),
    ("STAYS LIVE", "n", 4),
    ("marked BATTERY", "n", 2),
    ("smoke, hissing or swelling in the garage", "n", 2),
    ("BACKUP", "n", 1),
  ] {
    expect question_on(tab).contains(asked_about)
    give(tab, pressed, by: :keys)
    expect tab.texts(css(".possibilities [role=status]")) == ["{left} of 9"]
  }

  expect finding_on(tab) == ["Type A1: Hybrid Saver", "Identified"] and column(tab, 1).size == 7
  expect notes_on(tab) == [stays_live, hybrid_kit, rests_on_box_and_light]
}

test "the alarm ends the questions at any point, even after the last" {
  tab = open_call("c".repeat(each(0..=14)))
  tab.click(css(".alarm"))
  expect tab.is_visible(get_away)
  expect tab.is_visible("Hang up and call emergency services.")
  expect question_on(tab) == "" and not tab.is_visible("Back")
}

test "a yes to either safety check ends the questions" {
  tab = open_call(each("y", "nynnny"))
  expect tab.is_visible(get_away) and question_on(tab) == ""
}

test "a double click answers just one question" {
  tab = open_call("")
  tab.double_click(css(".answer-no"))
  expect question_on(tab).contains("SOLAR")
}

test "Back asks the last question again" {
  tab = open_call("ny")
  click_and_wait(tab, "Back")
  expect question_on(tab).contains("SOLAR")
  tab.click("Back")
  expect tab.is_disabled("Back") and tab.is_disabled("New call")
}

test "a new call starts only once it's confirmed" {
  tab = open_call("y")
  tab.click("New call")
  tab.click("Cancel")
  expect tab.is_visible(get_away)
  tab.click("New call")
  tab.click("Clear and start")
  expect question_on(tab).starts_with("Have you noticed") and tab.is_disabled("New call")
}

test "each answer says what it would do" {
  tab = open_call("")
  expect tab.texts(css(".answers small"))
    == ["ends the questions", "carry on", "carry on with care"]
  give(tab, "ny")
  expect tab.texts(css(".answers small")) == ["leaves 2", "leaves 4", "keeps all 6"]
}

test "the page survives being used at random" {
  set_time_limit(120s)
  open_call(each("n", "nynnnn", "nny")).run_random_steps(60)
}

test "it survives that with Double-check on too" {
  set_time_limit(120s)
  open_call("*nnyyynnnyy").run_random_steps(60)
}
