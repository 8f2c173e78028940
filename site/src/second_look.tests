// What the page does when Double-check is on, and the answers leave no type.
import test_tabs { BrowserTab, css, wait }
import ./helpers {
  answer_count, answers_on, click_and_wait, column, copied_text, finding_on, give, open_call,
  possible_on, question_on, said_on,
}
import ./sentences {
  back_in, back_to_meter, check_from_afar, come_out, garage_check, one_answer_again,
  read_check_first, stay_out_and_look,
}

with test_tabs

fn looks_again_at(tab: BrowserTab, sign: Str) -> Bool {
  tab.texts(css(".script .eyebrow")) == ["Second look · Read aloud"]
    and question_on(tab).contains(sign)
}

test "second looks go upward, and catch a missed label" {
  tab = open_call("*nnyyyny")
  expect looks_again_at(tab, "roof")
    and possible_on(tab) == ""
    and said_on(tab) == [one_answer_again]
  expect tab.name_of(css(".question figure > svg")) == "Drawing: Solar panels on the roof"
  expect tab.texts(css(".answers small")) == ["leaves 0", "leaves 1", "leaves 1"]
  give(tab, "y")
  expect looks_again_at(tab, "red label")
  expect tab.texts(css(".answers small")) == ["leaves 2", "leaves 0", "leaves 2"]
  for pressed in ["y", "n"] { tab.press(pressed) }
  expect possible_on(tab) == "A3 B3" and tab.is_visible(read_check_first)
  wait(2s)
  give(tab, "nnyn")
  expect finding_on(tab) == ["Type B3: Add-on Island", "Confirmed"]
  expect column(tab, 3) == [
    "No",
    "Yes (first said No)",
    "Yes",
    "Yes",
    "Yes",
    "No",
    "Yes (asked twice)",
    "No",
    "No",
    "Yes",
    "No",
  ]
  expect column(tab, 4)[1] == "Rules out C1, C2, C3"
  text = copied_text(tab)
  expect text.contains("Red SOLAR label (yes, first said no). Rules out C1, C2, C3.")
  expect text.contains("Solar panels on the roof (yes, asked twice). Rules out nothing more.")
}

test "when they run out the slip says Recheck, and undoing one restores the first answer" {
  tab = open_call("*nnyyynyyn")
  expect tab.texts(css(".stamp")) == ["Recheck"]
  expect column(tab, 3)
    == ["No", "No (asked twice)", "Yes", "Yes", "Yes", "No", "Yes (asked twice)"]
  tab.press("backspace")
  expect looks_again_at(tab, "red label")
  give(tab, "c")
  expect possible_on(tab) == "A3 B3" and answers_on(tab)[1] == "Can't tell"
  tab.reload()
  click_and_wait(tab, "Back")
  expect answers_on(tab)[1] == "No" and possible_on(tab) == "" and looks_again_at(tab, "red label")
  expect said_on(tab) == ["{back_to_meter} {one_answer_again}"]
  click_and_wait(tab, "Back")
  expect looks_again_at(tab, "roof") and answer_count(tab) == 7
  tab.click("Back")
  expect question_on(tab).contains("roof") and not looks_again_at(tab, "roof")
}

test "a second look can send the caller back to the meter, and the next sign into the garage" {
  tab = open_call("*nnyyynnny")
  expect looks_again_at(tab, "the same box") and said_on(tab) == [one_answer_again]
  give(tab, "y")
  expect looks_again_at(tab, "red label") and said_on(tab) == ["{back_to_meter} {one_answer_again}"]
  give(tab, "y")
  expect possible_on(tab) == "A3" and said_on(tab) == [back_in]
  expect question_on(tab).contains("two boxes")
}

test "a second look keeps a doubtful caller out, outlasts an early end, and needs the switch" {
  tab = open_call("*nnyyynncy")
  expect looks_again_at(tab, "the same box")
    and said_on(tab) == ["{stay_out_and_look} {one_answer_again}"]
  card = tab.texts(css(".question"))
  tab.click("End the call here")
  expect tab.texts(css(".stamp")) == ["Recheck"]
  expect tab.has_text(css(".notes"), check_from_afar)
  tab.click("Resume the call")
  expect tab.texts(css(".question")) == card
  tab.click("Double-check")
  expect tab.texts(css(".stamp")) == ["Recheck"] and column(tab, 1).size == 9
}

test "a caller who grows unsure during a second look is told to come out first" {
  tab = open_call("*nnyyynnny")
  tab.click("{garage_check}: Can't tell")
  expect said_on(tab) == ["{come_out} {one_answer_again}"]
}

test "a correction changes only the new answer, and brings no third look" {
  tab = open_call("*nnyyynyyy")
  tab.click("Red SOLAR label: No")
  expect tab.texts(css(".stamp")) == ["Recheck"] and column(tab, 3)[1] == "No (asked twice)"
  tab.click("Red SOLAR label: Can't tell")
  tab.click("End the call here")
  expect column(tab, 3)[1] == "Can't tell (first said No)"
}

test "turning the switch on brings second looks at answers that already clash" {
  tab = open_call("nyyn")
  tab.click("Red SOLAR label: No")
  tab.click("Double-check")
  expect looks_again_at(tab, "marked BATTERY")
}
