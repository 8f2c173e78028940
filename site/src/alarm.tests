import test_tabs { BrowserTab, css }
import ./helpers { click_and_wait, open_call, question_on }
import ./sentences { get_away }

with test_tabs

type Control = red_button | alarm_key | function_key

// A click needs exactly one match, so this also fails if a second red button shows behind a dialog.
fn raise_alarm(tab: BrowserTab, control: Control) {
  match control {
    :red_button => tab.click(css(".alarm"))
    :alarm_key => tab.press("!")
    :function_key => tab.press("f2")
  }
}

fn shows_only_advice(tab: BrowserTab) -> Bool {
  tab.is_visible(get_away) and question_on(tab) == "" and tab.count(css("dialog")) == 0
}

test "the alarm works while a type's details are open" {
  tab = open_call(each("", "nynnnn", "nny"))
  tab.click(css(".tile", text: "B2"))
  expect tab.is_visible("B2 · Add-on Reserve")
  raise_alarm(tab, each(Control.all))
  expect shows_only_advice(tab)
}

test "the alarm works while a new call is being confirmed, and the answers are kept" {
  answers = each("n", "nny", "cccccccccccccc")
  tab = open_call(answers)
  tab.click("New call")
  expect tab.is_visible("Clear and start")
  raise_alarm(tab, each(Control.all))
  expect shows_only_advice(tab)
  expect tab.count(css(".observations tbody tr")) == answers.size + 1  // The last is the alarm's.
}

test "the alarm's key takes the dialog away from the advice, even if the last call was an emergency" {
  tab = open_call("y")
  tab.click("New call")
  raise_alarm(tab, each(Control.alarm_key, Control.function_key))
  expect shows_only_advice(tab)
}

test "pressing Enter twice on a type doesn't raise the alarm" {
  tab = open_call("n")
  tab.focus(css(".tile", text: "B2"))
  tab.press("enter")
  expect tab.count(css("dialog")) == 1
  tab.press("enter")
  expect question_on(tab).contains("SOLAR") and tab.count(css("dialog")) == 0
}

test "a double click on a type doesn't raise the alarm that opens under the pointer" {
  tab = open_call("n")
  tab.resize(1024, 860)
  tile = css(".tile", text: "A1")
  tab.double_click(tile)
  expect tab.bounding_box(css(".alarm")).overlaps(tab.bounding_box(tile))
  expect question_on(tab).contains("SOLAR")
}

test "the alarm's key works after a click on a dialog's text has taken the focus off its buttons" {
  tab = open_call("n")
  tab.click(each(css(".tile", text: "B2"), css("button", text: "New call")))
  tab.point_at(css("dialog h2"), 5.0, 5.0)  // This moves the test to a real browser.
  tab.click(css("dialog h2"))
  tab.press(each("!", "f2"))
  expect shows_only_advice(tab)
}

test "the alarm works whichever control was used last, even one that has since gone" {
  tab = open_call("ny")
  clicks = each(
    "Back|Back",
    "Red SOLAR label: No",
    "End the call here",
    "End the call here|Copy as text",
    "End the call here|Resume the call",
    "New call|Cancel",
    "New call|Clear and start",
  )
  for label in clicks.split('|') { click_and_wait(tab, label) }
  raise_alarm(tab, each(Control.all))
  expect shows_only_advice(tab)
}

test "in one of the slip's blanks `!` is only typed, but the red button works" {
  tab = open_call("nny")
  tab.press_in("Caller", "!")
  expect tab.is_visible("Type C3: Solo Island")
  raise_alarm(tab, :red_button)
  expect shows_only_advice(tab)
}

test "F2 works in each of the slip's blanks, and keeps what was typed" {
  blank = each("Caller", "Address", "Taken by")
  tab = open_call("nny")
  tab.type(blank, "12 Elm Street!")
  expect tab.is_visible("Type C3: Solo Island") and tab.is_focused(blank)
  raise_alarm(tab, :function_key)
  expect shows_only_advice(tab) and tab.value(blank) == "12 Elm Street!"
}
