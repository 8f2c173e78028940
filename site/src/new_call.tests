import test_tabs { css }
import ./helpers { answer_count, click_and_wait, give, open_call }

with test_tabs

test "Cancel, Escape and Enter all keep the call, even after an earlier one was cleared" {
  tab = open_call("n")
  tab.click("New call")
  tab.click("Clear and start")
  give(tab, "ny")
  tab.click("New call")
  expect tab.count(css("dialog")) == 1
  way_out = each("Cancel", "escape", "enter")
  if way_out == "Cancel" { tab.click(way_out) } else { tab.press(way_out) }
  expect tab.count(css("dialog")) == 0 and answer_count(tab) == 2
}

test "keys don't change the call behind the dialog, and work again in the new one" {
  tab = open_call("ny")
  tab.click("New call")
  tab.press(each("y", "n", "c", "backspace"))
  expect answer_count(tab) == 2
  tab.click("Clear and start")
  tab.press("n")
  expect answer_count(tab) == 1
}

test "a new call can be started after an alarm has interrupted the first try" {
  tab = open_call("ny")
  click_and_wait(tab, "New call")
  tab.press("!")
  tab.click("New call")
  tab.click("Clear and start")
  expect tab.is_disabled("New call") and tab.count(css(".question")) == 1
}
