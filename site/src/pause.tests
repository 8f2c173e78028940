import test_tabs { css }
import ./helpers { open_call, question_on }

with test_tabs

test "two quick presses of N don't answer the garage's check" {
  tab = open_call("nynn")
  for _ in 0..2 { tab.press("n") }
  expect not tab.has_text(css(".question"), "You can go in now")
  expect question_on(tab).starts_with("From the entrance")
}
