import test_tabs { css }
import ./helpers { open_call }

with test_tabs

test "the route follows the caller" {
  (answers, stop) = each(("", "Safety"), ("n", "Meter"), ("nnnn", "Garage"), ("nnnnnn", "Slip"))
  expect open_call(answers).texts(css(".route [aria-current]")) == [stop]
}

test "a place that wasn't needed is struck out" {
  tab = open_call("nny")
  expect tab.texts(css(".route .is-done")) == ["Safety", "Meter"]
  expect tab.texts(css(".route s")) == ["Garage"]
}
