import test_tabs { css }
import ./helpers { give, open_call }

with test_tabs

test "the route follows the caller" {
  (answers, stop) = each(("", "Safety"), ("n", "Meter"), ("nnnn", "Garage"), ("nnnnnn", "Slip"))
  expect open_call(answers).texts(css(".route [aria-current]")) == [stop]
}

test "a place that wasn't needed is struck out" {
  tab = open_call("nny")
  expect tab.texts(css(".route .is-done")) == ["Safety", "Meter"]
  expect tab.texts(css(".route s")) == ["Garage"]
}

test "a place that the call never reached is struck out, but one that was skipped is ticked" {
  tab = open_call("n", by: :keys)
  tab.click("End the call here")
  expect tab.texts(css(".route .is-done")) == ["Safety"]
  expect tab.texts(css(".route s")) == ["Meter", "Garage"]
  tab.click("Resume the call")
  give(tab, "ss", by: :keys)
  expect tab.texts(css(".route .is-done")) == ["Safety", "Meter", "Garage"]
  expect tab.count(css(".route s")) == 0
}
