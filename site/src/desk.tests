import test_tabs { css }
import ./helpers {
  answer_count, give, open_call, possible_on, question_on, reload_with, said_on, saved_call,
}
import ./sentences { get_away, stay_out_and_look }

with test_tabs

test "a reload keeps the answers and what's written on the slip" {
  tab = open_call("nn")
  tab.reload()
  expect possible_on(tab) == "C1 C2 C3"
  give(tab, "y")
  tab.type("Address", "14 Larch Close")
  tab.reload()
  expect tab.is_visible("Type C3: Solo Island") and tab.value("Address") == "14 Larch Close"
}

test "a reload doesn't bring the questions back after an alarm" {
  tab = open_call("nn")
  tab.click(css(".alarm"))
  tab.reload()
  expect tab.is_visible(get_away) and question_on(tab) == ""
}

test "two tabs hold two calls" {
  first = open_call("n")
  second = open_call("ny")
  give(first, "n")
  second.reload()
  expect possible_on(first) == "C1 C2 C3"
  expect possible_on(second) == "A1 A2 A3 B1 B2 B3"
}

test "the questions and the alarm work when nothing can be saved" {
  tab = open_call("n")
  tab.set_storage_full(true)
  give(tab, "yn")
  expect possible_on(tab) == "A1 A2 B1 B2"
  expect tab.is_visible("This browser couldn't save the call, so don't reload the page.")
  tab.click(css(".alarm"))
  tab.set_storage_full(false)
  tab.type("Caller", "Ann")
  expect tab.is_visible(get_away)
}

test "a saved call that can't be read is replaced by a new one" {
  tab = open_call("ny")
  saved = saved_call(tab)
  reload_with(tab, each("[", saved.replace("first_check", "solar_label")))
  expect question_on(tab).starts_with("Have you noticed") and answer_count(tab) == 0
}

// A page saved this after N Y N N N C. Its names have to be kept, whatever the code now calls them.
const saved_in_doubt = [
  `{"call":{"observations":[{"question":"first_check","answer":"no"},`,
  `{"question":"solar_label","answer":"yes"},{"question":"gateway","answer":"no"},`,
  `{"question":"outage_warning","answer":"no"},{"question":"battery_box","answer":"no"},`,
  `{"question":"garage_check","answer":"cant_tell"}],"is_alarm_raised":false,"is_cut_short":false,`,
  `"is_rerouted":false,"is_doubt_taken_back":false,"last_directions":"stay_out",`,
  `"is_called_out":false,"is_double_checking":false,"second_looks":[],"skips":[],"skipped":[]},`,
  `"papers":{"began_at":"2027-03-01T09:00:00.000252Z","entries":[["caller","Ada"]]}}`,
].join("")

test "a call that an earlier page saved still opens, and is saved in the same words" {
  tab = open_call("")
  reload_with(tab, saved_in_doubt)
  expect said_on(tab) == [stay_out_and_look] and question_on(tab).contains("BACKUP")
  for control in ["End the call here", "Resume the call"] { tab.click(control) }
  expect saved_call(tab) == saved_in_doubt
}
