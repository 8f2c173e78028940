// What the page does when the caller can't get to the meter or the garage.
import test_tabs { BrowserTab, css, wait }
import ./helpers {
  answer_count, answers_on, click_and_wait, column, copied_text, finding_on, give, open_call,
  possible_on, question_on, reload_with, said_on, saved_call,
}
import ./sentences {
  back_to_meter, check_from_afar, garage_check, read_check_first, stay_out_after_skip,
}

with test_tabs

const skipped = "Can't tell (skipped)"

fn skipped_count(tab: BrowserTab) -> Int { column(tab, 3).count(cell => cell == skipped) }

fn expect_no_skip(tab: BrowserTab) {
  before = tab.screen()
  give(tab, "s", by: :keys)
  expect tab.screen() == before and not before.contains("Skip the")
}

test "the first card can't be skipped, and a type can be found without the meter" {
  tab = open_call("")
  expect_no_skip(tab)
  give(tab, "n", by: :keys)
  tab.click("Skip the meter")
  expect answer_count(tab) == 7 and tab.texts(css(".possibilities [role=status]")) == ["9 of 9"]
  expect tab.has_text(css(".directions"), "walk to the garage")
  wait(2s)
  give(tab, "nyn", by: :keys)
  expect finding_on(tab) == ["Type A1: Hybrid Saver", "Identified"]
  expect column(tab, 1).size == 10 and skipped_count(tab) == 6
  for row in 2..=7 {
    expect tab.texts(css(".observations tr:nth-child({row}) td"))[1..]
      == ["At the meter", skipped, "Rules out nothing"]
  }
}

test "a skip leaves out what wouldn't be asked, and is one step back after a reload" {
  tab = open_call("nys", by: :keys)
  expect answer_count(tab) == 6 and not tab.has_text(css(".log"), "roof")
  expect tab.texts(css(".possibilities [role=status]")) == ["6 of 9"]
  tab.reload()
  tab.click("Back")
  expect answer_count(tab) == 2 and question_on(tab).contains("GATEWAY")
  expect tab.has_text(css(".directions"), "go back to the meter")
}

test "skipping the garage brings the slip, where it can be undone" {
  tab = open_call("nynnynn", by: :keys)
  tab.click("Skip the garage")
  expect tab.texts(css(".stamp")) == ["Not settled"] and possible_on(tab) == "A1 A2 B1 B2"
  expect column(tab, 3)[7..] == [skipped; 5] and skipped_count(tab) == 5
  expect not column(tab, 1).has("SOLAR pipe from the ceiling") and said_on(tab) == []
  expect copied_text(tab).contains("HYBRID badge (can't tell, skipped)")
  tab.click("Undo last answer")
  expect answer_count(tab) == 7 and question_on(tab).contains("battery's cable")
}

test "both places can be skipped with Double-check on, and S is only a letter on the slip" {
  tab = open_call("*nnysns", by: :keys)
  expect_no_skip(tab)
  for pressed in ["shift+s", "a", "n", "d", "s"] { tab.press_in("Caller", pressed) }
  expect tab.value("Caller") == "Sands"
  expect finding_on(tab) == ["Type C3: Solo Island", "Identified"]
  expect column(tab, 1).size == 14 and skipped_count(tab) == 10
}

test "a corrected answer loses its mark for good, but still goes with its skip" {
  tab = open_call("ns", by: :keys)
  tab.click("Red SOLAR label: No")
  tab.click("Cabinet marked GATEWAY: Yes")
  tab.click("Solar panels on the roof: Can't tell")
  expect finding_on(tab) == ["Type C3: Solo Island", "Identified"] and skipped_count(tab) == 4
  for answer in ["No", "Can't tell"] { tab.click("Solar panels on the roof: {answer}") }
  if each(false, true) { tab.reload() }
  expect column(tab, 3)[6] == "Can't tell" and skipped_count(tab) == 3
  tab.press("backspace")
  expect answer_count(tab) == 1 and question_on(tab).contains("SOLAR")
}

test "a second look can't be skipped" {
  tab = open_call("*nnyyyny")
  expect tab.has_text(css(".script"), "Second look") and question_on(tab).contains("roof")
  expect_no_skip(tab)
  give(tab, "yynnyn", by: :keys)
  text = copied_text(tab)
  expect text.contains("Red SOLAR label (yes, first said no)")
  expect text.contains("Solar panels on the roof (yes, asked twice)")
}

test "S does nothing behind a dialog, after an early end or in an emergency" {
  tab = open_call("n", by: :keys)
  tab.click(each("New call", css(".tile", text: "A1"), "End the call here", css(".alarm")))
  saved = saved_call(tab)
  tab.press("s")
  expect saved_call(tab) == saved
}

test "a skip starts the wait at the garage's check, and is refused during it" {
  tab = open_call("nynn", by: :keys)
  tab.press(each("s", "n"))
  count = answer_count(tab)
  wait(600ms)
  tab.press(each("s", "n"))
  expect answer_count(tab) == count and tab.is_visible(read_check_first)
  wait(500ms)
  tab.press("s")
  expect tab.texts(css(".stamp")) == ["Not settled"]
}

test "a double click skips one place, whether or not the garage's check comes next" {
  (answers, next) = each(("nynnn", "From the entrance"), ("nynnnn", "battery's cable"))
  tab = open_call(answers)
  tab.click("Gray box marked BATTERY: Yes")
  tab.double_click("Skip the meter")
  expect question_on(tab).contains(next)
}

test "skipping the garage's check keeps the caller out, and warns the van even after Back" {
  tab = open_call("nss", by: :keys)
  tab.reload()
  expect said_on(tab) == [stay_out_after_skip]
  expect tab.has_text(css(".notes"), check_from_afar) and not copied_text(tab).contains("stay out")
  tab.click("Undo last answer")
  expect answer_count(tab) == 7 and question_on(tab).starts_with("From the entrance")
  tab.click("End the call here")
  expect tab.has_text(css(".notes"), check_from_afar)
  expect tab.texts(css(".observations tr:last-child td"))
    == [garage_check, "At the garage", skipped, "Not confirmed safe"]
}

test "Back leaves no doubt if the skipped check was changed to No" {
  tab = open_call("nss", by: :keys)
  tab.click("{garage_check}: No")
  tab.click("Undo last answer")
  tab.click("End the call here")
  expect column(tab, 1).size == 7 and not tab.has_text(css(".notes"), check_from_afar)
}

test "a call that was saved before there were skips still opens" {
  tab = open_call("nc", by: :keys)
  saved = saved_call(tab)
  older = saved.replace(`,"skips":[],"skipped":[]`, "")
  expect not older.contains("skip")
  reload_with(tab, older)
  give(tab, "ss", by: :keys)
  expect column(tab, 3)[..3] == ["No", "Can't tell", skipped]
}

test "a correction can reopen a skipped place, and Back then undoes each skip by itself" {
  tab = open_call("nys", by: :keys)
  click_and_wait(tab, "Red SOLAR label: Can't tell")
  expect said_on(tab) == [back_to_meter] and question_on(tab).contains("roof")
  give(tab, "s", by: :keys)
  expect question_on(tab).starts_with("From the entrance") and answer_count(tab) == 7
  tab.press("backspace")
  expect question_on(tab).contains("roof") and answer_count(tab) == 6
  tab.press("backspace")
  expect question_on(tab).contains("GATEWAY") and answers_on(tab) == ["No", "Can't tell"]
}
