import test_tabs { css }
import ./helpers {
  answer_count, click_and_wait, column, copied_text, finding_on, give, notes_on, open_call,
  possible_on, question_on,
}
import ./sentences { charger_kit, get_away, stays_live }

with test_tabs

test "turning it on at the slip asks more signs, until the type is confirmed" {
  tab = open_call("nny")
  expect tab.is_visible("Type C3: Solo Island") and tab.count(css(".tile.close")) == 0
  tab.click("Double-check")
  expect question_on(tab).contains("STAYS LIVE")
  expect possible_on(tab) == "C3" and tab.texts(css(".possibilities [role=status]")) == ["1 of 9"]
  expect tab.texts(css(".tile.close")) == ["A3 close", "B3 close", "C1 close", "C2 close"]
  expect tab.name_of(css(".tile", text: "C1 close"))
    == "C1. Stands alone, no solar. No backup. Close, but ruled out by one answer."
  expect tab.texts(css(".answers small")) == ["leaves 1", "leaves 0", "leaves 1"]
  give(tab, "yynnnnnn")
  expect finding_on(tab) == ["Type C3: Solo Island", "Confirmed"]
  expect column(tab, 1).size == 11 and not column(tab, 1).has("BACKUP light on the battery")
  expect notes_on(tab) == [stays_live, charger_kit]
  tab.click("New call")
  tab.click("Clear and start")
  tab.reload()
  expect tab.is_checked("Double-check") and tab.is_disabled("New call")
  expect not open_call("").is_checked("Double-check")
}

test "a finding that the caller can't back up is only identified" {
  tab = open_call("*nny" + "c".repeat(11))
  note = "Rests on a single answer: Red SOLAR label (no); Cabinet marked GATEWAY (yes)."
  expect finding_on(tab) == ["Type C3: Solo Island", "Identified"]
  expect column(tab, 1).size == 14 and notes_on(tab).last() == note
  expect copied_text(tab).contains("- {note}\n\nBased only")
}

test "there's no switch in an emergency, and it's still on for the next call" {
  tab = open_call("*y")
  expect not tab.is_visible("Double-check")
  tab.click("New call")
  tab.click("Clear and start")
  expect tab.is_checked("Double-check")
}

test "turning it doesn't resume a call that was ended early" {
  tab = open_call("nyy")
  tab.click("End the call here")
  for _ in 0..3 {
    click_and_wait(tab, "Double-check")
    expect tab.is_visible("Resume the call") and column(tab, 3) == ["No", "Yes", "Yes"]
  }
}

test "an early end has nothing to resume, once turning it off has left no question" {
  tab = open_call("*nny")
  tab.click("End the call here")
  tab.click("Double-check")
  expect tab.is_visible("Undo last answer") and not tab.is_visible("Resume the call")
}

test "the keys work while the switch has the focus" {
  tab = open_call("n")
  tab.focus("Double-check")
  for pressed in ["space", "y", "c", "backspace"] { tab.press(pressed) }
  expect tab.is_checked("Double-check") and answer_count(tab) == 2
  tab.press(each("!", "f2"))
  expect tab.is_visible(get_away)
}
