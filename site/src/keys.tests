import test_tabs { BrowserTab, css, wait }
import ./helpers { answer_count, answers_on, click_and_wait, open_call, question_on }
import ./sentences { get_away, step_in }

with test_tabs

test "a whole call can be taken from the keyboard" {
  tab = open_call("")
  for pressed in ["n", "c", "y", "y", "backspace", "n"] { tab.press(pressed) }
  expect answers_on(tab) == ["No", "Can't tell", "Yes", "No"]
  expect tab.is_visible("Type A3: Hybrid Island")
}

test "each button shows its own keys" {
  expect open_call("n").texts(css(".key-hint")) == ["!", "F2", "Y", "N", "C", "Backspace", "S"]
}

test "no key brings the questions back after the alarm's" {
  tab = open_call("nn")
  for pressed in ["!", "backspace", "n"] { tab.press(pressed) }
  expect tab.is_visible(get_away) and question_on(tab) == ""
}

test "a held key answers once" {
  tab = open_call("")
  tab.key_down("n")
  for _ in 0..3 { tab.key_repeat("n") }
  expect answer_count(tab) == 1
}

test "Enter, held on an answer's button, answers once" {
  tab = open_call("")
  tab.focus(css(".answer-no"))
  tab.key_down("enter")
  for _ in 0..3 { tab.key_repeat("enter") }
  expect answer_count(tab) == 1
}

test "typing on the slip sets off no shortcut" {
  tab = open_call("nny")
  tab.type("Caller", "nancy!")
  tab.press_in("Caller", "backspace")
  expect tab.is_visible("Type C3: Solo Island")
}

test "keys don't answer a question that's behind a dialog" {
  tab = open_call("n")
  tab.click(css(".tile", text: "A1"))
  tab.press("y")
  tab.press("escape")
  expect answer_count(tab) == 1
  tab.press("y")
  expect answer_count(tab) == 2
}

test "Space and Enter don't repeat a clicked answer, but press one that's reached with Tab" {
  tab = open_call("nynny")
  tab.click(css(each(".answer-no", ".answer-yes")))
  wait(2s)
  for pressed in ["space", "enter"] { tab.press(pressed) }
  expect answer_count(tab) == 6 and question_on(tab).starts_with("From the entrance")
  tab.press("tab")
  while not tab.is_focused(css(".answer-no")) { tab.press("shift+tab") }
  tab.press(each("space", "enter"))
  expect tab.has_text(css(".directions"), step_in)
}

test "Space doesn't repeat a clicked skip" {
  tab = open_call("n")
  tab.click("Skip the meter")
  wait(2s)
  tab.press("space")
  expect answer_count(tab) == 7 and question_on(tab).starts_with("From the entrance")
}

test "typing a name with no blank in focus leaves the finding as it was" {
  tab = open_call("nny")
  for pressed in ["t", "o", "n", "backspace", "n", "y"] { tab.press(pressed) }
  expect tab.is_visible("Type C3: Solo Island") and answers_on(tab) == ["No", "No", "Yes"]
  tab.click("Undo last answer")
  expect question_on(tab).contains("GATEWAY")
  tab.press("y")
  expect tab.is_visible("Type C3: Solo Island")
  tab.press("backspace")
  expect question_on(tab).contains("GATEWAY")
}

test "a click on a blank's label puts what's typed in the blank" {
  tab = open_call("nny", by: :keys)
  tab.click(css(".slip label span", text: "Caller"))
  for pressed in ["t", "o", "n", "backspace", "n", "y"] { tab.press(pressed) }
  expect tab.value("Caller") == "tony" and tab.is_visible("Type C3: Solo Island")
}

test "stray typing that was saved with a question on the card doesn't count at the next slip" {
  tab = open_call("nn")
  tab.store(:tab, "stray_typing", "true")
  tab.reload()
  for pressed in ["y", "backspace"] { tab.press(pressed) }
  expect question_on(tab).contains("GATEWAY")
}

table Typed | key: Str {
  yes       | "y"
  no        | "n"
  skip      | "s"
  capital   | "shift+t"
  digit     | "7"
  accented  | "é"
}

table Untyped | key: Str {
  dash        | "-"
  space       | "space"
  arrow       | "down"
  bookmark    | "ctrl+d"
  address_bar | "alt+d"
}

type Move =
  | type_astray(Typed)
  | press(Untyped)
  | backspace
  | type_in_blank
  | type_in_dialog
  | undo
  | end
  | turn_switch
  | reload

type Moves = List<Move> where it.size <= 12

fn click_if_shown(tab: BrowserTab, target: Str) {
  if tab.is_visible(target) { click_and_wait(tab, target) }
}

fn make(tab: BrowserTab, move: Move) {
  match move {
    :type_astray(typed) => tab.press(typed.key)
    :press(untyped) => tab.press(untyped.key)
    :backspace => tab.press("backspace")
    :type_in_blank => if tab.is_visible(css(".slip")) {
      for pressed in ["t", "backspace"] { tab.press_in("Caller", pressed) }
      click_and_wait(tab, css("h1"))
    }
    :type_in_dialog => {
      click_and_wait(tab, css(".tile", showing: "A1"))
      for pressed in ["t", "escape"] { tab.press(pressed) }
    }
    :undo => click_if_shown(tab, css(".tools .ghost"))
    :end => click_if_shown(tab, "End the call here")
    :turn_switch => click_and_wait(tab, "Double-check")
    :reload => tab.reload()
  }
}

test "Backspace goes back unless something was typed astray on this slip" (moves: Moves) {
  set_time_limit(120s)
  tab = open_call("nny")
  var has_typed = false
  for move in moves + [Move.backspace] {
    before = tab.screen()
    is_on_slip = tab.is_visible(css(".slip"))
    can_go_back = answer_count(tab) > 0 or is_on_slip
    make(tab, move)
    if tab.is_visible(css(".emergency")) { return }

    if move == :backspace {
      expect (tab.screen() != before) == (can_go_back and not has_typed)
    }

    if is_on_slip and move == :undo { expect tab.screen() != before }
    if is_on_slip and move is :type_astray(_) | :type_in_dialog {
      expect tab.screen() == before
      has_typed = true
    }

    if not tab.is_visible(css(".slip")) { has_typed = false }
  }
}

test "the alarm and Resume the call work after stray typing, and the next slip starts afresh" {
  tab = open_call("nn")
  click_and_wait(tab, "End the call here")
  for pressed in ["t", "backspace"] { tab.press(pressed) }
  expect tab.is_visible("Resume the call")
  way_out = each("Resume the call", "New call", "!", "f2")
  if way_out is "!" | "f2" {
    tab.press(way_out)
    expect tab.is_visible(get_away)
  } else {
    click_and_wait(tab, way_out)
    click_if_shown(tab, "Clear and start")
    tab.click("End the call here")
    tab.press("backspace")
    expect question_on(tab) != ""
  }
}

test "a held key that brings up the slip isn't stray typing" {
  tab = open_call("nn")
  tab.key_down("y")
  tab.key_repeat("y")
  tab.key_up("y")
  tab.press("backspace")
  expect question_on(tab).contains("GATEWAY")
}
