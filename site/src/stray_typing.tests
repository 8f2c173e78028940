import test_tabs { BrowserTab, css }
import ./helpers { answer_count, answers_on, click_and_wait, open_call, question_on }
import ./sentences { get_away }

with test_tabs

test "typing a name with no blank in focus leaves the finding as it was" {
  tab = open_call("nny")
  for pressed in ["t", "o", "n", "backspace", "n", "y"] { tab.press(pressed) }
  expect tab.is_visible("Type C3: Solo Island") and answers_on(tab) == ["No", "No", "Yes"]
  tab.click("Undo last answer")
  expect question_on(tab).contains("GATEWAY")
  tab.press("y")
  expect tab.is_visible("Type C3: Solo Island")
  tab.press("backspace")
  expect question_on(tab).contains("GATEWAY")
}

test "a click on a blank's label puts what's typed in the blank" {
  tab = open_call("nny", by: :keys)
  tab.click(css(".slip label span", text: "Caller"))
  for pressed in ["t", "o", "n", "backspace", "n", "y"] { tab.press(pressed) }
  expect tab.value("Caller") == "tony" and tab.is_visible("Type C3: Solo Island")
}

test "stray typing that was saved with a question on the card doesn't count at the next slip" {
  tab = open_call("nn")
  tab.store(:tab, "stray_typing", "true")
  tab.reload()
  for pressed in ["y", "backspace"] { tab.press(pressed) }
  expect question_on(tab).contains("GATEWAY")
}

table Typed | key: Str {
  yes       | "y"
  no        | "n"
  skip      | "s"
  capital   | "shift+t"
  digit     | "7"
  accented  | "é"
}

table Untyped | key: Str {
  dash        | "-"
  space       | "space"
  arrow       | "down"
  bookmark    | "ctrl+d"
  address_bar | "alt+d"
}

type Move =
  | type_astray(Typed)
  | press(Untyped)
  | backspace
  | type_in_blank
  | type_in_dialog
  | undo
  | end
  | turn_switch
  | reload

type Moves = List<Move> where it.size <= 12

fn click_if_shown(tab: BrowserTab, target: Str) {
  if tab.is_visible(target) { click_and_wait(tab, target) }
}

fn make(tab: BrowserTab, move: Move) {
  match move {
    :type_astray(typed) => tab.press(typed.key)
    :press(untyped) => tab.press(untyped.key)
    :backspace => tab.press("backspace")
    :type_in_blank => if tab.is_visible(css(".slip")) {
      for pressed in ["t", "backspace"] { tab.press_in("Caller", pressed) }
      click_and_wait(tab, css("h1"))
    }
    :type_in_dialog => {
      click_and_wait(tab, css(".tile", showing: "A1"))
      for pressed in ["t", "escape"] { tab.press(pressed) }
    }
    :undo => click_if_shown(tab, css(".tools .ghost"))
    :end => click_if_shown(tab, "End the call here")
    :turn_switch => click_and_wait(tab, "Double-check")
    :reload => tab.reload()
  }
}

test "Backspace goes back unless something was typed astray on this slip" (moves: Moves) {
  set_time_limit(120s)
  tab = open_call("nny")
  var has_typed = false
  for move in moves + [Move.backspace] {
    before = tab.screen()
    is_on_slip = tab.is_visible(css(".slip"))
    can_go_back = answer_count(tab) > 0 or is_on_slip
    make(tab, move)
    if tab.is_visible(css(".emergency")) { return }

    if move == :backspace {
      expect (tab.screen() != before) == (can_go_back and not has_typed)
    }

    if is_on_slip and move == :undo { expect tab.screen() != before }
    if is_on_slip and move is :type_astray(_) | :type_in_dialog {
      expect tab.screen() == before
      has_typed = true
    }

    if not tab.is_visible(css(".slip")) { has_typed = false }
  }
}

test "the alarm and Resume the call work after stray typing, and the next slip starts afresh" {
  tab = open_call("nn")
  click_and_wait(tab, "End the call here")
  for pressed in ["t", "backspace"] { tab.press(pressed) }
  expect tab.is_visible("Resume the call")
  way_out = each("Resume the call", "New call", "!", "f2")
  if way_out is "!" | "f2" {
    tab.press(way_out)
    expect tab.is_visible(get_away)
  } else {
    click_and_wait(tab, way_out)
    click_if_shown(tab, "Clear and start")
    tab.click("End the call here")
    tab.press("backspace")
    expect question_on(tab) != ""
  }
}

test "a held key that brings up the slip isn't stray typing" {
  tab = open_call("nn")
  tab.key_down("y")
  tab.key_repeat("y")
  tab.key_up("y")
  tab.press("backspace")
  expect question_on(tab).contains("GATEWAY")
}

test "stray typing is forgotten as soon as its slip is left" {
  tab = open_call("nny")
  tab.press("t")
  expect tab.stored(:tab, "stray_typing") == "true"
  tab.click(each("Undo last answer", "Double-check", css(".alarm")))
  expect tab.stored(:tab, "stray_typing") == "false"
}

test "a letter that takes Alt or AltGr is typing, but a command isn't" {
  (pressed, is_typing) =
    each(("alt+ł", true), ("ctrl+alt+ł", true), ("ctrl+alt+l", false), ("meta+l", false))
  tab = open_call("nny")
  tab.press(pressed)
  tab.press("backspace")
  expect tab.is_visible("Type C3: Solo Island") == is_typing
}
