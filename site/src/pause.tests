import test_tabs { BrowserTab, css, wait }
import ./helpers { answer_count, column, open_call, question_on, saved_call }
import ./sentences { garage_check, get_away, read_check_first, step_in }

with test_tabs

fn shows_check(tab: BrowserTab) -> Bool { question_on(tab).starts_with("From the entrance") }

test "two quick presses of N don't answer the garage's check" {
  tab = open_call("nynn")
  for _ in 0..2 { tab.press("n") }
  expect not tab.has_text(css(".question"), "You can go in now")
  expect shows_check(tab)
}

fn bring_up_check() -> BrowserTab {
  tab = open_call("nynn")
  tab.press("n")
  tab
}

test "No and Can't tell are refused for a second, which a refusal doesn't restart" {
  tab = bring_up_check()
  (no, unsure) = each((Move.no_key, Move.unsure_key), (Move.no_click, Move.unsure_click))
  wait(300ms)
  make(tab, no)
  wait(500ms)
  make(tab, unsure)
  wait(300ms)
  expect shows_check(tab) and tab.is_visible(read_check_first) and answer_count(tab) == 5
  make(tab, no)
  expect tab.has_text(css(".question"), step_in) and not tab.is_visible(read_check_first)
}

test "Yes and the alarm work at once, and the next call has no wait" {
  tab = bring_up_check()
  wait(300ms)
  tab.press(each("y", "!", "f2"))
  expect tab.is_visible(get_away)
  tab.click("New call")
  tab.click("Clear and start")
  for pressed in ["n", "n", "y"] { tab.press(pressed) }
  expect tab.is_visible("Type C3: Solo Island")
}

test "two quick presses of Y answer the garage's check, and start an emergency" {
  tab = open_call("nynny", by: :keys)
  tab.press("y")
  wait(150ms)
  tab.press("y")
  expect tab.texts(css(".stamp")) == ["Emergency"] and column(tab, 1).size == 7
  expect tab.texts(css(".observations tr:last-child td"))
    == [garage_check, "At the garage", "Yes", "Danger reported"]
}

test "there's no wait when Back, a correction or a reload brings up the check" {
  tab = bring_up_check()
  ways_back: List<List<Move>> = [[:end, :back], [:correct(true), :correct(false)], [:reload]]
  for move in ways_back[each(0..3)] { make(tab, move) }
  tab.press("n")
  expect tab.has_text(css(".question"), step_in)
}

test "a call that's cleared during the second leaves no wait or reminder behind" {
  tab = bring_up_check()
  tab.press("n")
  tab.click("New call")
  tab.click("Clear and start")
  expect not tab.is_visible(read_check_first)
  tab.press("n")
  expect answer_count(tab) == 1
}

test "a double click on Yes stops at the check, where a key or a new click still reports danger" {
  tab = open_call("nynny")
  tab.double_click(css(".answer-yes"))
  expect shows_check(tab) and answer_count(tab) == 6 and not tab.is_visible(read_check_first)
  if each(true, false) {
    tab.press("y")
  } else {
    wait(600ms)  // The run is over, but the pause isn't.
    tab.click(css(".answer-yes"))
  }

  expect tab.is_visible(get_away)
}

test "a double click that begins at the check answers just the check" {
  tab = open_call("nynnn")
  (button, said) = each((".answer-yes", get_away), (".answer-no", step_in))
  tab.double_click(css(button))
  expect tab.has_text(css("main"), said)
}

test "the second click on a skip gets the reminder too" {
  tab = open_call("n")
  tab.double_click("Skip the meter")
  expect shows_check(tab) and tab.is_visible(read_check_first)
}

test "the second click on No gets the reminder, which moves no button" {
  set_time_limit(120s)
  (width, height) = each((390, 760), (1280, 720))
  tab = open_call("nynn")
  tab.resize(width, height)
  tab.double_click(css(".answer-no"))
  expect shows_check(tab) and tab.is_visible(read_check_first)
  buttons = tab.bounding_box(css(".answers"))
  tab.reload()
  expect not tab.is_visible(read_check_first) and tab.bounding_box(css(".answers")).y == buttons.y
}

type Move = no_key | no_click | unsure_key | unsure_click | back | end | reload | correct(Bool)

table Gap | time: Duration {
  instant | 0ms
  brief   | 300ms
  long    | 800ms
}

type Moves = List<(Gap, Move)> where it.size <= 16

fn button_for(move: Move) -> Text? {
  match move {
    :no_click => css(".answer-no")
    :unsure_click => css(".answer-cant_tell")
    :end => "End the call here"
    :correct(is_seen) => "Gray box marked BATTERY: {if is_seen { "Yes" } else { "No" }}"
    else => none
  }
}

fn make(tab: BrowserTab, move: Move) {
  match move {
    :no_key => tab.press("n")
    :unsure_key => tab.press("c")
    :back => tab.press("backspace")
    :reload => tab.reload()
    else => if button_for(move) is some(button) and tab.is_visible(button) { tab.click(button) }
  }
}

test "an answer is refused just in the second after one brought up the check" (moves: Moves) {
  set_time_limit(120s)
  tab = open_call("nynn")
  var since_brought_up: Duration? = none, is_reminded = false
  var last_clicked: Move? = none, since_clicked = 0s
  for (gap, move) in [(Gap.instant, Move.no_key)] + moves {
    wait(gap.time)
    since_brought_up = since_brought_up.map(time => time + gap.time)
    since_clicked += gap.time
    is_answer = move is :no_key | :no_click | :unsure_key | :unsure_click and question_on(tab) != ""
    is_refused = is_answer and since_brought_up is some(time) and time < 1s
    is_repeat = is_answer and last_clicked == move and since_clicked <= 500ms
    if button_for(move) is some(button) and tab.is_visible(button) {
      (last_clicked, since_clicked) = (move, 0s)
    }

    (count, saved) = (answer_count(tab), saved_call(tab))

    make(tab, move)
    if is_refused or is_repeat {
      expect saved_call(tab) == saved
      if is_refused { is_reminded = true }
    } else if is_answer {
      expect answer_count(tab) == count + 1
      since_brought_up = 0s
    } else if move == :back and since_brought_up is not none {
      expect answer_count(tab) == count - 1
    }

    if move == :reload { last_clicked = none }
    if move == :reload or not shows_check(tab) { (since_brought_up, is_reminded) = (none, false) }
    expect tab.is_visible(read_check_first) == is_reminded
  }
}
