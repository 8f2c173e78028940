import test_tabs { BrowserTab, css, wait }
import ./helpers { open_call, question_on }

with test_tabs

const reminder = "Read this check aloud first"

fn shows_check(tab: BrowserTab) -> Bool { question_on(tab).starts_with("From the entrance") }

fn answer_count(tab: BrowserTab) -> Int { tab.count(css(".log li")) }

test "two quick presses of N don't answer the garage's check" {
  tab = open_call("nynn")
  for _ in 0..2 { tab.press("n") }
  expect not tab.has_text(css(".question"), "You can go in now")
  expect shows_check(tab)
}

type Move = no_key | no_click | unsure_key | unsure_click | back | end | reload | correct(Bool)

table Gap | time: Duration {
  instant | 0ms
  brief   | 300ms
  long    | 800ms
}

type Moves = List<(Gap, Move)> where it.size <= 16

fn make(tab: BrowserTab, move: Move) {
  match move {
    :no_key => tab.press("n")
    :no_click => click_if_shown(tab, css(".answer-no"))
    :unsure_key => tab.press("c")
    :unsure_click => click_if_shown(tab, css(".answer-cant_tell"))
    :back => tab.press("backspace")
    :end => click_if_shown(tab, "End the call here")
    :reload => tab.reload()
    :correct(is_seen) =>
      click_if_shown(tab, "Gray box marked BATTERY: {if is_seen { "Yes" } else { "No" }}")
  }
}

fn click_if_shown(tab: BrowserTab, target: Str) {
  if tab.is_visible(target) { tab.click(target) }
}

test "an answer is refused just in the second after one brought up the check" (moves: Moves) {
  set_time_limit(120s)
  tab = open_call("nynn")
  var since_brought_up: Duration? = none, is_reminded = false
  for (gap, move) in [(Gap.instant, Move.no_key)] + moves {
    wait(gap.time)
    since_brought_up = since_brought_up.map(time => time + gap.time)
    is_answer = move is :no_key | :no_click | :unsure_key | :unsure_click and question_on(tab) != ""
    is_refused = is_answer and since_brought_up is some(time) and time < 1s
    (count, saved) = (answer_count(tab), tab.stored(:tab, "call"))

    make(tab, move)
    if is_refused {
      expect tab.stored(:tab, "call") == saved
      is_reminded = true
    } else if is_answer {
      expect answer_count(tab) == count + 1
      since_brought_up = 0s
    } else if move == :back and since_brought_up is not none {
      expect answer_count(tab) == count - 1
    }

    if move == :reload or not shows_check(tab) { (since_brought_up, is_reminded) = (none, false) }
    expect tab.is_visible(reminder) == is_reminded
  }
}
