import test_tabs { BrowserTab, css }
import ./call { Call }
import ./helpers { call_with, give, open_call }
import ./questions { unknown_words }

with test_tabs

// All that the card and its drawings say to the dispatcher, beyond the script's own words.
const labels: List<Str> = [
  "Say first",
  "The caller should still be",
  "Safety check",
  "· Read aloud",
  "If they're unsure",
  "Eyes only. Covers stay shut, and switches stay as they are.",
  "ssss",
  "both go into one box",
]

fn expect_only_the_script(tab: BrowserTab, call: Call) {
  :ask(question) = call.step() else panic("the call has run out of questions")
  var words = call.to_say().map(given => given.words).join(" ")
  if call.has_answered(question) { words = "{words} {second_look_words}".trim() }
  directions: List<Text> = if words.is_empty() { [] } else { [words] }
  expect tab.texts(css(".question q, .question h2"))
    == directions + [wording(question), hint(question)]

  var rest = tab.texts(css(".question")).join(" ")
  for label in tab.texts(css(".question button")) { rest = rest.replace(label, " ") }
  for label in labels { rest = rest.replace(label, " ") }
  expect unknown_words(rest) == []
}

test "each card has its own directions, question and hint, and no word that isn't known" {
  answers = each("cccccccccccccc", "nccccccncccccc")
  tab = open_call("")
  for count in 0..answers.size {
    expect_only_the_script(tab, call_with(answers[..count]))
    give(tab, answers[count..count + 1])
  }
}

test "the cards keep to the script on the way back to the meter and out again" {
  answers = each("nynnnn", "nynnnc")
  tab = open_call(answers)
  var call = call_with(answers)
  tab.click("Gray box marked BATTERY: Yes")
  call.correct(:battery_box, :yes)
  expect_only_the_script(tab, call)
  for _ in 0..2 {
    give(tab, "n")
    call.answer(:no)
    expect_only_the_script(tab, call)
  }
}

test "a second look keeps to the script too" {
  letters = each("*nnyyyny", "*nnyyynncy", "*nnyyynnnyy")
  call = call_with(letters)
  expect call.is_second_look()
  expect_only_the_script(open_call(letters), call)
}
