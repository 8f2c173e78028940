import test_tabs { BrowserTab, css, open_tab, wait }
import ./call { Call }
import ./questions { Answer }

// The tests write a call's answers as letters, such as "ny?", where "?" is "Can't tell".
table answer_for(letter: u8) -> Answer {
  'y'  => :yes
  'n'  => :no
  else => :cant_tell
}

pub fn call_with(answers: Str, is_double_checking: Bool = false) -> Call {
  var call = Call(is_double_checking: is_double_checking)
  for letter in answers.bytes { call.answer(answer_for(letter)) }
  call
}

// Each answer is followed by the time that it takes to read the next question.
pub fn give(tab: BrowserTab, answers: Str) {
  for letter in answers.bytes {
    tab.click(css(".answers b", text: answer_for(letter).label))
    wait(2s)
  }
}

pub fn open_call(answers: Str) -> BrowserTab {
  tab = open_tab("/")
  give(tab, answers)
  tab
}

pub fn open_double_checked(answers: Str) -> BrowserTab {
  tab = open_tab("/")
  tab.click("Double-check")
  give(tab, answers)
  tab
}

pub fn question_on(tab: BrowserTab) -> Text { tab.texts(css(".question h2")).join("|") }

pub fn possible_on(tab: BrowserTab) -> Text { tab.texts(css(".tile:not(.out)")).join(" ") }

pub fn said_on(tab: BrowserTab) -> List<Text> { tab.texts(css(".directions q")) }

pub fn column(tab: BrowserTab, number: Int) -> List<Text> {
  tab.texts(css(".observations td:nth-child({number})"))
}

pub fn copied_text(tab: BrowserTab) -> Text {
  tab.click("Copy as text")
  tab.copied() else panic("nothing was copied")
}
