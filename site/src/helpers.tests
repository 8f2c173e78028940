import test_tabs { BrowserTab, Role, css, open_blank_tab, role, wait }
import ./call { Call }
import ./questions { Answer }

pub type Press =
  | answer(Answer)
  | correct(row: u8, answer: Answer)
  | recheck(is_safe: Bool)
  | skip_place
  | back
  | end
  | turn_switch

pub fn apply(edit call: Call, press: Press) {
  match press {
    :answer(answer) => call.answer(answer)
    :correct(row, answer) => {
      if call.observations.is_empty() { return }
      call.correct(call.observations[Int(row) % call.observations.size].question, answer)
    }
    :recheck(is_safe) => call.correct(:garage_check, if is_safe { :no } else { :cant_tell })
    :skip_place => call.skip_place()
    :back => call.go_back()
    :end => call.cut_short()
    :turn_switch => call.set_double_checking(not call.is_double_checking)
  }
}

// The tests write a call as letters, such as "*nycs". They're the page's own keys, and a "*" turns
// the Double-check switch, which has none.
pub fn presses_for(letters: Str) -> List<Press> {
  letters.bytes.map(letter => match letter {
    'y' => Press.answer(:yes)
    'n' => Press.answer(:no)
    'c' => Press.answer(:cant_tell)
    's' => Press.skip_place
    '*' => Press.turn_switch
    else => panic("a call is written with y, n, c, s and *")
  })
}

pub fn call_with(letters: Str) -> Call {
  var call = Call()
  for press in presses_for(letters) { apply(edit call, press) }
  call
}

pub type Hand = clicks | keys

// Each press is followed by the time that it takes to read the next question.
pub fn give(tab: BrowserTab, letters: Str, by: Hand = :clicks) {
  for at, press in presses_for(letters) {
    match press {
      :turn_switch => tab.click("Double-check")
      _ if by == :keys => tab.press(letters[at..at + 1])
      :answer(answer) => tab.click(css(".answers b", text: answer.label))
      else => tab.click(css(".question button", showing: "Skip the"))
    }

    wait(2s)
  }
}

pub type Device = desktop | phone

// Naming a device gives the window its size, and a phone its touch screen.
pub fn open_call(letters: Str, by: Hand = :clicks, device: Device? = none) -> BrowserTab {
  tab = open_blank_tab()
  if device == :phone { tab.add_touch_screen() }
  tab.visit("/")
  if device == :phone { tab.resize(390, 800) }
  if device == :desktop { tab.resize(1366, 768) }
  give(tab, letters, by: by)
  tab
}

// A second click at the same spot would be part of a run, unless some time has passed.
pub fn click_and_wait(tab: BrowserTab, target: Str) {
  tab.click(target)
  wait(1s)
}

pub fn saved_call(tab: BrowserTab) -> Text {
  tab.stored(:tab, "call") else panic("nothing was saved")
}

pub fn reload_with(tab: BrowserTab, saved: Str) {
  tab.store(:tab, "call", saved)
  tab.reload()
}

// Between them, these have every kind of control. The second part opens a dialog.
pub const screens: List<(Str, Str)> = [
  ("n", ""),
  ("nynny", ""),
  ("nynnynnyy", ""),
  ("y", ""),
  ("nny", ".tile.named"),
  ("nny", ".top-bar button:last-child"),
]

// The buttons and switches are found with Tab, so one that's added later is among them.
fn controls_on(tab: BrowserTab) -> List<Text> {
  var controls = List<Text>()
  loop {
    tab.press("tab")
    if tab.count(css("button:focus, input:focus")) == 0 { continue }
    kind: Role = if tab.count(css("input:focus")) == 1 { :switch } else { :button }
    control = role(kind, tab.name_of(css("button:focus, input:focus")))
    if controls.has(control) { return controls }
    controls.push(control)
  }
}

// Calls `attempt` with each control of a screen, which is put back as it was each time.
pub fn try_each_control(tab: BrowserTab, opener: Str, attempt: fn(Text)) {
  saved = saved_call(tab)
  if opener != "" { tab.press_in(css(opener), "enter") }
  for control in controls_on(tab) {
    reload_with(tab, saved)
    if opener != "" { tab.press_in(css(opener), "enter") }
    attempt(control)
  }
}

pub fn answers_on(tab: BrowserTab) -> List<Text> { tab.texts(css(".log [aria-pressed=true]")) }

pub fn answer_count(tab: BrowserTab) -> Int { tab.count(css(".log li")) }

pub fn question_on(tab: BrowserTab) -> Text { tab.texts(css(".question h2")).join("|") }

pub fn possible_on(tab: BrowserTab) -> Text { tab.texts(css(".tile:not(.out)")).join(" ") }

pub fn said_on(tab: BrowserTab) -> List<Text> { tab.texts(css(".directions q")) }

pub fn finding_on(tab: BrowserTab) -> List<Text> { tab.texts(css(".headline, .stamp")) }

pub fn notes_on(tab: BrowserTab) -> List<Text> { tab.texts(css(".notes li")) }

pub fn column(tab: BrowserTab, number: Int) -> List<Text> {
  tab.texts(css(".observations td:nth-child({number})"))
}

pub fn copied_text(tab: BrowserTab) -> Text {
  tab.click("Copy as text")
  tab.copied() else panic("nothing was copied")
}

test "a skip's letter skips a place, with or without a page" with test_tabs {
  expect call_with("ns").observations.size == 7
  expect answer_count(open_call("ns", by: each(Hand.all))) == 7
}
