// The call that the dispatcher is on. Other files can read it, and change it only through here.
import json { Json }
import storage
import ./call { Call }
import ./evidence { close_types, remaining }
import ./paperwork { Blank, Paperwork }
import ./pause { Pause }
import ./questions { Answer, Question }

data SavedCall { call: Call, papers: Paperwork }
SavedCall is Json

fn SavedCall.blank(is_double_checking: Bool = false) -> SavedCall {
  SavedCall {
    call: Call(is_double_checking: is_double_checking),
    papers: Paperwork { began_at: Moment.from_ms(0) },
  }
}

// The call outlasts a reload, but a caller's name and address go when the tab is closed.
live slot = storage.slot("call", SavedCall.blank(), area: :tab, shows_notice: false)

pub live current = @slot.value.call
pub live papers = @slot.value.papers
pub live has_save_failed = @slot.has_failed
pub live step = @current.step()
pub live is_second_look = @current.is_second_look()
pub live possible = remaining(@current.observations)
pub live close = close_types(@current.observations)
pub live is_clear = @current.is_blank() and @papers.is_blank()

// The advice is brought into view at every alarm, even one that leaves the call as it was.
pub var alarm_count = 0

// This isn't saved, so there's no wait after a reload.
pub var check_pause: Pause? = none

fn change_call(change: pure fn(edit Call)) {
  // A call is timed from its first answer, since the page may have been open all morning.
  now = Clock.now()
  @slot.change(it => {
    if it.call.is_blank() { it.papers.began_at = now }
    change(edit it.call)
  })

  if @step != :ask(:garage_check) { @check_pause = none }
}

pub fn answer(given: Answer) { change_past_pause(given, call => call.answer(given)) }

pub fn skip_place() { change_past_pause(:cant_tell, call => call.skip_place()) }

// Makes a change that gives this answer to the question on the card, unless the pause refuses it.
fn change_past_pause(given: Answer, change: pure fn(edit Call)) {
  now = Clock.monotonic()
  if edit @check_pause is some(paused) and not paused.admit(given, now) { return }
  change_call(change)
  @check_pause = Pause.after_answer(@step, now)
}

// Brings up the pause's reminder if it would refuse this answer, but gives no answer either way.
pub fn remind_if_hasty(given: Answer) {
  if edit @check_pause is some(paused) { _ = paused.admit(given, Clock.monotonic()) }
}

pub fn correct(question: Question, given: Answer) {
  change_call(call => call.correct(question, given))
}

pub fn set_double_checking(is_on: Bool) { change_call(call => call.set_double_checking(is_on)) }

pub fn go_back() { change_call(call => call.go_back()) }

pub fn cut_short() { change_call(call => call.cut_short()) }

pub fn report_danger() {
  change_call(call => call.report_danger())
  @alarm_count += 1
}

pub fn fill_in(blank: Blank, text: Str) { @slot.change(it => it.papers.entries[blank] = text) }

pub fn clear() {
  @slot.set(SavedCall.blank(is_double_checking: @current.is_double_checking))
  @check_pause = none
}
