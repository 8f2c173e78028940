// The call that the dispatcher is on. Other files can read it, and change it only through here.
import ./call { Call }
import ./evidence { remaining }
import ./paperwork { Blank, Paperwork }
import ./questions { Answer, Question }

pub var current = Call()
pub var papers = Paperwork { began_at: Clock.now() }

pub live step = @current.step()
pub live possible = remaining(@current.observations)
pub live is_clear = @current.is_blank() and @papers.is_blank()

// A call is timed from its first answer, since the page may have been open all morning.
fn change_call(change: pure fn(edit Call)) {
  if @current.is_blank() { @papers.began_at = Clock.now() }
  change(edit @current)
}

pub fn answer(given: Answer) { change_call(call => call.answer(given)) }

pub fn correct(question: Question, given: Answer) {
  change_call(call => call.correct(question, given))
}

pub fn go_back() { change_call(call => call.go_back()) }

pub fn cut_short() { change_call(call => call.cut_short()) }

pub fn report_danger() { change_call(call => call.report_danger()) }

pub fn fill_in(blank: Blank, text: Str) { @papers.entries[blank] = text }

pub fn clear() {
  @current = Call()
  @papers.entries.clear()
}
