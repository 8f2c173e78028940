// The call that the dispatcher is on. Other files can read it, and change it only through here.
import ./call { Call }
import ./evidence { remaining }
import ./questions { Answer, Question }

pub var current = Call()
pub live step = @current.step()
pub live possible = remaining(@current.observations)

pub fn answer(given: Answer) { @current.answer(given) }

pub fn correct(question: Question, given: Answer) { @current.correct(question, given) }

pub fn go_back() { @current.go_back() }

pub fn report_danger() { @current.report_danger() }

pub fn clear() { @current = Call() }
