// The second after an answer has brought up the garage's check, which is too soon for anyone to
// have read it aloud. Without it, a double press would invite the caller in unasked.
import ./call { Step }
import ./questions { Answer }

// It lasts until the check is answered or left, so that the card can go on saying why it refused.
pub type Pause { began_at: MonotonicTime, pub readonly has_refused: Bool }

pub fn Pause.after_answer(next: Step, now: MonotonicTime) -> Pause? {
  claim (result is not none) == (next == :ask(:garage_check))
  claim if result is some(pause) { pause.began_at == now and not pause.has_refused }

  if next == :ask(:garage_check) { Pause { began_at: now, has_refused: false } } else { none }
}

pub fn Pause.admit(edit self, answer: Answer, now: MonotonicTime) -> Bool {
  // A report of danger never waits, and nothing else waits for more than a second.
  claim if answer == :yes { result } else { result == (now - @began_at >= 1s) }
  claim @began_at == old @began_at
  claim @has_refused == (old @has_refused or not result)

  if answer == :yes or now - @began_at >= 1s { return true }
  @has_refused = true
  false
}
