// The keyboard's shortcuts, for a dispatcher who has a phone in one hand.
import widgets/shortcuts { Command, Keys }
import ./desk
import ./questions { Answer }

type Shortcut = answer(Answer) | go_back | alarm

pub const alarm_key: Keys = "!"
pub const back_key: Keys = "backspace"

pub table key_for(answer: Answer) -> Keys {
  :yes       => "y"
  :no        => "n"
  :cant_tell => "c"
}

// These are always listed, since the call itself ignores any that doesn't apply.
const commands: List<Command<Shortcut>> = [
  Command { id: :answer(:yes), label: "Yes", keys: key_for(:yes) },
  Command { id: :answer(:no), label: "No", keys: key_for(:no) },
  Command { id: :answer(:cant_tell), label: "Can't tell", keys: key_for(:cant_tell) },
  Command { id: :go_back, label: "Back", keys: back_key },
  Command { id: :alarm, label: "Smoke, hissing or swelling", keys: alarm_key },
]

var listener = shortcuts.Listener()

pub fn press(event: KeyEvent) {
  // A key that's held down would answer questions that nobody has read.
  if event.repeat { return }
  shortcut = @listener.press(event, commands) else return
  match shortcut {
    :answer(answer) => desk.answer(answer)
    :go_back => desk.go_back()
    :alarm => desk.report_danger()
  }
}

pub view KeyHint(keys: Keys) {
  <span class="key-hint" aria-hidden="true"><shortcuts.KeyCaps keys={keys}/></span>
}
