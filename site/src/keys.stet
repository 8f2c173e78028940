// The keyboard's shortcuts, for a dispatcher who has a phone in one hand.
import widgets/shortcuts { Command }
import ./desk
import ./questions { Answer }
import ./stray_typing

pub type Shortcut = answer(Answer) | skip_place | go_back | alarm

// These are always listed, since the call itself ignores any that doesn't apply.
const commands: List<Command<Shortcut>> = [
  Command { id: :answer(:yes), label: "Yes", keys: "y" },
  Command { id: :answer(:no), label: "No", keys: "n" },
  Command { id: :answer(:cant_tell), label: "Can't tell", keys: "c" },
  Command { id: :skip_place, label: "Skip this place", keys: "s" },
  Command { id: :go_back, label: "Back", keys: "backspace" },
  Command { id: :alarm, label: "Smoke, hissing or swelling", keys: "!" },
  // Unlike "!", a function key is heard in the slip's blanks too.
  Command { id: :alarm, label: "Smoke, hissing or swelling", keys: "f2" },
]

var listener = shortcuts.Listener()

pub fn press(event: KeyEvent) {
  // A key that's held down would answer questions that nobody has read.
  if event.repeat { return }
  stray_typing.watch(event)
  shortcut = @listener.press(event, commands) else return
  match shortcut {
    :answer(answer) => desk.answer(answer)
    :skip_place => desk.skip_place()
    :go_back => if not stray_typing.has_happened { desk.go_back() }
    :alarm => desk.report_danger()
  }
}

// The question is hidden behind the dialog, so only the alarm's key works there.
pub fn press_in_dialog(event: KeyEvent) {
  stray_typing.watch(event)
  alarm_only = commands.filter(command => command.id == :alarm)
  if @listener.press(event, alarm_only) is not none { desk.report_danger() }
}

pub view KeyHint(shortcut: Shortcut) {
  for command in commands.filter(it => it.id == shortcut) key command.keys {
    <span class="key-hint" aria-hidden="true"><shortcuts.KeyCaps keys={command.keys}/></span>
  }
}
