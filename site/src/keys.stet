// The keyboard's shortcuts, for a dispatcher who has a phone in one hand.
import unicode
import widgets/shortcuts { Command }
import ./desk
import ./questions { Answer }

pub type Shortcut = answer(Answer) | skip_place | go_back | alarm

// These are always listed, since the call itself ignores any that doesn't apply.
const commands: List<Command<Shortcut>> = [
  Command { id: :answer(:yes), label: "Yes", keys: "y" },
  Command { id: :answer(:no), label: "No", keys: "n" },
  Command { id: :answer(:cant_tell), label: "Can't tell", keys: "c" },
  Command { id: :skip_place, label: "Skip this place", keys: "s" },
  Command { id: :go_back, label: "Back", keys: "backspace" },
  Command { id: :alarm, label: "Smoke, hissing or swelling", keys: "!" },
  // Unlike "!", a function key is heard in the slip's blanks too.
  Command { id: :alarm, label: "Smoke, hissing or swelling", keys: "f2" },
]

var listener = shortcuts.Listener()

fn types_outside_blanks(event: KeyEvent) -> Bool {
  // AltGr and a Mac's Option count as Alt, and they type letters such as "ł", but never plain ones.
  is_command = event.meta or if event.alt { event.key.size == 1 } else { event.ctrl }
  if is_command or event.in_text_field or event.key.char_count() != 1 { return false }
  event.key.chars.any(typed => unicode.is_letter(typed) or unicode.is_digit(typed))
}

pub fn press(event: KeyEvent) {
  // A key that's held down would answer questions that nobody has read.
  if event.repeat { return }
  if types_outside_blanks(event) { desk.note_typing() }
  shortcut = @listener.press(event, commands) else return
  match shortcut {
    :answer(answer) => desk.answer(answer)
    :skip_place => desk.skip_place()

    // Someone who thinks that they're in a blank means to take back a letter, and not an answer.
    :go_back => if not desk.is_typing_astray { desk.go_back() }
    :alarm => desk.report_danger()
  }
}

// The question is hidden behind the dialog, so only the alarm's key works there.
pub fn press_in_dialog(event: KeyEvent) {
  if types_outside_blanks(event) { desk.note_typing() }
  alarm_only = commands.filter(command => command.id == :alarm)
  if @listener.press(event, alarm_only) is not none { desk.report_danger() }
}

pub view KeyHint(shortcut: Shortcut) {
  for command in commands.filter(it => it.id == shortcut) key command.keys {
    <span class="key-hint" aria-hidden="true"><shortcuts.KeyCaps keys={command.keys}/></span>
  }
}
