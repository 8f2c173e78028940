// Someone who types on the slip with no blank in focus thinks that they're in one. Their Backspace
// is meant to take back a letter, so it mustn't take back an answer.
import storage
import unicode
import ./desk

// Like the slip, this outlasts a reload.
live slot = storage.slot("stray_typing", false, area: :tab, shows_notice: false)

live shows_slip = desk.step is :conclude(_)

// Whether a letter or digit has been typed outside the blanks of the slip that's showing.
pub live has_happened = @slot.value

task forget_once_slip_is_left {
  run while @has_happened and not @shows_slip

  @slot.set(false)
}

pub fn watch(event: KeyEvent) {
  if @shows_slip and not event.in_text_field and types_letter_or_digit(event) { @slot.set(true) }
}

fn types_letter_or_digit(event: KeyEvent) -> Bool {
  // A key such as Backspace has its name here, in place of a character.
  if event.key.char_count() != 1 or is_command(event) { return false }
  event.key.chars.any(typed => unicode.is_letter(typed) or unicode.is_digit(typed))
}

fn is_command(event: KeyEvent) -> Bool {
  // AltGr and a Mac's Option count as Alt, and they type letters such as "ł", but never ASCII ones.
  event.meta or if event.alt { event.key.bytes.is_ascii() } else { event.ctrl }
}
