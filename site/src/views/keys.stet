// Which presses are the game's, and which are the browser's shortcuts.
import unicode

// No map has a letter such as Ä, but to ignore one would make a different word of the rest.
pub fn letter_of(key: Str) -> Char? {
  [letter] = key.chars.list() else return none
  if unicode.is_letter(letter) { letter.lower_ascii() } else { none }
}

// Option is reported as Alt, and AltGr can be as Ctrl and Alt. Both type letters such as ø.
pub fn is_shortcut(event: KeyEvent) -> Bool {
  if event.meta { return true }
  if not event.alt { return event.ctrl }
  letter_of(event.key) is none | some('a'..='z')
}

// Keeps a press from the browser and returns true, unless it's a shortcut.
pub fn intercept(event: KeyEvent) -> Bool {
  if is_shortcut(event) { return false }
  event.prevent_default()
  true
}
