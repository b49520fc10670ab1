// Listens for keys, whatever their case. The limits in package.stet send every key through here.
import extra/term_ui as ui
import extra/tui { Key }
import ./computer { Level }

// Give a letter in its small form, which is the one that `ui.key_help` lists.
pub fn is_pressed(key: Key, help: Str = "") -> Bool {
  ui.is_pressed(key, help: help) or match key {
    :char(letter) if letter is 'a'..='z' => ui.is_pressed(:char(letter.upper_ascii()))

    // Esc and a capital O arrive as Alt-O, even with `uses_alt` off. The game has no use for the O.
    :escape => ui.is_pressed(:char('O'), mods: :alt)
    else => false
  }
}

pub fn pressed_level() -> Level? {
  for at, digit in "123".char_list() {
    if is_pressed(:char(digit)) { return Level.all[at] }
  }

  none
}
