// Listens for keys, whatever their case. The limits in package.stet send every key through here.
import extra/term_ui as ui
import extra/tui { Key }

// Give a letter in its small form, which is the one that `ui.key_help` lists.
pub fn is_pressed(key: Key, help: Str = "") -> Bool {
  ui.is_pressed(key, help: help)
    or (key is :char(small) and small is 'a'..='z' and ui.is_pressed(:char(small.upper_ascii())))
}
