// Chooses the screen, and handles the keys that lead from one to another.
import printf
import unicode
import extra/term_ui as ui
import extra/tui { Style }
import ./app { App }
import ./board
import ./keys
import ./look_back
import ./pages
import ./play_view
import ./save_file { SaveFile }

const screen_rows = 24
const dialog_width = 50
const dialog_frame = 4  // the columns that its borders and padding take

// This runs again after every key or timer, so the state changes only inside a handler.
pub fn show(edit app: App) {
  app.hold.update(app.saver.saves_tried)
  ui.with_size((columns, rows) => {
    if columns < board.width or rows < screen_rows {
      ui.text("Make the window at least {board.width} by {screen_rows}. It's {columns} by {rows}.")
    } else {
      margins = ((columns - board.width) / 2, (rows - screen_rows) / 2)
      ui.column(height: :fill, padding: margins, () => screen(edit app))

      // A reply's save can raise this behind the other question, and it then waits its turn.
      if not app.is_confirming_quit and app.saver.question() is some(file) {
        replace_dialog(edit app, file.kind is :unreadable)
      }
    }
  })

  if app.saver.is_unsaved {
    ui.overlay(:bottom_right, () => ui.label(" Not saved ", style: Style {
      color: :red,
      bold: true,
    }))
  }

  if keys.is_pressed(:char('q')) {
    if app.is_mid_match() and app.saver.is_unsaved {
      app.is_confirming_quit = true
    } else {
      ui.quit()
    }
  }

  if app.is_confirming_quit { quit_dialog(edit app) }
}

fn screen(edit app: App) {
  // Looking back never changes the match or its file.
  claim if old app.play is not none and old app.looking_at is not none {
    identical(app.play, old app.play) and SaveFile.write never called
  }

  // Nothing in a match changes the level for a new one.
  claim if old app.play is not none { app.menu.level == old app.menu.level }

  if keys.is_pressed(:char('?')) { app.shows_rules = not app.shows_rules }

  if app.shows_rules {
    pages.how_to_play()
    if keys.is_pressed(:escape) { app.shows_rules = false }
  } else if app.play is some(play) and app.looking_at is some(at) {
    app.looking_at = look_back.show(play.history, at)
  } else if app.play is not none {
    play_screen(edit app)
  } else {
    menu_screen(edit app)
  }
}

fn play_screen(edit app: App) {
  edit play = app.play else panic("there's no match to show")
  exit = play_view.show(edit play, edit app.hold)
  if exit == :look_back { app.looking_at = play.history.positions.size - 1 }
  if play.is_save_due { app.save() }
  if exit == :menu { app.return_to_menu() }
}

fn menu_screen(edit app: App) {
  pages.menu(app.menu.level, app.menu.file)
  if keys.pressed_level() is some(level) { app.menu.level = level }
  if keys.is_pressed(:char('s')) { app.start_or_ask(:hunter) }
  if keys.is_pressed(:char('f')) { app.start_or_ask(:shoal) }
  if app.menu.file is :saved_match(_) and keys.is_pressed(:char('c')) { app.resume() }
}

fn replace_dialog(edit app: App, is_unreadable: Bool) {
  name = printf.replace_control_chars(SaveFile.name())
  path = unicode.truncate_start(name, board.width - dialog_frame)
  width = max(dialog_width, unicode.display_width(path) + dialog_frame)
  ui.dialog("replace", "Replace the saved match?", width: :fixed(width), () => {
    ui.label(path)
    if is_unreadable { ui.label("This file may not be a saved match.") }
    if keys.is_pressed(:char('y'), help: "replace it") { app.answer(:replace) }
    if keys.is_pressed(:char('n'), help: "keep it") or keys.is_pressed(:escape) {
      app.answer(:keep)
    }

    ui.key_help()
  })
}

fn quit_dialog(edit app: App) {
  ui.dialog("quit", "Give up this match?", () => {
    if keys.is_pressed(:char('y'), help: "quit") { ui.quit() }
    if keys.is_pressed(:char('n'), help: "keep playing") or keys.is_pressed(:escape) {
      app.is_confirming_quit = false
    }

    ui.key_help()
  })
}
