// Which screen is showing, and what each key does there.
import extra/term_ui as ui
import extra/tui { Frame }
import ./app { App, next_page, random_seed }
import ./control_room
import ./help
import ./keys
import ./paint
import ./reports
import ./train_panel

// How long a departing train takes to roll one column.
const roll_time = 25ms

// This runs again after every key or timer, so change the state only inside a handler.
pub fn show(edit app: App) {
  ui.with_size((columns, rows) => {
    if columns < paint.columns or rows < paint.rows {
      ui.text(
        "Make the terminal at least {paint.columns} by {paint.rows} to play, or press q to quit."
      )
    } else {
      ui.canvas((edit frame) => draw_centered(edit frame, app))
      handle_events(edit app)
    }
  })

  // Nothing is saved, and q is next to keys that are pressed all the time.
  if ui.is_pressed(:char('q')) {
    if app.is_mid_shift() { app.is_confirming_quit = true } else { ui.quit() }
  }

  if app.is_confirming_quit { confirm_quit(edit app) }
}

fn confirm_quit(edit app: App) {
  ui.dialog("quit", "Walk off this shift?", () => {
    if ui.is_pressed(:char('y'), help: "quit") { ui.quit() }
    if ui.is_pressed(:char('n'), help: "keep playing") or ui.is_pressed(:escape) {
      app.is_confirming_quit = false
    }

    ui.key_help()
  })
}

fn draw_centered(edit frame: Frame, app: App) {
  var page = Frame.new((paint.columns, paint.rows))
  draw(edit page, app)
  frame.put_frame((frame.columns - page.columns) / 2, (frame.rows - page.rows) / 2, page)
}

fn draw(edit frame: Frame, app: App) {
  paint.title_bar(edit frame, app.seed, app.ground, app.shift.earnings())
  match app.screen {
    :help(page) => help.draw(edit frame, page, app)
    :control_room | :rush_question(_) => control_room.draw(edit frame, app)
    :receipt(rolled) => reports.draw_receipt(edit frame, app.shift, rolled)
    :report => reports.draw_shift_report(edit frame, app.shift)
  }
}

fn handle_events(edit app: App) {
  match app.screen {
    :help(page) => {
      if ui.is_pressed(:char(' ')) { app.screen = :help(next_page(page)) }
      if ui.is_pressed(:char('m')) { app.switch_ground() }
      if ui.is_pressed(:enter) or ui.is_pressed(:escape) or ui.is_pressed(:char('?')) {
        app.carry_on()
      }
    }
    :control_room => {
      for (key, move) in keys.move_keys() {
        if ui.is_pressed(key) { app.play(move) }
      }

      for (key, source) in keys.try_keys {
        if ui.is_pressed(key) { app.try_load(source) }
      }

      // Tries give a reason to have Caps Lock on, and then the load's number would tip trucks.
      if ui.is_pressed(:char('r')) or ui.is_pressed(:char('R')) { app.ask_which_load() }
      if ui.is_pressed(:char('?')) { app.screen = :help(:basics) }
    }
    :rush_question(digits) => handle_answer(edit app, digits)
    :receipt(rolled) => {
      if rolled < train_panel.train_width and ui.every("roll", roll_time) {
        app.screen = :receipt(rolled + 1)
      }

      if ui.is_pressed(:enter) { app.carry_on() }
    }
    :report => {
      if ui.is_pressed(:char('n')) { app = App(random_seed(), app.ground) }
      if ui.is_pressed(:char('r')) { app = App(app.seed, app.ground) }
    }
  }
}

fn handle_answer(edit app: App, digits: Str) {
  for digit in "0123456789".chars {
    if ui.is_pressed(:char(digit)) { app.screen = :rush_question("{digits}{digit}") }
  }

  // Some terminals send Ctrl-H for Backspace.
  if not digits.is_empty()
      and (ui.is_pressed(:backspace) or ui.is_pressed(:char('h'), mods: :ctrl)) {
    app.screen = :rush_question(digits[..digits.size - 1])
  }

  if ui.is_pressed(:enter) { app.answer_which_load(digits) }
  if ui.is_pressed(:escape) { app.carry_on() }
}
