// Which screen is showing, and what each key does there.
import extra/term_ui as ui
import extra/tui { Frame }
import ./app { App, random_seed }
import ./control_room
import ./help
import ./keys
import ./paint
import ./reports
import ./train_panel

// How long a departing train takes to roll one column.
const roll_time = 25ms

// This runs again after every key or timer, so change the state only inside a handler.
pub fn show(edit app: App) {
  ui.canvas((edit frame) => draw(edit frame, app))
  handle_events(edit app)
}

fn draw(edit frame: Frame, app: App) {
  paint.title_bar(edit frame, app.seed, app.shift.earnings())
  match app.screen {
    :help => help.draw(edit frame)
    :control_room => control_room.draw(edit frame, app)
    :receipt(rolled) => reports.draw_receipt(edit frame, app.shift, rolled)
    :report => reports.draw_shift_report(edit frame, app.shift)
  }
}

fn handle_events(edit app: App) {
  match app.screen {
    :help => if ui.is_pressed(:enter) or ui.is_pressed(:escape) or ui.is_pressed(:char('?')) {
      app.carry_on()
    }
    :control_room => {
      for (key, move) in keys.move_keys() {
        if ui.is_pressed(key) { app.play(move) }
      }

      if ui.is_pressed(:char('?')) { app.screen = :help }
    }
    :receipt(rolled) => {
      if rolled < train_panel.train_width and ui.every("roll", roll_time) {
        app.screen = :receipt(rolled + 1)
      }

      if ui.is_pressed(:enter) { app.carry_on() }
    }
    :report => {
      if ui.is_pressed(:char('n')) { app = App(random_seed()) }
      if ui.is_pressed(:char('r')) { app = App(app.seed) }
    }
  }

  if ui.is_pressed(:char('q')) { ui.quit() }
}
