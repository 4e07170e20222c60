// Which screen is showing, and what each key does there.
import extra/term_ui as ui
import ./app { App }
import ./control_room
import ./keys
import ./paint

// This runs again after every key or timer, so change the state only inside a handler.
pub fn show(edit app: App) {
  ui.canvas((edit frame) => {
    paint.title_bar(edit frame, app.seed, app.shift.earnings())
    if app.shift.contract() is some(contract) { control_room.draw(edit frame, app, contract) }
  })

  for (key, move) in keys.move_keys() {
    if ui.is_pressed(key) { app.play(move) }
  }

  if ui.is_pressed(:char('q')) { ui.quit() }
}
