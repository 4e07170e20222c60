// What the screen shows, and what each key does.
import extra/term_ui as ui
import ./app { App }
import ./words

// This runs again after every key or timer, so change the state only inside a handler.
pub fn show(edit app: App) {
  ui.label("Shift {app.seed}")
  for load in app.line {
    iron = words.span(load.estimate.iron)
    impurity = words.span(load.estimate.impurity)
    ui.label("#{load.number} {load.tons}t iron {iron} impurity {impurity}")
  }

  if ui.is_pressed(:char('q')) { ui.quit() }
}
