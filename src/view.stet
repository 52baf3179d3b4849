// What the screen shows, and what each key does.
import extra/term_ui as ui
import ./app { App }
import ./calendar

// This runs again after every key or timer, so it changes the state only inside a handler.
pub fn show(edit app: App) {
  ui.label(calendar.date_and_hour(app.now))
  ui.spacer()
  if app.now < calendar.year_end and ui.is_pressed(:char(' '), help: "wait") { app.now += 1 }
  if ui.is_pressed(:char('q'), help: "quit") { ui.quit() }
  ui.key_help()
}
