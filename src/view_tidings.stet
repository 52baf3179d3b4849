// The announcements that stop the game: an answer, an exposure or an unmasking.
part of view

// Space doesn't close this, since it may be held down to pass the time.
fn tidings_dialog(edit app: App, entry: Entry, rows: Size) {
  // The border and the hints take the rest.
  room = rows - 4
  title = if entry is :unmasked(_, _) { "The meddler" } else { "The whole village is talking" }
  ui.dialog("tidings {entry}", title, width: :fixed(78), () => {
    ui.scroll("reasons", height: :at_most(room), () => {
      paragraph(diary.line(app.village, entry))
      if entry is :proposal(position) {
        for line in diary.explanation(app.village.proposals[position]) { paragraph(line) }
      }
    })

    ui.label("")
    hints([("Enter", "go on"), ("↑↓", "scroll"), ("q", "quit")])
    if ui.is_pressed(:char('q')) { ui.quit() }
    if ui.is_pressed(:enter) or ui.is_pressed(:escape) { _ = app.tidings.remove(0) }
  })
}
