// The keys that talk to a villager, and the menus that they open.
part of view

fn talking_keys(edit app: App) {
  if ui.is_pressed(:char('l')) and app.listener() is some(listener) { app.play(:listen(listener)) }
  if ui.is_pressed(:char('a')) and app.listener() is some(listener) {
    app.choose(:next(:whom_to_ask_about(listener)))
  }

  if ui.is_pressed(:char('p')) and app.listener() is some(listener) {
    app.choose(:next(:whom_to_talk_of(listener, :praise)))
  }

  if ui.is_pressed(:char('s')) and app.listener() is some(listener) {
    app.choose(:next(:whom_to_talk_of(listener, :secret)))
  }

  if ui.is_pressed(:char('f')) and app.listener() is some(listener) {
    app.choose(:next(:whom_to_lie_about(listener)))
  }

  if ui.is_pressed(:char('w')) and app.confidant() is some(listener) {
    app.choose(:next(:whom_to_inquire_about(listener, :source)))
  }

  if ui.is_pressed(:char('d')) and app.confidant() is some(listener) {
    app.choose(:next(:whom_to_inquire_about(listener, :dispute)))
  }
}

fn menu_dialog(edit app: App, question: menu.Question) {
  menu.Menu { title, items } = menu.of(app.village, question)
  ui.dialog("menu {app.questions.size}", title, width: :fixed(80), () => {
    app.selected = ui.list(
      "items",
      items.size,
      app.selected,
      height: :fixed(min(items.size, 14)),
      at => {
        stroke: Text = if items[at].key is some(key) { " {key} " } else { "   " }
        ui.styled_text([ink.run(stroke, ink.key)] + items[at].label, wraps: false)
      },
    )
    hints([("↑↓ Enter", "choose"), ("Esc", "back")])

    if ui.is_pressed(:enter) { app.choose(items[app.selected].choice) }
    if ui.is_pressed(:escape) { app.go_back() }
    for item in items {
      if item.key is some(key) and ui.is_pressed(:char(key)) { app.choose(item.choice) }
    }
  })
}
