// The keys that talk to a villager, and the menus that they open.
part of view

// An inquiry takes more trust than other talk does.
table TalkKey | stroke: Str | hint: Str       | is_inquiry: Bool {
  listen      | "l"         | "listen"        | false
  ask         | "a"         | "ask"           | false
  praise      | "p"         | "praise"        | false
  secret      | "s"         | "secret"        | false
  fib         | "f"         | "fib"           | false
  who_told    | "w"         | "who told you?" | true
  have_out    | "d"         | "have it out"   | true
}

fn TalkKey.choice(self, listener: Person) -> menu.Choice {
  match self {
    :listen => :act(:listen(listener))
    :ask => :next(:whom_to_ask_about(listener))
    :praise => :next(:whom_to_talk_of(listener, :praise))
    :secret => :next(:whom_to_talk_of(listener, :secret))
    :fib => :next(:whom_to_lie_about(listener))
    :who_told => :next(:whom_to_inquire_about(listener, :source))
    :have_out => :next(:whom_to_inquire_about(listener, :dispute))
  }
}

fn talking_keys(edit app: App) {
  for talk in TalkKey.all {
    if not ui.is_pressed(:char(Char(talk.stroke[0]))) { continue }
    willing = if talk.is_inquiry { app.confidant() } else { app.listener() }
    if willing is some(listener) { app.choose(talk.choice(listener)) }
  }
}

fn menu_dialog(edit app: App, question: menu.Question) {
  menu.Menu { title, items } = menu.of(app.village, question)
  ui.dialog("menu {app.questions.size}", title, width: :fixed(80), () => {
    app.selected = ui.list(
      "items",
      items.size,
      app.selected,
      height: :fixed(min(items.size, 14)),
      at => {
        stroke: Text = if items[at].key is some(key) { " {key} " } else { "   " }
        ui.styled_text([ink.run(stroke, ink.key)] + items[at].label, wraps: false)
      },
    )
    hints([("↑↓ Enter", "choose"), ("Esc", "back")])

    if ui.is_pressed(:enter) { app.choose(items[app.selected].choice) }
    if ui.is_pressed(:escape) { app.go_back() }
    for item in items {
      if item.key is some(key) and ui.is_pressed(:char(key)) { app.choose(item.choice) }
    }
  })
}
