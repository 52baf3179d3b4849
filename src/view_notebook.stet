// The notebook's screen.
part of view

fn notebook_screen(edit app: App, tab: Tab) {
  title_bar(app)
  ui.styled_text(tab_line(app.tabs(), tab), wraps: false)
  match tab {
    :reckoning => reckoning_tab(edit app)
    :rumors => rumors_tab(edit app)
    :people => people_tab(edit app)
    :diary => page("diary", pages.diary_page(app.village), follows_end: true)
    :proposals => page("proposals", pages.proposals_page(app.village))
  }

  own_keys: List<(Str, Str)> = match tab {
    :reckoning => [("N", "begin a new year")]
    :rumors if app.branch is none => [("Enter", "family tree"), ("y", "yours")]
    else => []
  }

  hints([("←→", "page"), ("↑↓", "scroll")] + own_keys + [("Esc", "back"), ("q", "quit")])
  if ui.is_pressed(:right) { app.turn_page(1) }
  if ui.is_pressed(:left) { app.turn_page(-1) }
  for position, each_tab in app.tabs() {
    if ui.is_pressed(:char(Char(u8('1' + position)))) { app.tab = each_tab }
  }

  if ui.is_pressed(:escape) or ui.is_pressed(:char('n')) { app.tab = none }
  if ui.is_pressed(:char('q')) { ui.quit() }
}

fn tab_line(tabs: [Tab], open: Tab) -> Line {
  var line = List<tui.Run>()
  for position, tab in tabs {
    line.push(ink.run(" {position + 1} ", ink.key))
    line.push(ink.run(" {tab.title} ", Style { reverse: tab == open }))
  }

  line
}

fn page(name: Str, lines: [Line], follows_end: Bool = false) {
  ui.scroll_list(name, lines.size, follows_end, item: at => paragraph(lines[at]))
}

// A row of initials, each of which chooses its villager.
fn villager_picker(chosen: Person?) -> Person? {
  var line = List<tui.Run>(), picked: Person? = none
  for villager in folk.villagers {
    style = Style { ..ink.of_person(villager), reverse: villager == chosen }
    line.append([
      ink.run(" "),
      ink.run(villager.title[..1], Style { ..style, underline: true }),
      ink.run(villager.title[1..], style),
    ])
    if ui.is_pressed(:char(menu.key_of(villager))) { picked = villager }
  }

  ui.styled_text(line + [ink.run("  (press an initial)", ink.faint)], wraps: false)
  ui.separator()
  picked
}

fn people_tab(edit app: App) {
  if villager_picker(app.studied) is some(villager) { app.studied = villager }
  page("page of {app.studied.name}", pages.villager_page(app.village, app.studied))
}

fn reckoning_tab(edit app: App) {
  page("reckoning", reckoning.summary(app.village))
  if ui.is_pressed(:char('N')) {
    app = App.new(Village.new(app.village.seed +% 1, app.village.year()))
  }
}
