// What the screen shows, and what each key does.
part view_company, view_diary, view_notebook, view_rumors, view_talk, view_tidings

import extra/term_ui as ui
import extra/tui { Frame, Key, Style }
import ./app { App, Tab }
import ./calendar
import ./diary { Line }
import ./folk { Person, Place }
import ./help
import ./ink
import ./map
import ./menu
import ./notebook { Entry }
import ./pages
import ./reckoning
import ./rumors
import ./village { Village }

const frame_time = 45ms
const time_per_watch = 1500ms
const min_columns = 80
const min_rows = 24

// This runs again after every key or timer, so it changes the state only inside a handler.
pub fn show(edit app: App) {
  // This comes before the key's own handler, which may refuse it in turn.
  ui.intercept_keys(event => {
    if event is :key(_, _) { app.notice.clear() }
    false
  })

  ui.with_size((columns, rows) => {
    if columns < min_columns or rows < min_rows {
      ui.text(
        "The village needs a terminal of {min_columns} by {min_rows}. Make this one larger, or press q to quit."
      )
      if ui.is_pressed(:char('q')) { ui.quit() }
    } else if app.tab is some(tab) and app.tidings.is_empty() {
      notebook_screen(edit app, tab)
    } else {
      village_screen(edit app, columns, rows)
    }
  })
}

fn village_screen(edit app: App, columns: Size, rows: Size) {
  draw_village(app, columns, rows)
  animate_walking(edit app)

  // The first of these that applies has the keys.
  if app.tidings.first() is some(entry) {
    tidings_dialog(edit app, entry, rows)
  } else if app.is_reading_help {
    help_dialog(edit app)
  } else if app.is_time_running {
    run_time(edit app)
  } else if app.questions.last() is some(question) {
    menu_dialog(edit app, question)
  } else {
    village_keys(edit app)
  }
}

fn draw_village(app: App, columns: Size, rows: Size) {
  title_bar(app)
  ui.canvas((edit frame) => map.draw(edit frame, scene_of(app)))
  ui.styled_text(company_line(app, columns), wraps: false)
  diary_pane(app, columns, rows)
  village_hints(app)
}

// They always take two rows, so that the map doesn't jump.
fn village_hints(app: App) {
  if app.is_time_running {
    hints([])
    hints([("Any key", "stops the clock")])
  } else if app.village.is_over() {
    hints([])
    hints([("n", "notebook"), ("q", "quit")])
  } else {
    hints(TalkKey.all.map(talk => (talk.stroke, talk.hint)))
    hints([
      ("Space", "wait"),
      ("v", "visit"),
      ("0-9", "walk"),
      ("Tab", "turn"),
      ("r", "run"),
      ("n", "notebook"),
      ("?", "help"),
      ("q", "quit"),
    ])
  }
}

fn animate_walking(edit app: App) {
  if app.is_anybody_walking() and ui.every("walk", frame_time) { app.frames_walked += 1 }
}

fn village_keys(edit app: App) {
  if ui.is_pressed(:char('q')) { ui.quit() }
  if ui.is_pressed(:char('n')) { app.open_notebook() }
  if ui.is_pressed(:char('?')) { app.is_reading_help = true }
  if app.village.is_over() { return }

  walking_keys(edit app)
  talking_keys(edit app)
  if ui.is_pressed(:char(' ')) { app.play(:wait) }
  if ui.is_pressed(:char('r')) { app.is_time_running = true }
}

const arrows: [(Key, Int, Int); 4] = [(:left, -1, 0), (:right, 1, 0), (:up, 0, -1), (:down, 0, 1)]

fn walking_keys(edit app: App) {
  for place in Place.all {
    if ui.is_pressed(:char(map.key_of(place))) { app.walk_to(place) }
  }

  for (key, right, down) in arrows {
    if ui.is_pressed(key) { app.walk_to(map.beside(app.village.here(), right, down)) }
  }

  if ui.is_pressed(:char('v')) { app.choose(:next(:whom_to_visit)) }
  if ui.is_pressed(:tab) { app.turn_to_next() }
}

fn hints(keys: [(Str, Str)]) { ui.styled_text(ink.hints(keys), wraps: false) }

fn paragraph(take words: Line) {
  if words.is_empty() { ui.label("") } else { ui.styled_text(words) }
}

fn run_time(edit app: App) {
  if ui.every("watch", time_per_watch) { app.play(:wait) }
  ui.intercept_keys(event => {
    is_plain_key = event is :key(_, :plain)
    if is_plain_key { app.is_time_running = false }
    is_plain_key
  })
}

fn help_dialog(edit app: App) {
  ui.dialog("help", "The Village Matchmaker", width: :fixed(80), () => {
    for line in help.lines() { paragraph(line) }
    hints([("Enter", "play"), ("q", "quit (the game saves itself)")])
    for key in [Key.enter, :escape, :char(' '), :char('?')] {
      if ui.is_pressed(key) { app.is_reading_help = false }
    }

    if ui.is_pressed(:char('q')) { ui.quit() }
  })
}

fn scene_of(app: App) -> map.Scene {
  map.Scene {
    watch: app.village.now(),
    from: app.set_out_from,
    to: app.village.whereabouts,
    frames_walked: app.frames_walked,
  }
}

fn title_bar(app: App) {
  if not app.warning.is_empty() {
    return ui.label(app.warning, style: Style { color: :red, reverse: true })
  }

  game = app.village
  ui.row(padding: (1, 0), style: Style { reverse: true }, () => {
    ui.label(calendar.date_and_hour(game.now()), style: ink.strong)
    ui.spacer()
    if not game.is_over() { ui.label(calendar.feast_notice(game.now())) }
    ui.spacer()
    ui.label("♥ {game.good_matches()} of {village.goal} good matches")
  })
}
