// What the screen shows, and what each key does.
import extra/term_ui as ui
import extra/tui { Key, Run, Style }
import ./app { App }
import ./calendar
import ./folk { Place }
import ./ink
import ./map
import ./village { Village }

const frame_time = 45ms

// This runs again after every key or timer, so it changes the state only inside a handler.
pub fn show(edit app: App) {
  title_bar(app.village)
  ui.canvas((edit frame) => map.draw(edit frame, scene_of(app)))
  ui.styled_text(company_line(app), wraps: false)
  ui.styled_text(
    ink.hints([("0-9", "walk"), ("Tab", "turn"), ("Space", "wait"), ("q", "quit")]),
    wraps: false,
  )

  walking_keys(edit app)
  if ui.is_pressed(:char(' ')) { app.play(:wait) }
  if ui.is_pressed(:char('q')) { ui.quit() }
  if app.is_anybody_walking() and ui.every("walk", frame_time) { app.frames_walked += 1 }
}

fn scene_of(app: App) -> map.Scene {
  map.Scene {
    watch: app.village.now(),
    from: app.set_out_from,
    to: app.village.whereabouts,
    frames_walked: app.frames_walked,
  }
}

fn title_bar(game: Village) {
  ui.row(padding: (1, 0), style: Style { reverse: true }, () => {
    ui.label(calendar.date_and_hour(game.now()), style: ink.strong)
    ui.spacer()
    if not game.is_over() { ui.label(calendar.feast_notice(game.now())) }
    ui.spacer()
    ui.label("♥ {game.good_matches()} of {village.goal} good matches")
  })
}

fn company_line(app: App) -> List<Run> {
  companion = app.companion() else return [ink.run("You're alone {app.village.here().phrase}.")]
  var line: List<Run> = [ink.run("{app.village.here().title}: ")]
  for person in app.village.company() {
    line.push(ink.run(person.title, Style {
      ..ink.of_person(person),
      reverse: person == companion,
    }))

    line.push(ink.run(" "))
  }

  line
}

const arrows: [(Key, Int, Int); 4] = [(:left, -1, 0), (:right, 1, 0), (:up, 0, -1), (:down, 0, 1)]

fn walking_keys(edit app: App) {
  for place in Place.all {
    if ui.is_pressed(:char(map.key_of(place))) { app.walk_to(place) }
  }

  for (key, right, down) in arrows {
    if ui.is_pressed(key) { app.walk_to(map.beside(app.village.here(), right, down)) }
  }

  if ui.is_pressed(:tab) { app.turn_to_next() }
}
