// The game on a screen, with no terminal.
type Table { app: App, session: ui.Session }

fn Table.new(take game: Village, size: (Int, Int) = (80, 24)) -> Table {
  Table { app: App.new(game), session: ui.Session.new(size) }
}

// Returns the text on the screen after these keys are typed.
fn Table.press(edit self, keys: Str) -> Text {
  @session.send_keys(keys, uses_alt: false)
  edit app = @app
  frame = @session.render((edit provider) => with ui.View = edit provider { show(edit app) })
  frame.text()
}

fn screen_after(keys: Str) -> Text {
  var game = Table.new(Village.new(1))
  game.press(keys)
}

test "Space lets a watch go by" {
  expect screen_after("").contains("Spring 1, morning")
  expect screen_after("   ").contains("Spring 2, morning")
}

test "digits and arrows walk without taking time, and Tab turns to the next person" {
  expect screen_after("1").contains("Mill: Ada Dunn") and screen_after("1").contains("1, morning")
  expect screen_after("\x1b[B").contains("You're alone on the green.")

  var game = Table.new(Village.new(1))
  _ = game.press("1\t")
  expect game.app.companion() == :dunn
  _ = game.press("\t")
  expect game.app.companion() == :ada
}

test "people walk for a moment after each watch, and then the screen rests" {
  var game = Table.new(Village.new(1))
  _ = game.press(" ")
  for _ in 0..map.walk_frames {
    expect game.app.is_anybody_walking()
    game.session.advance(frame_time)
    _ = game.press("")
  }

  expect game.session.next_timeout() is none
}
