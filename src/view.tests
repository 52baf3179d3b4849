import ./screens { Table, screen_after }
import ./texts { text_of }

test "the example in README.md runs as it's shown" {
  var game = Table.new(Village.new(3, :meddled))
  expect game.press("val").contains(`Ada confides: "I could only love somebody brave."`)
  expect game.press("vaph1")
    .contains("You tell Ada: Hugh drove a wolf from the fold. Ada goes from +6 to smitten\n(+24).")
  lines = [
    "Ada's feeling for Hugh: smitten (+24).",
    "You can pass that on as a secret: Ada is sweet on Hugh.",
    "Ada believes Hugh drove a wolf from the fold (+18).",
    "Ada believes Hugh walked ten miles to return a gold ring (+6).",
    "You overhear Ada tell Dunn: Hugh fought off three wolves with a rake.",
  ]
  expect game.press("vaah").contains(lines.join("\n"))
}

test "Space lets a watch go by" {
  expect screen_after("").contains("Spring 1, morning")
  expect screen_after("   ").contains("Spring 2, morning")
}

test "digits and arrows walk without taking time, and Tab turns to the next person" {
  expect screen_after("1").contains("Mill: Ada Dunn") and screen_after("1").contains("1, morning")
  expect screen_after("\x1b[B").contains("You're alone on the green.")

  var game = Table.new(Village.new(1, :gentle))
  _ = game.press("1\t")
  expect game.app.companion() == :dunn
  _ = game.press("\t")
  expect game.app.companion() == :ada
}

test "people walk for a moment after each watch, and then the screen rests" {
  var game = Table.new(Village.new(1, :gentle))
  _ = game.press(" ")
  for _ in 0..map.walk_frames {
    expect game.app.is_anybody_walking()
    game.session.advance(frame_time)
    _ = game.press("")
  }

  expect game.session.next_timeout() is none
}

test "r lets time run until a key is pressed, and that key does nothing else" {
  var game = Table.new(Village.new(1, :gentle))
  _ = game.press("r")
  game.session.advance(time_per_watch)
  expect game.press("").contains("Spring 1, noon")
  _ = game.press(" ")
  game.session.advance(time_per_watch)
  expect game.press("").contains("Spring 1, noon")
}

test "a terminal that's too small is told so" {
  var game = Table.new(Village.new(1, :gentle), each((79, 24), (80, 23)))
  expect game.press(" ").contains("needs a terminal")
    and game.app.village.now() == calendar.year_start
}

test "? explains the game, in lines that fit" {
  screen = screen_after("?")
  for line in help.lines() { expect screen.contains(text_of(line)) }
  for words in [
    "a  Ask what they think of somebody, and any doubts.",
    "w  Who told you that?",
    "d  Have it out",
    "meddler",
    "doubt",
    "--gentle",
    "Enter play",
  ] {
    expect screen.contains(words)
  }

  expect screen_after("?\r") == screen_after("")
}

test "no run of keys breaks the game, early or late, at any size" (
  choices: List<u8>,
  is_late: Bool,
  is_large: Bool,
) {
  var start = Village.new(1, :gentle)
  while is_late and start.now() < calendar.year_end - 3 { start.play(:wait) }
  var game = Table.new(start, if is_large { (201, 57) } else { (80, 24) })
  _ = game.press("")
  for choice in choices.first_items(60) {
    events = game.session.active_events().filter(event => event is not :key(:char('q'), _))
    game.session.send_event(events[choice % events.size])
    game.session.advance(time_per_watch)
    expect game.press("").contains("good matches")
  }
}

test "every key's hint fits the smallest screen" {
  screen = screen_after("")
  expect screen.contains("w who told you?  d have it out") and screen.contains("? help  q quit")
  expect not screen.contains("…")
}
