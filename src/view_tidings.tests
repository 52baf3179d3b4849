// What's announced, in which order, and that all of it can be read.
import ./players
import ./screens { Table, down, words_of_dialog }
import ./story
import ./texts { text_of, words_of }

test "a proposal stops the clock, and is explained" {
  var game = Table.new(players.eve_of_a_proposal())
  _ = game.press("r")
  game.session.advance(time_per_watch)
  screen = game.press("")
  expect screen.contains("proposes, and")
    and screen.contains("'s feeling for")
    and not game.app.is_time_running
  expect game.press(" ") == screen and not game.press("\r").contains("'s feeling for")
}

test "an answer with more reasons than fit says how to go on, and the arrows show the rest" {
  year = players.played_year(13, :lying, :gentle)
  longest = year.proposals.find_max_by(proposal => diary.explanation(proposal).size)
    else panic("nobody proposed")
  lines = diary.explanation(year.proposals[longest])
  expect lines.size > min_rows

  var game = Table.new(year)
  game.app.tidings = [:proposal(longest)]
  expect game.press("").contains("Enter go on")
  last_reason = text_of(lines[lines.size - 1])
  expect game.press(down.repeat(lines.size)).contains(last_reason)
}

test "in any village, every announcement shows its keys throughout, and all of its reasons" (
  seed: u64,
  kind: calendar.Year,
  extra_rows: u8,
) {
  year = players.played_year(seed, :lying, kind)
  var game = Table.new(year, (min_columns, min_rows + extra_rows % 4))
  for position, proposal in year.proposals {
    game.app.tidings = [:proposal(position)]
    var unread = ([diary.headline(proposal)] + diary.explanation(proposal)).map(
      line => words_of(text_of(line))
    )
    for step in 0..unread.size {
      shown = words_of_dialog(game.press(if step == 0 { "" } else { down }))
      expect shown.contains("Enter go on")
      unread.retain(line => not shown.contains(line))
      if unread.is_empty() { break }
    }

    expect unread.is_empty()
  }
}

test "being caught is announced until it's dismissed, though the diary has no room for it" {
  entry = "Ada confronts Dunn with the talk that Dunn snatched a child from under a wagon. "
    + "It's denied, and you swore to it. You're caught in a lie!"
  var game = Table.new(Village.new(6, :gentle))
  _ = game.press("vafd31")
  game.wait_until(calendar.year_start + 3)
  screen = game.press("vhl")
  expect words_of_dialog(screen).contains(entry)
  expect game.press(" ") == screen

  dismissed = game.press("\r")
  expect dismissed.contains("Spring 2, noon") and dismissed.contains("… and more, in the notebook.")
  expect not dismissed.contains("You're caught")
  expect game.press("n2").contains("You're caught in a lie!")
}

test "being caught stops the clock, and the Enter that told the lie doesn't dismiss the news" {
  var running = Table.new(Village.new(6, :gentle))
  _ = running.press("vafd31  vhr")
  running.session.advance(time_per_watch)
  expect words_of_dialog(running.press("")).contains("You're caught in a lie!")
  expect not running.app.is_time_running

  var game = Table.new(Village.new(3, :gentle))
  expect words_of_dialog(game.press("vafd3\r")).contains("You're caught in a lie!")
}

type News = exposure | answer

// Plays a watch, and judges its announcements by the chronicle, where each exposure and each answer
// is an event. Returns what they were.
fn Table.expect_announcements(edit self, action: village.Action) -> List<News> {
  before = @app.village
  @app.play(action)
  game = @app.village
  news = game.chronicle.events[before.chronicle.events.size..].filter_map(
    event => match event.story.topic {
      :lying => some(News.exposure)
      :troth(_) => some(News.answer)
      else => none
    }
  )

  entries =
    game.notes[before.notes.size..].reversed().map(note => text_of(diary.line(game, note.entry)))
  var exposures = entries.filter(entry => entry.ends_with("You're caught in a lie!"))
  var answers = entries.filter(entry => entry.starts_with("♥"))
  for item in news {
    entry = (if item is :exposure { exposures.pop() } else { answers.pop() })
      else panic("it isn't in the diary")
    screen = @press("")
    expect words_of_dialog(screen).contains(entry) and screen.contains("Enter go on")
    expect @press(" ") == screen
    _ = @press("\r")
  }

  expect exposures.is_empty() and not @press("").contains("Enter go on")
  news
}

// Returns what each watch of a liar's year announced.
fn announcements_of_year(seed: u64) -> List<List<News>> {
  var game = Table.new(Village.new(seed, :gentle)), news = List<List<News>>()
  while not game.app.village.is_over() {
    action = players.decide(edit game.app.village, :lying)
    news.push(game.expect_announcements(action))
  }

  news
}

test "in any village, every exposure and answer is announced in its turn, and nothing else" (
  seed: u64,
) {
  _ = announcements_of_year(seed)
}

test "a watch can announce two exposures, or one on either side of an answer" {
  expect announcements_of_year(26).has([:exposure, :exposure])
  expect announcements_of_year(33).has([:answer, :exposure])
  expect announcements_of_year(20).has([:exposure, :answer, :answer])
}

test "the last watch's announcements come in their order, before the reckoning" {
  var almost_over = Village.new(26, :gentle)
  while almost_over.now() < calendar.year_end - 1 { players.play_one(edit almost_over, :honest) }
  var game = Table.new(almost_over)
  lie = story.Story { about: :bram, topic: :deed(:horse), tone: 3 }
  expect game.expect_announcements(:lie(:ada, lie)) == [:exposure, :answer, :answer]
  expect game.press("").contains("that you hoped for")
}
