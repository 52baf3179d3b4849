import ./dates { may_feast }
import ./players
import ./screens { Table, cora_in_love, down, screen_after, words_of_dialog }
import ./story
import ./texts { text_of, words_of }

test "Space lets a watch go by" {
  expect screen_after("").contains("Spring 1, morning")
  expect screen_after("   ").contains("Spring 2, morning")
}

test "digits and arrows walk without taking time, and Tab turns to the next person" {
  expect screen_after("1").contains("Mill: Ada Dunn") and screen_after("1").contains("1, morning")
  expect screen_after("\x1b[B").contains("You're alone on the green.")

  var game = Table.new(Village.new(1, :gentle))
  _ = game.press("1\t")
  expect game.app.companion() == :dunn
  _ = game.press("\t")
  expect game.app.companion() == :ada
}

test "people walk for a moment after each watch, and then the screen rests" {
  var game = Table.new(Village.new(1, :gentle))
  _ = game.press(" ")
  for _ in 0..map.walk_frames {
    expect game.app.is_anybody_walking()
    game.session.advance(frame_time)
    _ = game.press("")
  }

  expect game.session.next_timeout() is none
}

test "the diary shows what the matchmaker has seen" {
  expect screen_after("").contains("You saw it: Hugh ")
}

test "r lets time run until a key is pressed, and that key does nothing else" {
  var game = Table.new(Village.new(1, :gentle))
  _ = game.press("r")
  game.session.advance(time_per_watch)
  expect game.press("").contains("Spring 1, noon")
  _ = game.press(" ")
  game.session.advance(time_per_watch)
  expect game.press("").contains("Spring 1, noon")
}

test "a proposal stops the clock, and is explained" {
  var game = Table.new(players.eve_of_a_proposal())
  _ = game.press("r")
  game.session.advance(time_per_watch)
  screen = game.press("")
  expect screen.contains("proposes, and")
    and screen.contains("'s feeling for")
    and not game.app.is_time_running
  expect game.press(" ") == screen and not game.press("\r").contains("'s feeling for")
}

test "an answer with more reasons than fit says how to go on, and the arrows show the rest" {
  year = players.played_year(13, :lying, :gentle)
  longest = year.proposals.find_max_by(proposal => diary.explanation(proposal).size)
    else panic("nobody proposed")
  lines = diary.explanation(year.proposals[longest])
  expect lines.size > min_rows

  var game = Table.new(year)
  game.app.tidings = [:proposal(longest)]
  expect game.press("").contains("Enter go on")
  last_reason = text_of(lines[lines.size - 1])
  expect game.press(down.repeat(lines.size)).contains(last_reason)
}

test "in any village, every announcement shows its keys throughout, and all of its reasons" (
  seed: u64,
  kind: calendar.Year,
  extra_rows: u8,
) {
  year = players.played_year(seed, :lying, kind)
  var game = Table.new(year, (min_columns, min_rows + extra_rows % 4))
  for position, proposal in year.proposals {
    game.app.tidings = [:proposal(position)]
    var unread = ([diary.headline(proposal)] + diary.explanation(proposal)).map(
      line => words_of(text_of(line))
    )
    for step in 0..unread.size {
      shown = words_of_dialog(game.press(if step == 0 { "" } else { down }))
      expect shown.contains("Enter go on")
      unread.retain(line => not shown.contains(line))
      if unread.is_empty() { break }
    }

    expect unread.is_empty()
  }
}

test "being caught is announced until it's dismissed, though the diary has no room for it" {
  entry = "Ada confronts Dunn with the talk that Dunn snatched a child from under a wagon. "
    + "It's denied, and you swore to it. You're caught in a lie!"
  var game = Table.new(Village.new(6, :gentle))
  _ = game.press("vafd31")
  game.wait_until(calendar.year_start + 3)
  screen = game.press("vhl")
  expect words_of_dialog(screen).contains(entry)
  expect game.press(" ") == screen

  dismissed = game.press("\r")
  expect dismissed.contains("Spring 2, noon") and dismissed.contains("… and more, in the notebook.")
  expect not dismissed.contains("You're caught")
  expect game.press("n2").contains("You're caught in a lie!")
}

test "being caught stops the clock, and the Enter that told the lie doesn't dismiss the news" {
  var running = Table.new(Village.new(6, :gentle))
  _ = running.press("vafd31  vhr")
  running.session.advance(time_per_watch)
  expect words_of_dialog(running.press("")).contains("You're caught in a lie!")
  expect not running.app.is_time_running

  var game = Table.new(Village.new(3, :gentle))
  expect words_of_dialog(game.press("vafd3\r")).contains("You're caught in a lie!")
}

type News = exposure | answer

// Plays a watch, and judges its announcements by the chronicle, where each exposure and each answer
// is an event. Returns what they were.
fn Table.expect_announcements(edit self, action: village.Action) -> List<News> {
  before = @app.village
  @app.play(action)
  game = @app.village
  news = game.chronicle.events[before.chronicle.events.size..].filter_map(
    event => match event.story.topic {
      :lying => some(News.exposure)
      :troth(_) => some(News.answer)
      else => none
    }
  )

  entries =
    game.notes[before.notes.size..].reversed().map(note => text_of(diary.line(game, note.entry)))
  var exposures = entries.filter(entry => entry.ends_with("You're caught in a lie!"))
  var answers = entries.filter(entry => entry.starts_with("♥"))
  for item in news {
    entry = (if item is :exposure { exposures.pop() } else { answers.pop() })
      else panic("it isn't in the diary")
    screen = @press("")
    expect words_of_dialog(screen).contains(entry) and screen.contains("Enter go on")
    expect @press(" ") == screen
    _ = @press("\r")
  }

  expect exposures.is_empty() and not @press("").contains("Enter go on")
  news
}

// Returns what each watch of a liar's year announced.
fn announcements_of_year(seed: u64) -> List<List<News>> {
  var game = Table.new(Village.new(seed, :gentle)), news = List<List<News>>()
  while not game.app.village.is_over() {
    action = players.decide(edit game.app.village, :lying)
    news.push(game.expect_announcements(action))
  }

  news
}

test "in any village, every exposure and answer is announced in its turn, and nothing else" (
  seed: u64,
) {
  _ = announcements_of_year(seed)
}

test "a watch can announce two exposures, or one on either side of an answer" {
  expect announcements_of_year(26).has([:exposure, :exposure])
  expect announcements_of_year(33).has([:answer, :exposure])
  expect announcements_of_year(20).has([:exposure, :answer, :answer])
}

test "the last watch's announcements come in their order, before the reckoning" {
  var almost_over = Village.new(26, :gentle)
  while almost_over.now() < calendar.year_end - 1 { players.play_one(edit almost_over, :honest) }
  var game = Table.new(almost_over)
  lie = story.Story { about: :bram, topic: :deed(:horse), tone: 3 }
  expect game.expect_announcements(:lie(:ada, lie)) == [:exposure, :answer, :answer]
  expect game.press("").contains("that you hoped for")
}

test "a terminal that's too small is told so" {
  var game = Table.new(Village.new(1, :gentle), each((79, 24), (80, 23)))
  expect game.press(" ").contains("needs a terminal")
    and game.app.village.now() == calendar.year_start
}

test "v and an initial visit somebody, and l listens to them" {
  expect screen_after("vd").contains("Dunn trusts you, and mixes people up")
  expect screen_after("vdl").contains("Dunn confides: \"I could only love somebody")
  expect screen_after("vdl").contains("Spring 1, noon")
}

test "the companion's trust can be read whole at a feast" {
  var game = Table.new(Village.new(3, :gentle))
  game.wait_until(may_feast)
  expect game.press("vh").contains("Green: A B C D E F G Hugh I J K L · Hugh trusts you.")
}

test "in any year, no crowd cuts short anybody's trust" (seed: u64) {
  var game = Table.new(Village.new(seed, :gentle))
  while not game.app.village.is_over() {
    for villager in folk.villagers {
      game.app.choose(:visit(villager))
      line = text_of(company_line(game.app, min_columns))
      trust = diary.trust_in_words(game.app.village.mind_of(villager).trust())
      expect line.char_count() <= 80 and line.contains("· {villager.title} {trust}")
    }

    players.play_one(edit game.app.village, :lying)
  }
}

test "a asks about somebody" {
  expect screen_after("vaaf").contains("Ada's feeling for Finn: ")
}

test "kin and elders are devoted, where somebody who could marry is smitten" {
  (keys, words) = each(
    ("vafb31", "Ada goes from 0 to devoted (+27)"),
    ("vifd31", "Ivy goes from 0 to devoted (+27)"),
    ("vafd31\r", "Ada goes from 0 to smitten (+27)"),
  )
  var game = Table.new(Village.new(3, :gentle))
  expect words_of(game.press(keys)).contains(words)
}

test "p praises somebody, by its keys or by the arrows" {
  expect screen_after("vapf").contains("firsthand")
  expect screen_after("vapf1").contains("You tell Ada: Finn ")
  expect screen_after("vap\x1b[B\r\r").contains("You tell Ada: Cora ")
}

test "s passes on a secret, once there is one" {
  expect screen_after("vas").contains("nothing of the kind")
  expect screen_after("vdlvdl").contains("Dunn confides a secret")
  expect screen_after("vdlvdlvasd1").contains("You tell Ada: Dunn ")
}

test "f makes up a deed or a feeling" {
  expect screen_after("vafd").contains("That Dunn is brave, or cowardly")
  expect screen_after("vafd6a2").contains("You lie to Ada: Dunn is sweet on Ada.")
}

test "the longest lie and its risk are shown whole in their menu" {
  row = screen_after(" vafd3").lines().first_where(row => row.contains(" 6 ---"))
    else panic("there's no sixth lie")
  expect row.contains("Dunn hid up a tree while wolves took the flock (") and row.contains(")")
}

// Moves down a menu on the smallest screen, and expects to read all of each item as it's selected.
fn Table.expect_whole_menu(edit self, question: menu.Question) {
  @app.questions = [question]
  for at, item in menu.of(@app.village, question).items {
    @app.selected = at
    words = words_of(text_of(item.label))
    expect words_of_dialog(@press("")).contains(words)
  }
}

test "every lie and its risk can be read whole" {
  var game = Table.new(Village.new(1, :gentle))
  subject = folk.villagers.max_by(villager => villager.title.size) else panic("nobody lives here")
  for tale in story.Tale.all {
    game.expect_whole_menu(:how_tall(:ada, subject, :deed(tale)))
  }

  for other in folk.villagers {
    game.expect_whole_menu(:how_tall(:ada, subject, :feeling(other)))
  }
}

test "in any village, every story that she could pass on can be read whole" (seed: u64) {
  var game = Table.new(players.played_year(seed, :lying, :gentle))
  game.app.tab = none
  for subject in folk.villagers {
    for kind in village.Kind.all { game.expect_whole_menu(:which_story(:ada, subject, kind)) }
  }
}

test "in any village, every story that she could ask about can be read whole" (seed: u64) {
  var game = Table.new(players.played_year(seed, :lying, :meddled))
  game.app.tab = none
  for subject in Person.all { game.expect_whole_menu(:which_lead(:ada, subject, :source)) }
}

test "Esc backs out of a menu a step at a time, and takes no time" {
  expect screen_after("vafd\x1b").contains("Lie to Ada about whom?")
  expect screen_after("vafd\x1b\x1b") == screen_after("va")
}

test "talking to nobody takes no time" {
  screen = screen_after(each("8l", "8a", "8p", "8s", "8f", "8w", "8d"))
  expect screen.contains("nobody here") and screen.contains("Spring 1, morning")
}

test "? explains the game, in lines that fit" {
  screen = screen_after("?")
  for line in help.lines() { expect screen.contains(text_of(line)) }
  for words in [
    "a  Ask what they think of somebody, and any doubts.",
    "w  Who told you that?",
    "d  Have it out",
    "meddler",
    "doubt",
    "--gentle",
    "Enter play",
  ] {
    expect screen.contains(words)
  }

  expect screen_after("?\r") == screen_after("")
}

test "no run of keys breaks the game, early or late, at any size" (
  choices: List<u8>,
  is_late: Bool,
  is_large: Bool,
) {
  var start = Village.new(1, :gentle)
  while is_late and start.now() < calendar.year_end - 3 { start.play(:wait) }
  var game = Table.new(start, if is_large { (201, 57) } else { (80, 24) })
  _ = game.press("")
  for choice in choices.first_items(60) {
    events = game.session.active_events().filter(event => event is not :key(:char('q'), _))
    game.session.send_event(events[choice % events.size])
    game.session.advance(time_per_watch)
    expect game.press("").contains("good matches")
  }
}

test "every key's hint fits the smallest screen" {
  screen = screen_after("")
  expect screen.contains("w who told you?  d have it out") and screen.contains("? help  q quit")
  expect not screen.contains("…")
}

test "after a refusal, Tab names the person that she has turned to" {
  var game = Table.new(Village.new(3, :meddled))
  _ = game.press("vafd34  vadd1")
  game.dismiss()
  expect game.press("vaw").contains("Ada distrusts you, and won't do that for you.")
  expect game.press("\t")
    .contains("\nForge: Ada Bram Gwen · Bram trusts you, and makes every tale taller.\n")
}

test "a refusal lasts until the next key, unless that's refused too" {
  (keys, line) = each(
    ("\t", "Mill: Ada Dunn · Dunn trusts you, and mixes people up."),
    ("n\x1b", "Mill: Ada Dunn · Ada trusts you, and speaks plainly."),
    ("x", "Mill: Ada Dunn · Ada trusts you, and speaks plainly."),
    ("w", "You know of no story that Ada has. Listen to them first."),
    ("d", "You know of no hearsay that Ada could put to anybody here."),
  )
  var game = Table.new(Village.new(3, :meddled))
  game.app.warning = "Not saved"
  _ = game.press("vaw")
  game.session.advance(time_per_watch)
  expect game.press("").contains("You know of no story that Ada has. Listen to them first.")
  screen = game.press(keys)
  expect screen.contains("\n{line}\n") and screen.starts_with("Not saved")
}

const talk_keys = "lapsfwd"

fn Table.is_at_the_map(self) -> Bool {
  @app.tab is none
    and @app.questions.is_empty()
    and @app.tidings.is_empty()
    and not @app.is_reading_help
}

test "after any keys, the line names whom she would talk to, unless the last one was refused" (
  is_caught: Bool,
  choices: List<u8>,
) {
  var game = Table.new(Village.new(3, :meddled))
  _ = game.press(if is_caught { "vafd31\r" } else { "va" })
  keys = "{talk_keys}wdwd\t\t\t\r\x1b\x1b\x1bnv?r 138x".char_list()
  for choice in choices.first_items(60) {
    key = "{keys[choice % keys.size]}"
    before = game.app.village.now()
    could_talk = game.is_at_the_map() and not game.app.is_time_running
    screen = game.press(key)
    if not game.is_at_the_map() { continue }

    // A key that talks is refused if it opens no menu and takes no time.
    was_refused = could_talk and talk_keys.contains(key) and game.app.village.now() == before
    words: Text = if game.app.companion() is some(person) {
      "· {person.title} "
    } else {
      "You're alone "
    }

    expect screen.contains(words) != was_refused
  }
}

// Whether the labels of the map's last row are in sight.
fn has_whole_map(screen: Str) -> Bool { screen.contains("6 Fields") and screen.contains("0 Yew") }

test "a long answer is all on the screen, until she walks or another watch passes" {
  var game = cora_in_love()
  answer = game.answer_to("vcaf")
  expect answer.size == 8 and answer[7] == "Cora has a doubt: Finn is scared of a mule."
  for keys in ["", "\t", "n\x1b", "v\x1b"] {
    expect game.press(keys).contains("\n{answer.join("\n")}\n")
  }

  expect not has_whole_map(game.press(""))
  _ = game.press(each("1", "\x1b[A", "va", " "))
  game.dismiss()
  expect has_whole_map(game.press(""))
}

test "a game that's opened again shows a long answer if she's still where she asked" {
  var game = cora_in_love()
  answer = game.answer_to("vcaf").join("\n")
  has_walked = each(false, true)
  if has_walked { _ = game.press("1") }
  var later = game.reopened()
  screen = later.press("")
  expect screen.contains(answer) != has_walked and has_whole_map(screen) == has_walked
}

// Expects the answer to be in sight with the date, the company and the keys, and to take no row of
// the map that it doesn't need. Returns how many lines it had.
fn Table.expect_whole_answer(edit self, single: Person, subject: Person) -> Size {
  usual = @row_of_company(@press("v{menu.key_of(single)}"))
  if @app.village.objection(:ask(single, subject)) is not none { return 0 }
  answer = @answer_to("a{menu.key_of(subject)}")
  @dismiss()

  screen = @press("")
  expect screen.contains("\n{answer.join("\n")}\n")
  expect screen.starts_with(" {calendar.date_and_hour(@app.village.now())}")
  expect screen.contains("l listen") and screen.contains("q quit")

  // Between the company and the keys, one row may say that there's more.
  row = @row_of_company(screen)
  expect row == usual or screen.lines().size - row - 3 <= answer.size + 1
  expect @row_of_company(@press("1")) == usual
  answer.size
}

fn Table.row_of_company(self, screen: Str) -> Size {
  line = text_of(company_line(@app, min_columns)).cut_text("·").0
  screen.lines().find_where(row => row.starts_with(line)) else panic("the company is out of sight")
}

// Tells a single these lies of somebody, in the virtue that they prize, and asks after each.
// Returns the length of the longest answer.
fn longest_answer(seed: u64, lies: [u8], size: (Int, Int)) -> Size {
  var game = Table.new(Village.new(seed, :meddled), size), longest = 0
  (single, subject) = (folk.singles[Int(seed % 8)], folk.singles[Int((seed % 8 + 2) % 8)])
  tales = story.tales_of(game.app.village.nature_of(single).prizes)
  for lie in lies.first_items(12) {
    told = story.Story { about: subject, topic: :deed(tales[lie % 3]), tone: -1 - Int(lie / 3 % 3) }
    game.app.choose(:visit(single))
    if game.app.village.objection(:lie(single, told)) is none { game.app.play(:lie(single, told)) }
    game.dismiss()
    longest = max(longest, game.expect_whole_answer(single, subject))
  }

  longest
}

test "in any village and at any size, the whole of every answer is on the screen" (
  seed: u64,
  lies: List<u8>,
  extra_rows: u8,
) {
  _ = longest_answer(seed, lies, (min_columns, min_rows + extra_rows % 12))
}

test "an answer with many doubts fits the smallest screen" {
  expect longest_answer(1, [0, 1, 2, 3, 4, 5, 6, 7, 8], (min_columns, min_rows)) == 13
}
