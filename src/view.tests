import ./dates { may_feast }
import ./players
import ./screens { Table, cora_in_love, screen_after }
import ./story
import ./texts { text_of }

test "Space lets a watch go by" {
  expect screen_after("").contains("Spring 1, morning")
  expect screen_after("   ").contains("Spring 2, morning")
}

test "digits and arrows walk without taking time, and Tab turns to the next person" {
  expect screen_after("1").contains("Mill: Ada Dunn") and screen_after("1").contains("1, morning")
  expect screen_after("\x1b[B").contains("You're alone on the green.")

  var game = Table.new(Village.new(1, :gentle))
  _ = game.press("1\t")
  expect game.app.companion() == :dunn
  _ = game.press("\t")
  expect game.app.companion() == :ada
}

test "people walk for a moment after each watch, and then the screen rests" {
  var game = Table.new(Village.new(1, :gentle))
  _ = game.press(" ")
  for _ in 0..map.walk_frames {
    expect game.app.is_anybody_walking()
    game.session.advance(frame_time)
    _ = game.press("")
  }

  expect game.session.next_timeout() is none
}

test "the diary shows what the matchmaker has seen" {
  expect screen_after("").contains("You saw it: Hugh ")
}

test "r lets time run until a key is pressed, and that key does nothing else" {
  var game = Table.new(Village.new(1, :gentle))
  _ = game.press("r")
  game.session.advance(time_per_watch)
  expect game.press("").contains("Spring 1, noon")
  _ = game.press(" ")
  game.session.advance(time_per_watch)
  expect game.press("").contains("Spring 1, noon")
}

test "a terminal that's too small is told so" {
  var game = Table.new(Village.new(1, :gentle), each((79, 24), (80, 23)))
  expect game.press(" ").contains("needs a terminal")
    and game.app.village.now() == calendar.year_start
}

test "the companion's trust can be read whole at a feast" {
  var game = Table.new(Village.new(3, :gentle))
  game.wait_until(may_feast)
  expect game.press("vh").contains("Green: A B C D E F G Hugh I J K L · Hugh trusts you.")
}

test "in any year, no crowd cuts short anybody's trust" (seed: u64) {
  var game = Table.new(Village.new(seed, :gentle))
  while not game.app.village.is_over() {
    for villager in folk.villagers {
      game.app.choose(:visit(villager))
      line = text_of(company_line(game.app, min_columns))
      trust = diary.trust_in_words(game.app.village.mind_of(villager).trust())
      expect line.char_count() <= 80 and line.contains("· {villager.title} {trust}")
    }

    players.play_one(edit game.app.village, :lying)
  }
}

test "? explains the game, in lines that fit" {
  screen = screen_after("?")
  for line in help.lines() { expect screen.contains(text_of(line)) }
  for words in [
    "a  Ask what they think of somebody, and any doubts.",
    "w  Who told you that?",
    "d  Have it out",
    "meddler",
    "doubt",
    "--gentle",
    "Enter play",
  ] {
    expect screen.contains(words)
  }

  expect screen_after("?\r") == screen_after("")
}

test "no run of keys breaks the game, early or late, at any size" (
  choices: List<u8>,
  is_late: Bool,
  is_large: Bool,
) {
  var start = Village.new(1, :gentle)
  while is_late and start.now() < calendar.year_end - 3 { start.play(:wait) }
  var game = Table.new(start, if is_large { (201, 57) } else { (80, 24) })
  _ = game.press("")
  for choice in choices.first_items(60) {
    events = game.session.active_events().filter(event => event is not :key(:char('q'), _))
    game.session.send_event(events[choice % events.size])
    game.session.advance(time_per_watch)
    expect game.press("").contains("good matches")
  }
}

test "every key's hint fits the smallest screen" {
  screen = screen_after("")
  expect screen.contains("w who told you?  d have it out") and screen.contains("? help  q quit")
  expect not screen.contains("…")
}

test "after a refusal, Tab names the person that she has turned to" {
  var game = Table.new(Village.new(3, :meddled))
  _ = game.press("vafd34  vadd1")
  game.dismiss()
  expect game.press("vaw").contains("Ada distrusts you, and won't do that for you.")
  expect game.press("\t")
    .contains("\nForge: Ada Bram Gwen · Bram trusts you, and makes every tale taller.\n")
}

test "a refusal lasts until the next key, unless that's refused too" {
  (keys, line) = each(
    ("\t", "Mill: Ada Dunn · Dunn trusts you, and mixes people up."),
    ("n\x1b", "Mill: Ada Dunn · Ada trusts you, and speaks plainly."),
    ("x", "Mill: Ada Dunn · Ada trusts you, and speaks plainly."),
    ("w", "You know of no story that Ada has. Listen to them first."),
    ("d", "You know of no hearsay that Ada could put to anybody here."),
  )
  var game = Table.new(Village.new(3, :meddled))
  game.app.warning = "Not saved"
  _ = game.press("vaw")
  game.session.advance(time_per_watch)
  expect game.press("").contains("You know of no story that Ada has. Listen to them first.")
  screen = game.press(keys)
  expect screen.contains("\n{line}\n") and screen.starts_with("Not saved")
}

const talk_keys = "lapsfwd"

fn Table.is_at_the_map(self) -> Bool {
  @app.tab is none
    and @app.questions.is_empty()
    and @app.tidings.is_empty()
    and not @app.is_reading_help
}

test "after any keys, the line names whom she would talk to, unless the last one was refused" (
  is_caught: Bool,
  choices: List<u8>,
) {
  var game = Table.new(Village.new(3, :meddled))
  _ = game.press(if is_caught { "vafd31\r" } else { "va" })
  keys = "{talk_keys}wdwd\t\t\t\r\x1b\x1b\x1bnv?r 138x".char_list()
  for choice in choices.first_items(60) {
    key = "{keys[choice % keys.size]}"
    before = game.app.village.now()
    could_talk = game.is_at_the_map() and not game.app.is_time_running
    screen = game.press(key)
    if not game.is_at_the_map() { continue }

    // A key that talks is refused if it opens no menu and takes no time.
    was_refused = could_talk and talk_keys.contains(key) and game.app.village.now() == before
    words: Text = if game.app.companion() is some(person) {
      "· {person.title} "
    } else {
      "You're alone "
    }

    expect screen.contains(words) != was_refused
  }
}

// Whether the labels of the map's last row are in sight.
fn has_whole_map(screen: Str) -> Bool { screen.contains("6 Fields") and screen.contains("0 Yew") }

test "a long answer is all on the screen, until she walks or another watch passes" {
  var game = cora_in_love()
  answer = game.answer_to("vcaf")
  expect answer.size == 8 and answer[7] == "Cora has a doubt: Finn is scared of a mule."
  for keys in ["", "\t", "n\x1b", "v\x1b"] {
    expect game.press(keys).contains("\n{answer.join("\n")}\n")
  }

  expect not has_whole_map(game.press(""))
  _ = game.press(each("1", "\x1b[A", "va", " "))
  game.dismiss()
  expect has_whole_map(game.press(""))
}

test "a game that's opened again shows a long answer if she's still where she asked" {
  var game = cora_in_love()
  answer = game.answer_to("vcaf").join("\n")
  has_walked = each(false, true)
  if has_walked { _ = game.press("1") }
  var later = game.reopened()
  screen = later.press("")
  expect screen.contains(answer) != has_walked and has_whole_map(screen) == has_walked
}

// Expects the answer to be in sight with the date, the company and the keys, and to take no row of
// the map that it doesn't need. Returns how many lines it had.
fn Table.expect_whole_answer(edit self, single: Person, subject: Person) -> Size {
  usual = @row_of_company(@press("v{menu.key_of(single)}"))
  if @app.village.objection(:ask(single, subject)) is not none { return 0 }
  answer = @answer_to("a{menu.key_of(subject)}")
  @dismiss()

  screen = @press("")
  expect screen.contains("\n{answer.join("\n")}\n")
  expect screen.starts_with(" {calendar.date_and_hour(@app.village.now())}")
  expect screen.contains("l listen") and screen.contains("q quit")

  // Between the company and the keys, one row may say that there's more.
  row = @row_of_company(screen)
  expect row == usual or screen.lines().size - row - 3 <= answer.size + 1
  expect @row_of_company(@press("1")) == usual
  answer.size
}

fn Table.row_of_company(self, screen: Str) -> Size {
  line = text_of(company_line(@app, min_columns)).cut_text("·").0
  screen.lines().find_where(row => row.starts_with(line)) else panic("the company is out of sight")
}

// Tells a single these lies of somebody, in the virtue that they prize, and asks after each.
// Returns the length of the longest answer.
fn longest_answer(seed: u64, lies: [u8], size: (Int, Int)) -> Size {
  var game = Table.new(Village.new(seed, :meddled), size), longest = 0
  (single, subject) = (folk.singles[Int(seed % 8)], folk.singles[Int((seed % 8 + 2) % 8)])
  tales = story.tales_of(game.app.village.nature_of(single).prizes)
  for lie in lies.first_items(12) {
    told = story.Story { about: subject, topic: :deed(tales[lie % 3]), tone: -1 - Int(lie / 3 % 3) }
    game.app.choose(:visit(single))
    if game.app.village.objection(:lie(single, told)) is none { game.app.play(:lie(single, told)) }
    game.dismiss()
    longest = max(longest, game.expect_whole_answer(single, subject))
  }

  longest
}

test "in any village and at any size, the whole of every answer is on the screen" (
  seed: u64,
  lies: List<u8>,
  extra_rows: u8,
) {
  _ = longest_answer(seed, lies, (min_columns, min_rows + extra_rows % 12))
}

test "an answer with many doubts fits the smallest screen" {
  expect longest_answer(1, [0, 1, 2, 3, 4, 5, 6, 7, 8], (min_columns, min_rows)) == 13
}
