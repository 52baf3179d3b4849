// The line under the map, in a crowd and after a refusal.
import ./dates { may_feast }
import ./players
import ./screens { Table }
import ./texts { text_of }

test "the companion's trust can be read whole at a feast" {
  var game = Table.new(Village.new(3, :gentle))
  game.wait_until(may_feast)
  expect game.press("vh").contains("Green: A B C D E F G Hugh I J K L · Hugh trusts you.")
}

test "in any year, no crowd cuts short anybody's trust" (seed: u64) {
  var game = Table.new(Village.new(seed, :gentle))
  while not game.app.village.is_over() {
    for villager in folk.villagers {
      game.app.choose(:visit(villager))
      line = text_of(company_line(game.app, min_columns))
      trust = diary.trust_in_words(game.app.village.mind_of(villager).trust())
      expect line.char_count() <= 80 and line.contains("· {villager.title} {trust}")
    }

    players.play_one(edit game.app.village, :lying)
  }
}

test "after a refusal, Tab names the person that she has turned to" {
  var game = Table.new(Village.new(3, :meddled))
  _ = game.press("vafd34  vadd1")
  game.dismiss()
  expect game.press("vaw").contains("Ada distrusts you, and won't do that for you.")
  expect game.press("\t")
    .contains("\nForge: Ada Bram Gwen · Bram trusts you, and makes every tale taller.\n")
}

test "a refusal lasts until the next key, unless that's refused too" {
  (keys, line) = each(
    ("\t", "Mill: Ada Dunn · Dunn trusts you, and mixes people up."),
    ("n\x1b", "Mill: Ada Dunn · Ada trusts you, and speaks plainly."),
    ("x", "Mill: Ada Dunn · Ada trusts you, and speaks plainly."),
    ("w", "You know of no story that Ada has. Listen to them first."),
    ("d", "You know of no hearsay that Ada could put to anybody here."),
  )
  var game = Table.new(Village.new(3, :meddled))
  game.app.warning = "Not saved"
  _ = game.press("vaw")
  game.session.advance(time_per_watch)
  expect game.press("").contains("You know of no story that Ada has. Listen to them first.")
  screen = game.press(keys)
  expect screen.contains("\n{line}\n") and screen.starts_with("Not saved")
}

const talk_keys = "lapsfwd"

fn Table.is_at_the_map(self) -> Bool {
  @app.tab is none
    and @app.questions.is_empty()
    and @app.tidings.is_empty()
    and not @app.is_reading_help
}

test "after any keys, the line names whom she would talk to, unless the last one was refused" (
  is_caught: Bool,
  choices: List<u8>,
) {
  var game = Table.new(Village.new(3, :meddled))
  _ = game.press(if is_caught { "vafd31\r" } else { "va" })
  keys = "{talk_keys}wdwd\t\t\t\r\x1b\x1b\x1bnv?r 138x".char_list()
  for choice in choices.first_items(60) {
    key = "{keys[choice % keys.size]}"
    before = game.app.village.now()
    could_talk = game.is_at_the_map() and not game.app.is_time_running
    screen = game.press(key)
    if not game.is_at_the_map() { continue }

    // A key that talks is refused if it opens no menu and takes no time.
    was_refused = could_talk and talk_keys.contains(key) and game.app.village.now() == before
    words: Text = if game.app.companion() is some(person) {
      "· {person.title} "
    } else {
      "You're alone "
    }

    expect screen.contains(words) != was_refused
  }
}
