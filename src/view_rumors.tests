// The list of rumors and their trees, on the screen. reckoning.tests judges their words.
import ./phrases
import ./players
import ./screens { Table, down }
import ./story
import ./texts { text_of, words_of }

// Moves down the open tree until the meeting below it has these words, and returns the screen.
fn Table.select_meeting(edit self, words: Str) -> Text {
  while not @press("").contains(words) {
    before = @app.branch
    _ = @press(down)
    if @app.branch == before { panic("no meeting has {words}") }
  }

  @press("")
}

// The words in the tree itself, above the meeting, whichever rows they're on.
fn words_of_tree(screen: Str) -> Text {
  tree = screen.lines()[3..].join(" ").cut_text("──").0
  var words = copy tree
  for mark in ["│", "┃"] { words = words.replace(mark, " ") }
  words_of(words)
}

test "rumors can be narrowed to one villager, or to the matchmaker's own" {
  var game = Table.new(players.played_year(1, :lying, :gentle))
  _ = game.press("2c")
  expect game.app.listed_rumors()
    .all(rumor => rumor.versions.any(version => version.mentions(:cora)))
  expect game.press("y").contains("(your lie)")
    and game.app.listed_rumors().all(rumor => rumor.is_hers)
  _ = game.press("y")
  expect game.app.listed_rumors() == rumors.all(game.app.village.chronicle)
}

test "every lie can be read whole in the list of rumors, and is marked as hers" {
  var year = Village.new(1, :gentle)
  for tale in story.Tale.all {
    for tone in [-3, 3] {
      year.walk_to(year.whereabouts.place_of(:lob))
      lie: village.Action = :lie(:lob, story.Story { about: :dunn, topic: :deed(tale), tone })
      year.play(lie)
    }
  }

  while not year.is_over() { year.play(:wait) }
  var game = Table.new(year)
  _ = game.press("2y")
  for at, rumor in game.app.listed_rumors() {
    game.app.rumor = at
    shown = words_of(game.press("").replace("│", " ").replace("┃", " "))
    expect shown.contains("{phrases.clause(rumor.versions[0])} (your lie)")
  }
}

test "at year's end a rumor's tree shows each meeting, and why the story changed" {
  var game = Table.new(players.played_year(1, :honest, :gentle))
  expect game.press("2\r").contains("The truth: ")
  record = game.app.village.chronicle
  for branch in rumors.family_tree(record, game.app.listed_rumors()[0].origin) {
    memory = record.memories[branch.id]
    screen = game.press("")
    expect screen.contains(record.watches[memory.when].place_of(memory.holder).phrase)
    if memory.source is :told(parent, bend) {
      (teller, hearer) = (record.memories[parent].holder.title, memory.holder.title)
      manner: Text = if game.app.village.overheard_listener(branch.id) is some(listener) {
        "you overheard {teller} tell {listener.title}."
      } else if record.is_confrontation(branch.id) {
        "{teller} confronted {hearer} with it."
      } else {
        "{teller} told {hearer}."
      }

      expect screen.contains(manner)
      expect screen.contains("word for word") == (bend is :faithful)
    }

    _ = game.press(down)
  }

  expect game.press("\x1b").contains(reckoning.rumor_columns)
}

test "a story that's pinned on its own hearer is written out, and a real confrontation is named" {
  var game = Table.new(Village.new(1, :gentle))
  game.wait_until(calendar.year_end)
  game.open_tree("Winter 6", "Lob botched a roof and left it to leak")
  screen = game.press("")
  expect screen.contains("├─Gwen saw it\n│ └─Jory heard: Jory botched a roof and left it to leak\n")
  expect screen.contains("│   ├─Dunn\n│   │ └─Lob was confronted with it\n")
}

test "a story that's muddled with its own hearer is written out, with the meeting" {
  var game = Table.new(Village.new(5, :gentle))
  game.wait_until(calendar.year_end)
  game.open_tree("Spring 9", "Dunn had sharp words for Elsa")
  screen = game.select_meeting("Summer 1, morning, in the fields: Lob told Cora.")
  expect screen.contains("Lob mixes people up.")
  rows = screen.lines()
  lobs = rows.find_where(row => row.starts_with("├─Lob saw it")) else panic("Lob has no row")
  expect rows[lobs + 1] == "│ └─Cora heard: Cora had sharp words for Elsa"
}

test "the matchmaker isn't confronted with talk of her that she overhears" {
  var game = Table.new(Village.new(3, :gentle))
  _ = game.press("vafd31")
  game.wait_until(calendar.year_end)
  game.open_tree("Spring 1", "the matchmaker was caught in a lie")
  expect game.press("").contains("└─Hugh\n  ├─you\n  └─Ada heard: ")
}

test "the meeting under a tree says who was confronted, and what you only overheard" {
  var game = Table.new(Village.new(3, :gentle))
  _ = game.press("vafd31")
  game.wait_until(calendar.year_end)
  game.open_tree("Spring 1", "Dunn snatched a child from under a wagon")
  expect game.press(down).contains("\nSpring 1, morning, at the mill: you told Ada.\n")
  expect game.press(down)
    .contains("\nSpring 1, morning, at the mill: Ada confronted Dunn with it.\n")

  _ = game.press("\x1b")
  game.app.rumor = 0
  game.open_tree("Spring 1", "the matchmaker was caught in a lie")
  _ = game.select_meeting("\nSpring 1, noon, at the mill: Dunn told Elsa.\n")
  _ = game.select_meeting("\nSpring 1, noon, at the mill: you overheard Dunn tell Elsa.\n")
}

test "a tree says that you were there, and not that you was" {
  var game = Table.new(players.played_year(1, :honest, :gentle))
  passed_on = game.app.listed_rumors()
      .first_where(rumor => rumor.is_hers and 0 < rumor.when < calendar.year_start)
    else panic("she passed on nothing that she saw last winter")
  game.open_tree("last winter", phrases.clause(passed_on.versions[0]))
  expect game.select_meeting(": you w").contains(": you were there.")
}

test "a story that's far down a tree is written out to its end" {
  var game = Table.new(Village.new(57, :gentle))
  game.wait_until(calendar.year_end)
  game.open_tree("Spring 1", "Ada ran from a yapping dog")
  screen = game.select_meeting("Autumn 4, morning, at the forge: Bram told Gwen.")
  expect words_of_tree(screen)
    .contains("Gwen heard: Jory hid up a tree while wolves took the flock")
}

test "in any village, the longest rows of the trees show every word at any width" (
  seed: u64,
  extra_columns: u8,
) {
  var game =
    Table.new(players.played_year(seed, :lying, :gentle), (min_columns + extra_columns % 20, 24))
  record = game.app.village.chronicle
  var rows = List<(Size, Size, Size, Text)>()
  for position, rumor in game.app.listed_rumors() {
    for at, branch in rumors.family_tree(record, rumor.origin) {
      row = text_of(reckoning.branch_row(record, branch))
      rows.push((row.char_count(), position, at, row.trim_prefix(branch.lines)))
    }
  }

  game.app.tab = :rumors
  for (_, position, at, words) in rows.sorted().last_items(3) {
    game.app.rumor = position
    game.app.branch = at
    expect words_of_tree(game.press("")).contains(words)
  }
}
