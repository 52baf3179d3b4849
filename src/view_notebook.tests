// The notebook's pages on the screen, and the reckoning at year's end.
import ./players
import ./screens { Table, ada_and_finn, screen_after }
import ./texts { words_of }

test "the notebook opens at whoever was spoken to, and tracks who said what" {
  expect screen_after("vdn").contains("Listen to Dunn")
    and screen_after("vdln").contains("Wants somebody")
  expect screen_after("nf").contains("Finn the plowman")
    and screen_after("nf").contains("firsthand")
  expect not screen_after("nf").contains("Is truly")

  told = screen_after("vafd6a2na")
  expect told.contains("What you've told Ada") and told.contains("Dunn is sweet on Ada (a lie)")
  expect screen_after("vilni").contains("What Ivy has said")
}

test "the notebook's pages turn, and it closes" {
  expect screen_after("vdln2").contains("Spring 1, morning\nDunn confides")
  expect screen_after("n\x1b[D").contains("Nobody has proposed.")
  expect screen_after("n3\x1b") == screen_after("")
}

test "the notebook keeps each proposal's reasons" {
  var game = Table.new(players.eve_of_a_proposal())
  expect game.press(" \rn3").contains("proposes, and") and game.press("").contains("'s feeling for")
}

// The rows of feelings on a villager's page.
fn Table.feelings_of(edit self, villager: Person) -> List<Text> {
  screen = @press("n{menu.key_of(villager)}")
  _ = @press("n")
  section = screen.cut_text("'s feelings, when you last knew them\n").1 else return []
  rows = section.lines().map(row => words_of(row))
  rows.first_items(rows.find_where(row => row.is_empty()) else rows.size)
}

test "the notebook takes in both feelings that a proposal shows, in a saved year too" {
  var game = ada_and_finn()
  game.wait(15)
  if each(false, true) { game = game.reopened() }

  game.session.resize((80, 100))
  expect game.feelings_of(:ada) == ["Spring 6 Finn: in love (+35)"]
  expect game.feelings_of(:finn) == ["Spring 6 Ada: in love (+38)"]
}

test "the notebook takes in a feeling for a rival, and nothing of the rival's own" {
  var game = Table.new(Village.new(8, :meddled), (80, 100))
  game.wait_until(calendar.year_start + 12)
  expect game.feelings_of(:bram) == ["Spring 4 Cora: smitten (+27)", "Spring 4 Gwen: smitten (+24)"]
  expect game.feelings_of(:gwen) == ["Spring 4 Bram: in love (+31)"]
  expect game.feelings_of(:cora).is_empty()
}

test "the last watch leads to the reckoning, and N begins another year" {
  var almost_over = Village.new(1, :gentle)
  while almost_over.now() < calendar.year_end - 1 { players.play_one(edit almost_over, :honest) }
  var game = Table.new(almost_over)
  expect not game.press("n").contains("Rumors")
  _ = game.press("n ")
  while not game.app.tidings.is_empty() { _ = game.press("\r") }
  expect game.press("").contains("that you hoped for") and game.press("3a").contains("Is truly")

  // Nothing more can happen in that year.
  finished = game.app.village
  _ = game.press("\x1b 1lr")
  expect game.app.village == finished
  expect game.press("nN").contains("Spring 1, morning") and game.app.village.seed == 2
}

test "N keeps the kind of year" {
  year = each(calendar.Year.all)
  var game = Table.new(players.year_of(1, [], year))
  expect game.press("").contains("The meddler was ") == (year is :meddled)
  _ = game.press("N")
  expect game.app.village == Village.new(2, year)
}
