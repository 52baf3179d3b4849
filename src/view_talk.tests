// What each key that talks does, and that every row of its menus can be read.
import ./players
import ./screens { Table, screen_after, words_of_dialog }
import ./story
import ./texts { text_of, words_of }

test "v and an initial visit somebody, and l listens to them" {
  expect screen_after("vd").contains("Dunn trusts you, and mixes people up")
  expect screen_after("vdl").contains("Dunn confides: \"I could only love somebody")
  expect screen_after("vdl").contains("Spring 1, noon")
}

test "a asks about somebody" {
  expect screen_after("vaaf").contains("Ada's feeling for Finn: ")
}

test "p praises somebody, by its keys or by the arrows" {
  expect screen_after("vapf").contains("firsthand")
  expect screen_after("vapf1").contains("You tell Ada: Finn ")
  expect screen_after("vap\x1b[B\r\r").contains("You tell Ada: Cora ")
}

test "s passes on a secret, once there is one" {
  expect screen_after("vas").contains("nothing of the kind")
  expect screen_after("vdlvdl").contains("Dunn confides a secret")
  expect screen_after("vdlvdlvasd1").contains("You tell Ada: Dunn ")
}

test "a secret that's said back to her moves from s to p" {
  var game = Table.new(Village.new(3, :meddled))
  _ = game.press("valval")
  expect game.offers("vdsa").has("Ada built a new wagon in a week (hardworking, from Ada)")
  _ = game.press("vdsa1vdaa")
  expect game.offers("vdpa")[0] == "Ada built a new wagon in a week (hardworking, from Dunn)"
  expect game.subjects_offered("vds") == [:finn, :gwen, :hugh]
}

test "f makes up a deed or a feeling" {
  expect screen_after("vafd").contains("That Dunn is brave, or cowardly")
  expect screen_after("vafd6a2").contains("You lie to Ada: Dunn is sweet on Ada.")
}

test "kin and elders are devoted, where somebody who could marry is smitten" {
  (keys, words) = each(
    ("vafb31", "Ada goes from 0 to devoted (+27)"),
    ("vifd31", "Ivy goes from 0 to devoted (+27)"),
    ("vafd31\r", "Ada goes from 0 to smitten (+27)"),
  )
  var game = Table.new(Village.new(3, :gentle))
  expect words_of(game.press(keys)).contains(words)
}

test "Esc backs out of a menu a step at a time, and takes no time" {
  expect screen_after("vafd\x1b").contains("Lie to Ada about whom?")
  expect screen_after("vafd\x1b\x1b") == screen_after("va")
}

test "talking to nobody takes no time" {
  screen = screen_after(each("8l", "8a", "8p", "8s", "8f", "8w", "8d"))
  expect screen.contains("nobody here") and screen.contains("Spring 1, morning")
}

test "the longest lie and its risk are shown whole in their menu" {
  row = screen_after(" vafd3").lines().first_where(row => row.contains(" 6 ---"))
    else panic("there's no sixth lie")
  expect row.contains("Dunn hid up a tree while wolves took the flock (") and row.contains(")")
}

// Moves down a menu on the smallest screen, and expects to read all of each item as it's selected.
fn Table.expect_whole_menu(edit self, question: menu.Question) {
  @app.questions = [question]
  for at, item in menu.of(@app.village, question).items {
    @app.selected = at
    words = words_of(text_of(item.label))
    expect words_of_dialog(@press("")).contains(words)
  }
}

test "every lie and its risk can be read whole" {
  var game = Table.new(Village.new(1, :gentle))
  subject = folk.villagers.max_by(villager => villager.title.size) else panic("nobody lives here")
  for tale in story.Tale.all {
    game.expect_whole_menu(:how_tall(:ada, subject, :deed(tale)))
  }

  for other in folk.villagers {
    game.expect_whole_menu(:how_tall(:ada, subject, :feeling(other)))
  }
}

test "in any village, every story that she could pass on can be read whole" (seed: u64) {
  var game = Table.new(players.played_year(seed, :lying, :gentle))
  game.app.tab = none
  for subject in folk.villagers {
    for kind in village.Kind.all { game.expect_whole_menu(:which_story(:ada, subject, kind)) }
  }
}

test "in any village, every story that she could ask about can be read whole" (seed: u64) {
  var game = Table.new(players.played_year(seed, :lying, :meddled))
  game.app.tab = none
  for subject in Person.all { game.expect_whole_menu(:which_lead(:ada, subject, :source)) }
}
