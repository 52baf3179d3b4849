// The diary under the map, and the rows that it takes for a long reply.
import ./screens { Table, cora_in_love, screen_after }
import ./story
import ./texts { text_of }

test "the diary shows what the matchmaker has seen" {
  expect screen_after("").contains("You saw it: Hugh ")
}

// Whether the labels of the map's last row are in sight.
fn has_whole_map(screen: Str) -> Bool { screen.contains("6 Fields") and screen.contains("0 Yew") }

test "a long reply is all on the screen, until she walks or another watch passes" {
  var game = cora_in_love()
  reply = game.reply_to("vcaf")
  expect reply.size == 8 and reply[7] == "Cora has a doubt: Finn is scared of a mule."
  for keys in ["", "\t", "n\x1b", "v\x1b"] {
    expect game.press(keys).contains("\n{reply.join("\n")}\n")
  }

  expect not has_whole_map(game.press(""))
  _ = game.press(each("1", "\x1b[A", "va", " "))
  game.dismiss()
  expect has_whole_map(game.press(""))
}

test "a game that's opened again shows a long reply if she's still where she asked" {
  var game = cora_in_love()
  reply = game.reply_to("vcaf").join("\n")
  has_walked = each(false, true)
  if has_walked { _ = game.press("1") }
  var later = game.reopened()
  screen = later.press("")
  expect screen.contains(reply) != has_walked and has_whole_map(screen) == has_walked
}

fn Table.row_of_company(self, screen: Str) -> Size {
  line = text_of(company_line(@app, min_columns)).cut_text("·").0
  screen.lines().find_where(row => row.starts_with(line)) else panic("the company is out of sight")
}

// Expects the reply to be in sight with the date, the company and the keys, and to take no row of
// the map that it doesn't need. Returns how many lines it had.
fn Table.expect_whole_reply(edit self, single: Person, subject: Person) -> Size {
  usual = @row_of_company(@press("v{menu.key_of(single)}"))
  if @app.village.objection(:ask(single, subject)) is not none { return 0 }
  reply = @reply_to("a{menu.key_of(subject)}")
  @dismiss()

  screen = @press("")
  expect screen.contains("\n{reply.join("\n")}\n")
  expect screen.starts_with(" {calendar.date_and_hour(@app.village.now())}")
  expect screen.contains("l listen") and screen.contains("q quit")

  // Between the company and the keys, one row may say that there's more.
  row = @row_of_company(screen)
  expect row == usual or screen.lines().size - row - 3 <= reply.size + 1
  expect @row_of_company(@press("1")) == usual
  reply.size
}

// Tells a single these lies of somebody, in the virtue that they prize, and asks after each.
// Returns the length of the longest reply.
fn longest_reply(seed: u64, lies: [u8], size: (Int, Int)) -> Size {
  var game = Table.new(Village.new(seed, :meddled), size), longest = 0
  (single, subject) = (folk.singles[Int(seed % 8)], folk.singles[Int((seed % 8 + 2) % 8)])
  tales = story.tales_of(game.app.village.nature_of(single).prizes)
  for lie in lies.first_items(12) {
    told = story.Story { about: subject, topic: :deed(tales[lie % 3]), tone: -1 - Int(lie / 3 % 3) }
    game.app.choose(:visit(single))
    if game.app.village.objection(:lie(single, told)) is none { game.app.play(:lie(single, told)) }
    game.dismiss()
    longest = max(longest, game.expect_whole_reply(single, subject))
  }

  longest
}

test "in any village and at any size, the whole of every reply is on the screen" (
  seed: u64,
  lies: List<u8>,
  extra_rows: u8,
) {
  _ = longest_reply(seed, lies, (min_columns, min_rows + extra_rows % 12))
}

test "a reply with many doubts fits the smallest screen" {
  expect longest_reply(1, [0, 1, 2, 3, 4, 5, 6, 7, 8], (min_columns, min_rows)) == 13
}
