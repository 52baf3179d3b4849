import ./calendar
import ./players { Conscience }
import ./story { Story }

test "a game that's saved and loaded at every watch ends just like one that never was" {
  conscience = each(Conscience.all)
  year = each(calendar.Year.all)
  var game = Village.new(6, year)
  while not game.is_over() {
    players.play_one(edit game, conscience)
    game = decode(encode(game)) else panic("it didn't load")
  }

  expect game == players.played_year(6, conscience, year)
}

test "a damaged or shortened save is refused" (position: u16, flipped_bits: u8) {
  var saved = encode(Village.new(1, :gentle))
  at = position % saved.size
  if flipped_bits == 0 { saved.truncate(at) } else { saved[at] ^= flipped_bits }
  expect decode(saved) is none
}

// Village 3 on Spring 3, as the game saved it before there were meddlers.
const old_save: [u8] = embed "samples/before_meddlers.save"

test "a year that was saved before there were meddlers opens as a gentle one" {
  var game = Village.new(3, :gentle)
  game.walk_to(:mill)
  game.play(:lie(:ada, Story { about: :dunn, topic: :deed(:horse), tone: 1 }))
  for _ in 0..5 { game.play(:wait) }
  expect decode(old_save) == game
}
