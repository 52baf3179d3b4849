import ./players { Conscience }

test "a game that's saved and loaded at every watch ends just like one that never was" {
  conscience = each(Conscience.all)
  var game = Village.new(6)
  while not game.is_over() {
    players.play_one(edit game, conscience)
    game = decode(encode(game)) else panic("it didn't load")
  }

  expect game == players.played_year(6, conscience)
}

test "a damaged or shortened save is refused" (position: u16, flipped_bits: u8) {
  var saved = encode(Village.new(1))
  at = position % saved.size
  if flipped_bits == 0 { saved.truncate(at) } else { saved[at] ^= flipped_bits }
  expect decode(saved) is none
}
