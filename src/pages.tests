import ./players { Move }

fn text_of(words: Line) -> Text { words.map(part => part.text).join("") }

// A feeling as it should be shown, by the words of NOTES.md.
fn due_feeling(who: Person, of: Person, total: Int) -> Text {
  could_wed = Int(who) < 8 and Int(of) < 8 and who.home != of.home
  word = if total >= 22 and not could_wed {
    "devoted"
  } else {
    ["hostile", "cool", "indifferent", "warm", "smitten", "in love"][
      [-11, -5, 10, 22, 30].count(least => total >= least)
    ]
  }

  "{word} ({diary.signed(total)})"
}

test "anybody's feeling for anybody has its due word, at any strength" {
  game = Village.new(1)
  for who in folk.villagers {
    for of in folk.villagers.filter(other => other != who) {
      for total in -13..=31 {
        expect text_of(diary.line(game, :opinion(who, of, total)))
          == "{who.title}'s feeling for {of.title}: {due_feeling(who, of, total)}."
      }
    }
  }
}

test "in any year, the diary and the pages of people give each feeling its due word" (
  seed: u64,
  year: calendar.Year,
  moves: List<Move>,
) {
  game = players.year_of(seed, moves, year)
  var latest = Map<(Person, Person), Text>()
  for note in game.notes {
    (who, of, total) = match note.entry {
      :opinion(who, of, total) => (who, of, total)
      :told(id, _, total) =>
        (game.chronicle.memories[id].holder, game.chronicle.memories[id].story.about, total)
      else => continue
    }

    expect text_of(diary.line(game, note.entry)).ends_with(" {due_feeling(who, of, total)}.")
    latest[(who, of)] = due_feeling(who, of, total)
  }

  for (who, of), words in latest {
    expect villager_page(game, who).any(line => text_of(line).ends_with(" {of.title}: {words}"))
  }
}
