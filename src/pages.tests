import ./notebook
import ./players { Conscience, Move }
import ./texts { text_of, text_of_page }

// A feeling as it should be shown, by the words of NOTES.md.
fn due_feeling(who: Person, of: Person, total: Int) -> Text {
  could_wed = Int(who) < 8 and Int(of) < 8 and who.home != of.home
  word = if total >= 22 and not could_wed {
    "devoted"
  } else {
    ["hostile", "cool", "indifferent", "warm", "smitten", "in love"][
      [-11, -5, 10, 22, 30].count(least => total >= least)
    ]
  }

  "{word} ({diary.signed(total)})"
}

test "anybody's feeling for anybody has its due word, at any strength" {
  game = Village.new(1, :gentle)
  for who in folk.villagers {
    for of in folk.villagers.filter(other => other != who) {
      for total in -13..=31 {
        expect text_of(diary.line(game, :opinion(who, of, total)))
          == "{who.title}'s feeling for {of.title}: {due_feeling(who, of, total)}."
      }
    }
  }
}

test "in any year, the diary gives each feeling its due word" (
  seed: u64,
  year: calendar.Year,
  moves: List<Move>,
) {
  game = players.year_of(seed, moves, year)
  for note in game.notes {
    (who, of, total) = match note.entry {
      :opinion(who, of, total) => (who, of, total)
      :told(id, _, total) =>
        (game.chronicle.memories[id].holder, game.chronicle.memories[id].story.about, total)
      else => continue
    }

    expect text_of(diary.line(game, note.entry)).ends_with(" {due_feeling(who, of, total)}.")
  }
}

fn person_called(title: Str) -> Person {
  Person.all.first_where(person => person.title == title) else panic("nobody is called {title}")
}

// The last number in brackets.
fn total_in(text: Str) -> Int {
  (text.cut_last('(').1 else "").cut(')').0.to_int() else panic("{text} has no number")
}

// Who feels how much for whom, read from the words in which she was shown it, in their order.
fn feelings_read_in(game: Village, entry: notebook.Entry) -> List<(Person, Person, Int)> {
  var lines: List<Line> = [diary.line(game, entry)]
  if entry is :proposal(position) { lines.append(diary.explanation(game.proposals[position])) }
  lines.map(text_of).filter_map(text => {
    if entry is :told(id, _, _) {
      memory = game.chronicle.memories[id]
      return (memory.holder, memory.story.about, total_in(text))
    }

    (who, some(rest)) = text.cut_text("'s feeling for ") else return none
    (person_called(who), person_called(rest.cut(':').0), total_in(text))
  })
}

// Each page has the last feeling that she was shown for each person, the warmest first, and no
// other.
fn expect_last_feelings_shown(game: Village) {
  var latest = Map<(Person, Person), Text>()
  for note in game.notes {
    for (who, of, total) in feelings_read_in(game, note.entry) {
      latest[(who, of)] =
        "{calendar.date(note.when).pad_end(12)}{of.title}: {due_feeling(who, of, total)}"
    }
  }

  for villager in folk.villagers {
    page = text_of_page(villager_page(game, villager))
    section = page.cut_text("'s feelings, when you last knew them\n").1 else ""
    rows = section.cut_text("\n\n").0.lines().map(row => "{row}")
    due = Person.all.filter_map(of => latest.get((villager, of)).map(row => "{row}"))
    expect rows.sorted() == due.sorted()
    expect rows.map(row => -total_in(row)).is_sorted()
  }
}

test "in any year, a page has just the feelings that she was last shown, with their words and dates" (
  seed: u64,
  year: calendar.Year,
  conscience: Conscience,
  moves: List<Move>,
) {
  expect_last_feelings_shown(players.year_of(seed, moves, year))
  expect_last_feelings_shown(players.busy_year(seed, conscience, moves, year))
}

// At the Midsummer Fair, Bram is shown at +42 for Elsa, and then at +21 at the altar.
test "the later of two feelings in one watch is the one that's kept" {
  var game = Village.new(23, :meddled)
  while game.now() < calendar.year_start + 54 { players.play_one(edit game, :lying) }
  expect feelings(game, :bram).map(text_of).has("Summer 9    Elsa: warm (+21)")
  expect_last_feelings_shown(game)
}
