import ./players

fn text_of(words: Line) -> Text { words.map(part => part.text).join("") }

test "every entry of a year can be put into words" {
  game = players.played_year(1, each(players.Conscience.all))
  for note in game.notes {
    text = text_of(line(game, note.entry))
    expect text.ends_with(".") or text.ends_with("!") or text.ends_with("\"")
  }
}

test "an explanation shows every reason, with its weight and where it came from" {
  game = players.played_year(1, :honest)
  expect game.proposals.size > 0
  for proposal in game.proposals {
    lines = explanation(proposal).map(words => text_of(words))
    for reason in proposal.answer.opinion.reasons {
      source = reason.belief.teller()?.title else "saw it"
      expect lines.any(
        text => text.contains("{signed(reason.weight)} {phrases.clause(reason.belief.story)}")
          and text.contains(source)
      )
    }

    expect lines[2].ends_with("({signed(proposal.answer.opinion.total())})")
  }
}
