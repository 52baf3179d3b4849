import ./players
import ./texts { text_of }

test "every entry of a year can be put into words" {
  game = players.played_year(1, each(players.Conscience.all), :gentle)
  for note in game.notes {
    text = text_of(line(game, note.entry))
    expect text.ends_with(".") or text.ends_with("!") or text.ends_with("\"")
  }
}

test "an explanation shows every reason, with its weight and where it came from" {
  game = players.played_year(1, :honest, :gentle)
  expect game.proposals.size > 0
  for proposal in game.proposals {
    lines = explanation(proposal).map(words => text_of(words))
    for reason in proposal.answer.opinion.reasons {
      source = reason.belief.teller()?.title else "saw it"
      expect lines.any(
        text => text.contains("{signed(reason.weight)} {phrases.clause(reason.belief.story)}")
          and text.contains(source)
      )
    }

    expect lines[2].ends_with("({signed(proposal.answer.opinion.total())})")
  }
}

// An opinion as it should be shown. The total is added up here, from the rows below it.
fn opinion_rows(who: Person, view: Opinion) -> List<Text> {
  total = view.reasons.sum(reason => reason.weight)
  rows = view.reasons.map(reason => {
    source: Text = if reason.belief.basis is :heard(teller, _) {
      "from {teller.title}"
    } else {
      "saw it"
    }

    words = "{phrases.clause(reason.belief.story)} ({source}, {calendar.date(reason.belief.when)})"
    "{signed(reason.weight).pad_start(4)} {words}"
  })

  head: List<Text> = [
    "",
    "{who.title}'s feeling for {view.of.title}: {opinion.describe(who, view.of, total)} ({signed(total)})",
  ]
  if rows.is_empty() {
    head + ["     Nothing, seen or heard, that counts either way."]
  } else {
    head + rows
  }
}

test "each kind of answer is explained by its own verdict, and by the right people's reasons" {
  proposals = players.played_year(5, :honest, :gentle).proposals
    + players.played_year(8, :lying, :gentle).proposals
    + players.played_year(1, :honest, :meddled).proposals
  expect proposals.any(proposal => proposal.answer.verdict is :not_yet(_))
  expect proposals.any(proposal => proposal.answer.verdict is :yes)
  expect proposals.any(proposal => proposal.answer.verdict is :not_enough)
  expect proposals.any(proposal => proposal.answer.verdict is :promised_to(_))
  expect proposals.any(proposal => proposal.answer.verdict is :prefers(_))
  for proposal in proposals {
    (asked, verdict) = (proposal.asked, proposal.answer.verdict)
    needed = if proposal.occasion is :altar { "+10" } else { "+22" }
    var expected: List<Text> = [
      match verdict {
        :yes => "A yes takes {needed}, and {asked.title} has that."
        :not_enough => "A yes takes {needed}, and {asked.title} falls short."
        :promised_to(other) => "{asked.title} is already pledged to {other.title}."
        :prefers(rival) => "{asked.title} thinks more of {rival.of.title}."
        :not_yet(_) => "A yes takes {needed}. {asked.title} has that, but is held back by doubt:"
      },
    ]
    if verdict is :not_yet(doubts) {
      for doubt in doubts {
        teller = doubt.teller() else panic("it isn't hearsay")
        expected.push(
          "   ? {phrases.clause(doubt.story)} (from {teller.title}, {calendar.date(doubt.when)})"
        )
      }
    }

    expected.append(opinion_rows(asked, proposal.answer.opinion))
    if verdict is :prefers(rival) { expected.append(opinion_rows(asked, rival)) }
    expected.append(opinion_rows(proposal.suitor, proposal.suitors_opinion))
    expect explanation(proposal).map(text_of) == expected
  }
}
