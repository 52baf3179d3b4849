// Proposals and weddings, over whole years and at one feast.
import ./audits { expect_fair_courtships, expect_fair_opinion, head_of }
import ./dates { may_feast }
import ./diary
import ./phrases
import ./players { Conscience, Move, played_year, visit }
import ./reckoning
import ./texts { text_of, text_of_page }

test "villagers sometimes court and marry by themselves, but seldom enough to win the game" {
  var weddings = 0, wins = 0
  for seed in 0..20 {
    village = players.year_of(u64(seed), [], :gentle)
    expect_fair_courtships(village)
    weddings += village.register.couples.size
    if village.good_matches() >= goal { wins += 1 }
  }

  expect weddings > 0 and wins == 0
}

test "an honest matchmaker can win, and is never caught in a lie" {
  var wins = 0
  for seed in 0..10 {
    village = played_year(u64(seed), :honest, :gentle)
    expect_fair_courtships(village)
    expect village.times_caught() == 0
    if village.good_matches() >= goal { wins += 1 }
  }

  expect wins >= 5
}

test "whatever she says in any village, the year runs to its end and every answer is explained" (
  seed: u64,
  year: Year,
  lies: List<(Person, Story)>,
) {
  var village = Village.new(seed, year), unused = lies.reversed()
  while not village.is_over() {
    if village.now() % 2 == 0 and unused.pop() is some((villager, told)) {
      visit(edit village, villager)
      if village.objection(:lie(villager, told)) is none { village.play(:lie(villager, told)) }
    } else {
      players.play_one(edit village, :honest)
    }
  }

  expect_fair_courtships(village)
}

test "in any year, every answer and everybody's trust and opinions are what the rulebook gives" (
  seed: u64,
  year: Year,
  conscience: Conscience,
  moves: List<Move>,
) {
  village = players.busy_year(seed, conscience, moves, year)
  expect_fair_courtships(village)
  for villager in folk.villagers {
    thinker = village.mind_of(villager)
    head = head_of(village, villager, village.chronicle.now(), village.chronicle.memories.size)
    expect thinker.trust() == head.trust()
    for subject in Person.all {
      expect_fair_opinion(head, subject, opinion.form(thinker, subject))
    }
  }
}

test "the rare refusals, for a partner or for a rival, are what the rulebook gives too" {
  (pledged, torn) = (played_year(5, :honest, :gentle), played_year(8, :lying, :gentle))
  expect pledged.proposals.any(proposal => proposal.answer.verdict is :promised_to(_))
  expect torn.proposals.any(proposal => proposal.answer.verdict is :prefers(_))
  expect_fair_courtships(pledged)
  expect_fair_courtships(torn)
}

test "a doubt puts off a proposal, as the rulebook gives it" {
  village = played_year(1, :honest, :meddled)
  expect village.proposals.any(
    proposal => proposal.occasion is :proposal and proposal.answer.verdict is :not_yet(_)
  )
  expect_fair_courtships(village)
}

fn grudges_of(village: Village, villager: Person) -> List<Belief> {
  village.mind_of(villager).beliefs.filter(belief => belief.is_grudge_of(villager))
}

test "a doubt at the altar is a not yet that names the story, and they stay betrothed" {
  var village = feast_with_a_doubt(may_feast)
  village.play(:wait)
  [vow] = village.proposals else panic("there wasn't one answer")
  expect vow.asked == :ada and vow.answer.opinion.total() == 40
  expect text_of(diary.headline(vow))
    == "♥ Ada tells Dunn not yet, at the May Feast. The wedding waits for the Midsummer Fair."
  expect text_of_page(diary.explanation(vow))
    .contains("? {phrases.clause(deed_of(village, :dunn, :ada, -1))} (from ")
  expect village.register.couples == [register.Couple { one: :ada, other: :dunn }]
  for (one, other) in [(Person.ada, Person.dunn), (:dunn, :ada)] {
    expect grudges_of(village, one).is_empty()
      and courtship.partner_of(village.mind_of(one), one) == other
  }

  while village.now() <= may_feast + calendar.watches_per_season { village.play(:wait) }
  expect village.proposals.count(put => put.occasion is :altar and put.asked is :ada | :dunn) == 2
}

test "a no at the altar comes before the other's doubt" {
  var village = feast_with_a_doubt(may_feast)
  village.chronicle.happen(:green, deed_of(village, :ada, :dunn, -3), [:ada, :dunn])
  village.chronicle.happen(:green, Story { about: :ada, topic: :feeling(:dunn), tone: -3 }, [
    :ada,
    :dunn,
  ])
  village.hold_weddings()
  expect village.proposals.map(vow => (vow.asked, vow.answer.verdict)) == [(:dunn, :not_enough)]
  expect village.register.is_free(:ada)
}

test "a couple that's put off at the last feast isn't married, and doesn't count" {
  var village = feast_with_a_doubt(calendar.year_end - 1)
  village.play(:wait)
  expect text_of(diary.headline(village.proposals[0])).ends_with("There's no feast left this year.")
  expect village.good_matches() == 0
  expect text_of_page(reckoning.summary(village))
    .contains("♥ Ada and Dunn are still only promised, because of a doubt.")
}
