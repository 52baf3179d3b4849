import ./audits { expect_fair_slanders }
import ./minds { deed, feeling, heard, mind_of, seen, troth }
import ./phrases
import ./players { Conscience, Move, played_year }
import ./screens { Table }
import ./village { Village }

// Ada prizes courage, and everybody else honesty.
const wishes: List<Virtue> = [
  :courage,
  :honesty,
  :honesty,
  :honesty,
  :honesty,
  :honesty,
  :honesty,
  :honesty,
]

// All that Kit would say in this company, whatever the dice.
fn slanders_of(beliefs: [mind.Belief], company: [Person]) -> Set<(Person, Story)> {
  var rng = random.new(1), found = Set<(Person, Story)>()
  for _ in 0..1000 {
    if choose_slander(mind_of(:kit, copy beliefs), wishes, company, edit rng) is some(slander) {
      found.add((slander.listener, slander.story))
    }
  }

  found
}

test "a pair that the meddler learns of is slandered, in the virtue that the other prizes" {
  news = each(seen(feeling(:dunn, :ada, 2)), heard(:ivy, troth(:ada, :dunn, story.promised)))
  expect slanders_of([news], [:ada, :kit])
    == Set.of(story.tales_of(:courage).map(tale => (Person.ada, deed(:dunn, tale, -1))))

  roundabout = slanders_of([news], [:ivy, :kit])
  expect roundabout.has((:ivy, deed(:dunn, :wolf, -2)))
    and roundabout.has((:ivy, deed(:ada, :purse, -2)))
  expect slanders_of([news], [:ada, :kit, :you]).is_empty()
}

test "nobody is slandered for a compliment, for devotion to kin, or once they're married" {
  courting = seen(feeling(:dunn, :ada, 2))
  company = [Person.ada, :dunn, :ivy, :kit]
  expect slanders_of([seen(feeling(:dunn, :ada, 1)), seen(feeling(:bram, :ada, 3))], company)
    .is_empty()
  expect slanders_of([courting, seen(troth(:dunn, :ada, story.married))], company).is_empty()
}

test "the meddler believes their own slander if it comes back as praise" {
  var game = Table.new(Village.new(376, :meddled))
  game.wait(84)
  expect game.app.village.mind_of(:jory).slanders
    .any(slander => phrases.clause(slander.story) == "Cora fritters every penny on ale")
  expect game.reply_to("vjac") == [
    "Jory's feeling for Cora: indifferent (+1).",
    "Jory believes Cora stood the carters a round (+1).",
  ]
}

test "the meddler's slanders are told, and passed on by others" {
  expect expect_fair_slanders(played_year(1, :honest, :meddled)).has_all(Set.of([1, 2, 3]))
}

test "in any year, the meddler slanders only pairs that they know of, and never before her" (
  seed: u64,
  conscience: Conscience,
  moves: List<Move>,
) {
  _ = expect_fair_slanders(players.busy_year(seed, conscience, moves, :meddled))
}
