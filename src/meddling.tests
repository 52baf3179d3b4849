import ./calendar { Year }
import ./minds { deed, feeling, heard, mind_of, seen, troth }
import ./players
import ./recipes { Recipe }
import ./village

// Ada prizes courage, and everybody else honesty.
const wishes: List<Virtue> = [
  :courage,
  :honesty,
  :honesty,
  :honesty,
  :honesty,
  :honesty,
  :honesty,
  :honesty,
]

// All that Kit would say in this company, whatever the dice.
fn slanders_of(beliefs: [mind.Belief], company: [Person]) -> Set<(Person, Story)> {
  var rng = random.new(1), found = Set<(Person, Story)>()
  for _ in 0..1000 {
    if choose_slander(mind_of(:kit, copy beliefs), wishes, company, edit rng) is some(slander) {
      found.add((slander.listener, slander.story))
    }
  }

  found
}

test "a pair that the meddler learns of is slandered, in the virtue that the other prizes" {
  news = each(seen(feeling(:dunn, :ada, 2)), heard(:ivy, troth(:ada, :dunn, story.promised)))
  expect slanders_of([news], [:ada, :kit])
    == Set.of(story.tales_of(:courage).map(tale => (Person.ada, deed(:dunn, tale, -1))))

  roundabout = slanders_of([news], [:ivy, :kit])
  expect roundabout.has((:ivy, deed(:dunn, :wolf, -2)))
    and roundabout.has((:ivy, deed(:ada, :purse, -2)))
  expect slanders_of([news], [:ada, :kit, :you]).is_empty()
}

test "nobody is slandered for a compliment, for devotion to kin, or once they're married" {
  courting = seen(feeling(:dunn, :ada, 2))
  company = [Person.ada, :dunn, :ivy, :kit]
  expect slanders_of([seen(feeling(:dunn, :ada, 1)), seen(feeling(:bram, :ada, 3))], company)
    .is_empty()
  expect slanders_of([courting, seen(troth(:dunn, :ada, story.married))], company).is_empty()
}

// In villages 0 to 39.
fn wins(play: fn(u64) -> village.Village) -> Int {
  var count = 0
  for seed in 0..40 {
    if play(u64(seed)).good_matches() >= village.goal { count += 1 }
  }

  count
}

// README.md gives these counts. The meddler has to hold praise to 20, and allow inquiry 30.
test "praise alone wins most gentle years and few with a meddler, where w and d win most again" {
  set_time_limit(120s)
  (recipe, year, count) = each(
    (Recipe.praise, Year.gentle, 34),
    (Recipe.praise, Year.meddled, 9),
    (Recipe.praise_and_inquiry, Year.meddled, 35),
  )
  expect wins(seed => recipes.played_year(seed, recipe, year)) == count
}

test "even praise that's chosen by reading minds doesn't beat the meddler" {
  set_time_limit(120s)
  expect wins(seed => players.played_year(seed, :honest, :meddled)) <= 20
}
