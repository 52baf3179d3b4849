// Honest matchmakers who read no minds. They go by the notebook, the map and the menus alone.
import ./calendar { Year }
import ./chronicle { MemoryId }
import ./folk { Person, Virtue }
import ./players
import ./story { Story }
import ./village { Action, Lead, Village }

// The first listens twice to each single, and then repeats true praise. The second does the same,
// but also uses w and d.
pub type Recipe = praise | praise_and_inquiry

type Idea = (Person, Action)

pub fn played_year(seed: u64, recipe: Recipe, year: Year) -> Village {
  var game = Village.new(seed, year)
  while not game.is_over() {
    action = decide(edit game, recipe)
    game.play(action)
  }

  game
}

fn decide(edit game: Village, recipe: Recipe) -> Action {
  elapsed = game.now() - calendar.year_start
  var ideas = List<Idea>()
  if folk.singles.get(elapsed / 2) is some(single) {
    ideas.push((single, :listen(single)))
  } else {
    courtships = courtships_of(game)
    if recipe is :praise_and_inquiry { ideas.append(inquiries(edit game, courtships)) }
    ideas.append(praises(game, courtships))
  }

  for (villager, action) in ideas {
    game.walk_to(game.whereabouts.place_of(villager))
    if game.objection(action) is none { return action }
  }

  :wait
}

fn wish_of(game: Village, single: Person) -> Virtue? {
  for note in game.notes {
    if note.entry is :wish(who, virtue) and who == single { return virtue }
  }

  none
}

fn virtue_of(told: Story) -> Virtue? {
  if told.topic is :deed(tale) { tale.virtue } else { none }
}

// The best good deed under each virtue, of those that she saw or had from their doer.
fn known_gifts(game: Village, subject: Person) -> Map<Virtue, MemoryId> {
  var best = Map<Virtue, MemoryId>()
  for note in game.notes {
    (:saw(id) | :confided(id)) = note.entry else continue
    told = game.chronicle.memories[id].story
    virtue = virtue_of(told) else continue
    if told.about != subject or told.tone < 0 { continue }
    if told.tone > game.chronicle.memories[best.get_or_insert(virtue, id)].story.tone {
      best[virtue] = id
    }
  }

  best
}

// Each of the couples that she's working for, both ways round, until they're married.
fn courtships_of(game: Village) -> List<(Person, Person)> {
  gifts = folk.singles.map(single => known_gifts(game, single))
  wishes = folk.singles.map(single => wish_of(game, single))
  var suited = List<(Person, Person)>()
  for one in folk.singles {
    for other in folk.singles[Int(one)..] {
      is_open = game.register.couples.all(couple => couple.has(one) == couple.has(other))
      is_suited = [(one, other), (other, one)].all(
        ((judge, doer)) => wishes[Int(judge)] is some(wish) and gifts[Int(doer)].has(wish)
      )
      if one.may_marry(other) and is_open and is_suited { suited.push((one, other)) }
    }
  }

  most_couples(suited)
    .filter(
      ((one, _)) => not game.register.couples.any(couple => couple.has(one) and couple.is_married)
    )
    .flat_map(((one, other)) => [(one, other), (other, one)])
}

fn most_couples(suited: [(Person, Person)]) -> List<(Person, Person)> {
  (one, other) = suited.first() else return []
  rest =
    suited[1..].filter(pair => not [pair.0, pair.1].has(one) and not [pair.0, pair.1].has(other))
  (with_them, without) = ([(one, other)] + most_couples(rest), most_couples(suited[1..]))
  if with_them.size >= without.size { with_them } else { without }
}

// When she last told them this story, or 0.
fn last_told(game: Village, listener: Person, told: Story) -> Int {
  game.notes.last_where(
    note => note.entry is :told(id, _, _)
      and game.chronicle.memories[id].holder == listener
      and game.chronicle.memories[id].story == told
  )?.when else 0
}

// The best thing that she has seen or heard of the subject under each virtue, and of their feeling
// for the listener.
fn best_praise(game: Village, listener: Person, subject: Person) -> List<MemoryId> {
  var best = Map<Virtue?, MemoryId>()
  for virtue, id in known_gifts(game, subject) { best[virtue] = id }
  for id in game.stock(subject, :praise) + game.stock(subject, :secret) {
    told = game.chronicle.memories[id].story
    if told.tone < 0 or (told.topic is not :deed(_) and told.topic != :feeling(listener)) {
      continue
    }

    edit kept = best.get_or_insert(virtue_of(told), id)
    if told.tone > game.chronicle.memories[kept].story.tone { kept = id }
  }

  best.values()
}

// What she hasn't said for nine days comes first, by its worth, and then what's gone longest
// unsaid.
fn praises(game: Village, courtships: [(Person, Person)]) -> List<Idea> {
  var ranked = List<((Int, Int), Idea)>()
  for (listener, subject) in courtships {
    for id in best_praise(game, listener, subject) {
      told = game.chronicle.memories[id].story
      care = match virtue_of(told) {
        none => 2
        some(virtue) => if virtue == wish_of(game, listener) { 3 } else { 1 }
      }

      when = last_told(game, listener, told)
      rank = (if game.now() - when < 27 { when } else { 0 }, -told.tone * care)
      ranked.push((rank, (listener, :pass_on(listener, id))))
    }
  }

  ranked.sorted_by(entry => entry.0).map(entry => entry.1)
}

fn could_be_doubt(game: Village, lead: Lead, hearer: Person, suitor: Person) -> Bool {
  lead.story.about == suitor
    and lead.story.tone < 0
    and virtue_of(lead.story) == wish_of(game, hearer)
}

fn was_asked(game: Village, lead: Lead) -> Bool {
  game.notes.any(note => note.entry is :traced(id, _) | :unmasked(id, _) and id == lead.id)
}

// She unmasks the meddler again at a feast, has out any doubt, and follows what could be one to
// their source.
fn inquiries(edit game: Village, courtships: [(Person, Person)]) -> List<Idea> {
  var ideas = List<Idea>()
  unmaskings = game.notes.filter(note => note.entry is :unmasked(_, _))
  if unmaskings.first()?.entry is some(:unmasked(id, _))
      and calendar.is_feast(game.now())
      and not unmaskings.any(note => calendar.is_feast(note.when)) {
    meddler = game.chronicle.memories[id].holder
    ideas.extend(
      game.leads(meddler)
        .filter(lead => lead.id == id)
        .map(lead => (meddler, Action.trace(meddler, lead)))
    )
  }

  for (hearer, suitor) in courtships {
    game.walk_to(game.whereabouts.place_of(hearer))
    if not game.company().has(suitor) { continue }
    for lead in game.disputes(hearer) {
      if could_be_doubt(game, lead, hearer, suitor) {
        ideas.push((hearer, :have_out(hearer, lead.id)))
      }
    }
  }

  if not unmaskings.is_empty() { return ideas }
  for villager in folk.villagers.reversed() {
    for lead in game.leads(villager) {
      is_suspect = lead.clue is :traced
        or courtships.any(((hearer, suitor)) => could_be_doubt(game, lead, hearer, suitor))
      if (is_suspect or lead.clue is :doubt) and not was_asked(game, lead) {
        ideas.push((villager, :trace(villager, lead)))
      }
    }
  }

  ideas
}

// In villages 0 to 39.
fn wins(play: fn(u64) -> Village) -> Int {
  var count = 0
  for seed in 0..40 {
    if play(u64(seed)).good_matches() >= village.goal { count += 1 }
  }

  count
}

// README.md gives these counts. The meddler has to hold praise to 20, and allow inquiry 30.
test "praise alone wins most gentle years and few with a meddler, where w and d win most again" {
  set_time_limit(120s)
  (recipe, year, count) = each(
    (Recipe.praise, Year.gentle, 34),
    (Recipe.praise, Year.meddled, 9),
    (Recipe.praise_and_inquiry, Year.meddled, 35),
  )
  expect wins(seed => played_year(seed, recipe, year)) == count
}

test "even praise that's chosen by reading minds doesn't beat the meddler" {
  set_time_limit(120s)
  expect wins(seed => players.played_year(seed, :honest, :meddled)) <= 20
}
