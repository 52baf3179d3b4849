// Matchmakers who play a whole year. They can read minds, but have only the player's actions.
import ./calendar { Year }
import ./folk { Person, Virtue }
import ./mind { Belief, Mind }
import ./notebook { Entry }
import ./opinion
import ./story { Story }
import ./village { Action, Village }

pub fn visit(edit game: Village, villager: Person) {
  game.walk_to(game.whereabouts.place_of(villager))
}

// Plays a watch beside this villager, and returns what it added to the notebook.
pub fn entries_from(edit game: Village, villager: Person, action: Action) -> List<Entry> {
  visit(edit game, villager)
  first = game.notes.size
  game.play(action)
  game.notes[first..].map(note => note.entry)
}

pub type Conscience = honest | lying

pub fn played_year(seed: u64, conscience: Conscience, year: Year) -> Village {
  var game = Village.new(seed, year)
  while not game.is_over() { play_one(edit game, conscience) }
  game
}

pub fn play_one(edit game: Village, conscience: Conscience) {
  action = decide(edit game, conscience)
  game.play(action)
}

// Walks to where she'll spend the next watch, and returns what she does there.
pub fn decide(edit game: Village, conscience: Conscience) -> Action {
  for (villager, action) in ideas(game, conscience) {
    visit(edit game, villager)
    if game.objection(action) is none { return action }
  }

  :wait
}

// The best first.
fn ideas(game: Village, conscience: Conscience) -> List<(Person, Action)> {
  var found = List<(Person, Action)>()
  for (one, other) in couples_to_make(game).first_items(2) {
    for (listener, subject) in [(one, other), (other, one)] {
      thinker = game.mind_of(listener)
      if opinion.liking(thinker, subject) >= opinion.in_love + 6 { continue }
      if conscience is :lying {
        for virtue in Virtue.all {
          lie = Story { about: subject, topic: :deed(story.tales_of(virtue)[0]), tone: 3 }
          if gain(thinker, lie) >= 6 { found.push((listener, :lie(listener, lie))) }
        }
      }

      for id in game.stock(subject, :praise) + game.stock(subject, :secret) {
        if gain(thinker, game.chronicle.memories[id].story) >= 3 {
          found.push((listener, :pass_on(listener, id)))
        }
      }
    }
  }

  source = folk.villagers[game.now() % folk.villagers.size]
  found + [(source, Action.listen(source))]
}

fn couples_to_make(game: Village) -> List<(Person, Person)> {
  var couples = List<(Person, Person)>(), spoken_for = Set<Person>()
  for one in folk.singles {
    for other in folk.singles {
      is_open =
        [one, other].all(person => game.register.is_free(person) and not spoken_for.has(person))
      if is_open and one.may_marry(other) and game.fit_of(one, other) is :well_suited {
        couples.push((one, other))
        spoken_for.extend([one, other])
      }
    }
  }

  couples
}

fn gain(thinker: Mind, told: Story) -> Int {
  news = Belief { id: 0, story: told, when: thinker.now, basis: :heard(:you, true) }
  after = Mind.new(thinker.who, thinker.prizes, thinker.now, thinker.beliefs + [news])
  opinion.liking(after, told.about) - opinion.liking(thinker, told.about)
}

// A game in which somebody will propose in the next watch, if the matchmaker waits.
pub fn eve_of_a_proposal() -> Village {
  var game = Village.new(1, :gentle)
  loop {
    var next = copy game
    next.play(:wait)
    if next.proposals.get(game.proposals.size)?.occasion == :proposal { return game }
    play_one(edit game, :honest)
  }
}

// One watch of a matchmaker who makes couples only to break them up, and then hears what's said.
pub fn play_one_spitefully(edit game: Village) {
  if mischief(game) is some((villager, action)) {
    visit(edit game, villager)
    if game.objection(action) is none { return game.play(action) }
  }

  play_one(edit game, :honest)
}

fn mischief(game: Village) -> (Person, Action)? {
  if game.proposals.last() is some(latest)
      and latest.occasion is :altar
      and game.now() - latest.when < 6 {
    source = folk.villagers[game.now() % folk.villagers.size]
    return (source, Action.listen(source))
  }

  couple = try game.register.couples.first_where(couple => not couple.is_married)
  thinker = game.mind_of(couple.other)
  if opinion.liking(thinker, couple.one) < 0 { return none }
  lies = story.Tale.all.map(tale => Story { about: couple.one, topic: :deed(tale), tone: -3 })
  (couple.other, Action.lie(couple.other, try lies.min_by(lie => gain(thinker, lie))))
}

// One watch of a matchmaker who does anything at all. She visits the villager first.
pub data Move { villager: Person, told: Story, choice: u8 }

// Walks to the move's villager, and returns what she does there. She waits if they object.
pub fn set_up(edit game: Village, move: Move) -> Action {
  Move { villager, told, choice } = move
  visit(edit game, villager)
  stock = game.stock(told.about, :secret) + game.stock(told.about, :praise)
  leads = game.leads(villager)
  action: Action = match choice % 6 {
    0 => :lie(villager, told)
    1 => :ask(villager, told.about)
    2 if not stock.is_empty() => :pass_on(villager, stock[choice % stock.size])
    4 if not leads.is_empty() => :trace(villager, leads[(choice / 6) % leads.size])
    5 if villager is not :you and game.disputes(villager).last() is some(lead) =>
      :have_out(villager, lead.id)
    else => :listen(villager)
  }

  if game.objection(action) is none { action } else { :wait }
}

// A whole year, in which she makes the moves over and over.
pub fn year_of(seed: u64, moves: [Move], year: Year) -> Village {
  var game = Village.new(seed, year)
  while not game.is_over() {
    action: Action = if moves.is_empty() {
      :wait
    } else {
      set_up(edit game, moves[game.now() % moves.size])
    }

    game.play(action)
  }

  game
}

// A year spent matchmaking, so that it has proposals, with one of the moves on every third watch
// while they last.
pub fn busy_year(seed: u64, conscience: Conscience, moves: [Move], year: Year) -> Village {
  var game = Village.new(seed, year), unused = moves.reversed()
  while not game.is_over() {
    if game.now() % 3 == 0 and unused.pop() is some(move) {
      action = set_up(edit game, move)
      game.play(action)
    } else {
      play_one(edit game, conscience)
    }
  }

  game
}
