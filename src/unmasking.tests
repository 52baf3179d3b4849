// Tracing a slander to the meddler, and what comes of it.
import ./audits { expect_fair_courtships, expect_fair_slanders }
import ./calendar
import ./folk { Person }
import ./menu
import ./mind
import ./phrases
import ./players
import ./recipes
import ./rumors
import ./screens { Table, down, words_of_dialog }
import ./story
import ./texts { words_of }
import ./village { Village }

// Asks who told them, by the keys and the menus, and returns the screen's words.
fn Table.ask_source(edit self, villager: Person, told: story.Story) -> Text {
  _ = @press("v{menu.key_of(villager)}w{menu.key_of(told.about)}")
  @pick(phrases.clause(told))
}

// A game in which a single has just said "not yet" over a slander that they had from the meddler.
fn first_direct_doubt(seed: u64) -> (Village, Person, mind.Belief) {
  var game = Village.new(seed, :meddled)
  loop {
    players.play_one(edit game, :honest)
    latest = game.proposals.last() else continue
    :not_yet(doubts) = latest.answer.verdict else continue
    for doubt in doubts {
      trail = game.chronicle.trail(doubt.id)
      if game.chronicle.memories[trail[1]].source is :slander { return (game, latest.asked, doubt) }
    }
  }
}

fn Table.is_unsettled(self, villager: Person, belief: mind.Belief) -> Bool {
  thinker = @app.village.mind_of(villager)
  thinker.beliefs.any(held => held.id == belief.id and thinker.is_unsettled(held))
}

test "unmasking the meddler alone leaves a doubt standing, and doing it at a feast clears it" {
  (start, single, doubt) = first_direct_doubt(4)
  elder = doubt.teller() else panic("it isn't hearsay")
  var game = Table.new(start)
  expect game.ask_source(single, doubt.story).contains("{elder.title} told {single.title}, on ")

  loop {
    _ = game.press("v{menu.key_of(elder)}")
    if game.app.village.company() == [elder] { break }
    game.wait(1)
  }

  _ = game.ask_source(elder, doubt.story)
  screen = game.press("")
  expect words_of_dialog(screen).contains("{elder.title} made it up, on ")
  expect words_of_dialog(screen).contains("{elder.title} is unmasked as the meddler!")
  expect game.press(" ") == screen
  game.dismiss()
  expect game.is_unsettled(single, doubt)
  expect game.secrets_of(elder).has("{elder.title} was unmasked as the meddler")

  while not calendar.is_feast(game.app.village.now()) { game.wait(1) }

  expect game.is_unsettled(single, doubt)
  _ = game.ask_source(elder, doubt.story)
  expect words_of_dialog(game.press("")).contains("{elder.title} is unmasked as the meddler!")
  expect game.app.village.mind_of(single).weigh(doubt) == 0 and not game.is_unsettled(single, doubt)
  expect folk.villagers.all(villager => game.app.village.mind_of(villager).trust() == 3)

  game.wait_until(calendar.year_end)
  expect game.press("").contains("The meddler was {elder.title}, who made up ")
  expect game.press("").contains("You told 0 lies, and were caught 0 times.")
  origin = rumors.origin_of(game.app.village.chronicle, doubt.id)
  at = game.app.listed_rumors().find_where(rumor => rumor.origin == origin)
    else panic("it isn't listed")
  expect words_of(game.press("2{down.repeat(at)}"))
    .contains("{phrases.clause(doubt.story)} ({elder.title}'s lie)")
  expect game.press("\r")
    .contains("{elder.title}'s lie: {phrases.clause(doubt.story)}\n└─{elder.title} made it up")
  _ = game.press("\x1b")
  _ = game.press("y")
  expect not game.app.listed_rumors().any(rumor => rumor.origin == origin)
}

test "an elder who only passed on an ill story, or soured one, isn't unmasked, even if they meddle" {
  seed = each(u64(1), 2)
  meddler = players.year_of(seed, [], :meddled).revealed_meddler() else panic("nobody meddles")
  var start = Village.new(seed, :meddled)
  while start.now() < calendar.year_end - 20 {
    start.walk_to(start.whereabouts.place_of(meddler))
    start.play(:listen(meddler))
  }

  var was_soured = Set<Bool>()
  for lead in start.leads(meddler).filter(lead => lead.story.tone < 0) {
    var game = Table.new(start)
    game.app.choose(:visit(meddler))
    game.app.play(:trace(meddler, lead))
    expect not game.app.tidings.any(entry => entry is :unmasked(_, _))
    expect not game.app.village.chronicle.events.any(event => event.story.topic is :meddling)
    was_soured.add(start.chronicle.memories[lead.id].story.tone > 0)
  }

  expect was_soured.size == 2
}

test "in any year of inquiry, only the meddler is unmasked, and every answer is the rulebook's" (
  seed: u64,
) {
  village = recipes.played_year(seed, :praise_and_inquiry, :meddled)
  record = village.chronicle
  expect_fair_courtships(village)
  _ = expect_fair_slanders(village)
  expect village.times_caught() == 0
    and not rumors.all(record).any(rumor => rumor.origin is :lie(_))

  unmaskings = record.events.filter(event => event.story.topic is :meddling)
  expect unmaskings.map(event => event.when)
    == village.notes.filter(note => note.entry is :unmasked(_, _)).map(note => note.when)
  for event in unmaskings {
    expect event.story.about == village.revealed_meddler()
    for onlooker in record.watches[event.when].people_at(event.place) {
      if onlooker is :you { continue }
      thinker = village.mind_of(onlooker)
      expect thinker.beliefs.all(
        belief => belief.teller() != village.revealed_meddler() or thinker.credence(belief) == 0
      )
    }
  }
}
