// The matchmaker's lies, and when she's caught in one.
import ./audits { expect_fair_courtships }
import ./calendar { Watch, Year }
import ./folk { Person }
import ./mind
import ./players { Move, entries_from, played_year, visit }
import ./screens { Table }
import ./story { Story }
import ./texts { words_of }
import ./village { Action, Village }

test "a lie starts a rumor of its own, and asking brings it back as a reason" {
  var village = Village.new(1, :gentle)
  tale = story.tales_of(village.nature_of(:ada).prizes)[0]
  lie = Story { about: :finn, topic: :deed(tale), tone: -3 }
  _ = entries_from(edit village, :ada, :lie(:ada, lie))
  expect not village.stock(:finn, :secret).any(id => village.chronicle.memories[id].story == lie)

  entries = entries_from(edit village, :ada, :ask(:ada, :finn))
  expect entries[0] is :opinion(:ada, :finn, _)
  some(:gave_reason(id, -27)) =
    entries.first_where(entry => entry is :gave_reason(_, _)) else panic("no reason")
  trail = village.chronicle.trail(id).map(step => village.chronicle.memories[step])
  expect trail.map(memory => memory.holder) == [:you, :ada, :you] and trail[2].source is :invented
}

test "her own lie is hearsay once it's said back to her, and its denial then costs nothing" {
  var game = Table.new(Village.new(3, :meddled))
  _ = game.press("vafd34vaad")
  expect game.offers("vesd") == ["Dunn is scared of a mule (cowardly, from Ada)"]
  _ = game.press("vesd1ve")
  game.wait(1)
  expect words_of(game.press("vedd1"))
    .contains("Elsa confronts Dunn with the talk that Dunn is scared of a mule. It's hotly denied.")
  expect game.app.village.times_caught() == 0 and game.press("ve").contains("Elsa trusts you")
}

test "a liar is caught, by somebody who then disbelieves the lie and trusts her less" {
  village = played_year(each(u64(1), 2, 3), :lying, :gentle)
  expect_fair_courtships(village)
  expect village.times_caught() > 0
  for note in village.notes {
    :confrontation(id, :exposed) = note.entry else continue
    memory = village.chronicle.memories[id]
    expect village.chronicle.memories[village.chronicle.trail(id)[1]].source is :invented
    expect memory.denied == note.when
    expect village.mind_of(memory.holder).trust() < mind.full_credence
  }
}

test "a lie that's denied gets her caught, even if its hearer has had it again as hearsay" {
  var village = Village.new(0, :gentle)
  tale = story.tales_of(village.nature_of(:ada).prizes)[0]
  lie = Story { about: :finn, topic: :deed(tale), tone: 3 }
  _ = entries_from(edit village, :ada, :lie(:ada, lie))

  // She gets it back from Ada, and tells it to her again as something that she has heard.
  _ = entries_from(edit village, :ada, :ask(:ada, :finn))
  echo = village.stock(:finn, :praise)
      .first_where(id => village.chronicle.memories[id].story == lie)
    else panic("Ada didn't repeat it")
  _ = entries_from(edit village, :ada, :pass_on(:ada, echo))

  while not village.mind_of(:ada).beliefs.any(belief => belief.story == lie and belief.is_denied) {
    village.play(:wait)
  }

  expect village.times_caught() == 1 and village.mind_of(:ada).trust() == 1
}

// Has the listener give a story back, and tells it to them again as hearsay, if they'll let her.
fn echo(edit village: Village, listener: Person, told: Story) {
  visit(edit village, listener)
  if village.objection(:ask(listener, told.about)) is not none { return }
  village.play(:ask(listener, told.about))

  visit(edit village, listener)
  stock = village.stock(told.about, :praise) + village.stock(told.about, :secret)
  id = stock.first_where(id => village.chronicle.memories[id].story == told) else return
  if village.objection(:pass_on(listener, id)) is none { village.play(:pass_on(listener, id)) }
}

test "in any year, she's caught just when a lie of hers is denied, before everybody there" (
  seed: u64,
  year: Year,
  moves: List<Move>,
) {
  var village = Village.new(seed, year), unused = moves.reversed()
  while not village.is_over() {
    if unused.pop() is some(move) {
      visit(edit village, move.villager)
      lie: Action = :lie(move.villager, move.told)
      if village.objection(lie) is none { village.play(lie) }
      if move.choice % 2 == 0 { echo(edit village, move.villager, move.told) }
    } else {
      players.play_one(edit village, :lying)
    }
  }

  record = village.chronicle
  var denials = Set<(Watch, Person, Story)>()
  for id, memory in record.memories {
    if record.is_lie(id) and memory.denied is some(when) {
      denials.add((when, memory.holder, memory.story))
    }
  }

  expect village.times_caught() == denials.size
  for (when, asker, _) in denials {
    whereabouts = record.watches[when]
    for onlooker in whereabouts.people_at(whereabouts.place_of(asker)) {
      expect onlooker is :you
        or record.memories.any(
          memory => memory.holder == onlooker
            and memory.when == when
            and memory.story.topic is :lying
            and memory.source is :saw(_)
        )
    }
  }
}

// Any choice of action, of which those that the village objects to are skipped.
test "whatever she does short of lying, she's never caught" (
  seed: u64,
  moves: List<(Person, Person, u8)>,
) {
  var village = Village.new(seed, :gentle)
  for (villager, subject, choice) in moves {
    visit(edit village, villager)
    stock = village.stock(subject, :secret) + village.stock(subject, :praise)
    action: Action = match choice % 4 {
      0 => :listen(villager)
      1 => :ask(villager, subject)
      else => if stock.is_empty() { :wait } else { :pass_on(villager, stock[choice % stock.size]) }
    }

    if village.objection(action) is none { village.play(action) }
  }

  for _ in 0..mind.fading_time {
    if not village.is_over() { village.play(:wait) }
  }

  expect village.times_caught() == 0
}
