// Getting a villager to put a story to its subject, with `d`.
import ./audits { expect_fair_courtships, head_of }
import ./calendar { Year }
import ./dates { may_feast }
import ./players { Move, entries_from, visit }
import ./register { Couple }
import ./screens { Table, words_of_dialog }
import ./texts { words_of }
import ./village { Action, Village, deed_of, feast_with_a_doubt }

test "d waits for the subject to be there, and her own lie can get her caught" {
  var game = Table.new(Village.new(3, :gentle))
  expect game.press("vafd33va").contains("Well: Ada")
  expect not game.app.village.company().has(:dunn)
  expect game.press("d").contains("You know of no hearsay that Ada could put to anybody here.")

  game.wait_until(calendar.year_start + 3)
  screen = game.press("va")
  expect screen.contains("Spring 2, morning") and screen.contains("Mill: Ada Dunn")
  _ = game.press("dd")
  _ = game.pick("Dunn calmed a kicking mule")
  expect words_of_dialog(game.press("")).contains(
    "Ada confronts Dunn with the talk that Dunn calmed a kicking mule. It's denied, and you swore to it."
  )

  expect game.press("\rva").contains("Ada distrusts you")
  caught = game.app.village
  expect caught.now() == calendar.year_start + 4
  expect game.press(each("w", "d")).contains("Ada distrusts you, and won't do that for you.")
  expect game.app.village == caught

  game.wait_until(calendar.year_end)
  game.open_tree("Spring 1", "Dunn calmed a kicking mule")
  expect game.press("").contains("Dunn was confronted with it")
}

test "an ill story that's owned up to is no longer a doubt, but leaves a grudge that never fades" {
  var game = Table.new(Village.new(12, :meddled))
  _ = game.press("vafd24")
  game.wait(2)
  screen = words_of(game.press("vadd1"))
  expect screen.contains("It isn't denied. You saw it: Dunn had sharp words for Ada.")

  var later = game.reopened()
  grudge = "Ada believes Dunn had sharp words for Ada (-6)."
  reply = game.reply_to("vaad")
  expect reply[0] == "Ada's feeling for Dunn: hostile (-15)."
  expect reply.filter(line => line.starts_with("Ada believes"))
    == ["Ada believes Dunn naps in other people's carts (-9).", grudge]
  expect not reply.any(line => line.contains("doubt"))

  later.wait(90)
  expect later.reply_to("vaad").has(grudge)
}

test "a doubt that's had out at the feast, and denied, lets them marry at that feast" {
  var village = feast_with_a_doubt(may_feast - 1)
  village.play(:ask(:ada, :dunn))
  ill_deed = deed_of(village, :dunn, :ada, -1)
  lead = village.disputes(:ada).first_where(lead => lead.story == ill_deed)
    else panic("it isn't offered")
  expect entries_from(edit village, :ada, :have_out(:ada, lead.id))[0]
    == :confrontation(lead.id, :denied)
  expect village.register.couples.has(Couple { one: :ada, other: :dunn, is_married: true })
  expect village.times_caught() == 0
  expect not village.chronicle.events.any(event => event.story.topic is :meddling)
  expect village.objection(:have_out(:you, lead.id)) == :not_here
  visit(edit village, :ada)
  expect village.objection(:have_out(:ada, lead.id)) == :not_on_offer
}

// Has out whatever she can each evening, and makes the moves or plays honestly in between.
fn expect_due_disputes(seed: u64, year: Year, moves: [Move]) {
  var village = Village.new(seed, year), unused = moves.reversed()
  while not village.is_over() {
    if village.now() % 3 == 2 and village.company().first() is some(villager) {
      record = village.chronicle
      head = head_of(village, villager, record.now(), record.memories.size)
      open = head.unsettled()
        .filter(known => known.story.about != villager and village.company().has(known.story.about))
      due = village.leads(villager).filter(
        lead => open.any(
          known => known.story == record.memories[lead.id].story
            and known.story.about == lead.story.about
        )
      )
      disputes = village.disputes(villager)
      expect disputes.map(lead => lead.story) == due.map(lead => lead.story)
      if disputes.first() is some(lead) {
        action: Action = :have_out(villager, lead.id)
        expect open.any(known => known.id == lead.id)
        expect (village.objection(action) is none) == (head.trust() >= 2)
        if head.trust() >= 2 {
          village.play(action)
          put = village.chronicle.memories[record.memories.size]
          expect put.holder == lead.story.about and put.source == :told(lead.id, :faithful)
          continue
        }
      }
    }

    action = if unused.pop() is some(move) {
      players.set_up(edit village, move)
    } else {
      players.decide(edit village, :honest)
    }

    village.play(action)
  }

  expect_fair_courtships(village)
}

test "nobody is offered a story of themselves to have out" { expect_due_disputes(0, :gentle, []) }

test "in any year, she can have out just what the rulebook calls unsettled, and it's put at once" (
  seed: u64,
  year: Year,
  moves: List<Move>,
) {
  expect_due_disputes(seed, year, moves)
}
