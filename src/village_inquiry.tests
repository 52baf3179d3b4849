// Which stories `w` offers, what it answers, and how it marks them.
import ./audits { head_of }
import ./dates { summer_1 }
import ./diary
import ./pages
import ./phrases
import ./players { Conscience, Move, entries_from }
import ./screens { Table, cora_in_love, words_of_dialog }
import ./texts { text_of, text_of_page, words_of }

// The memories of this villager's that she knows of, worked out from the chronicle where it can be.
fn due_leads(village: Village, villager: Person) -> Set<MemoryId> {
  memories = village.chronicle.memories
  var ids = Set<MemoryId>()
  for id, memory in memories {
    parent = memory.parent() else continue
    teller = memories[parent].holder
    if memory.holder is :you { ids.add(parent) }
    if teller is :you { ids.add(id) }
  }

  for note in village.notes {
    if note.entry is :confrontation(id, _) | :doubt(id) { ids.add(id) }
    if note.entry is :traced(id, _) | :unmasked(id, _) {
      ids.extend(village.chronicle.trail(id).first_items(2))
    }
  }

  for proposal in village.proposals {
    var opinions: List<Opinion> = [proposal.suitors_opinion, proposal.answer.opinion]
    if proposal.answer.verdict is :prefers(rival) { opinions.push(rival) }
    ids.extend(opinions.flat_map(view => view.reasons).map(reason => reason.belief.id))
    if proposal.answer.verdict is :not_yet(doubts) { ids.extend(doubts.map(doubt => doubt.id)) }
  }

  ids.retain(id => memories[id].holder == villager)
  ids
}

test "in any year, she can ask about just the stories that she knows of, in words that she has read" (
  seed: u64,
  conscience: Conscience,
  year: Year,
  moves: List<Move>,
) {
  village = players.busy_year(seed, conscience, moves, year)
  notebook = text_of_page(pages.diary_page(village) + pages.proposals_page(village))
  for villager in folk.villagers {
    leads = village.leads(villager)
    expect Set.of(leads.map(lead => lead.id)) == due_leads(village, villager)
    for lead in leads { expect notebook.contains(phrases.clause(lead.story)) }
  }
}

test "the reasons for a refusal can be traced, and so can those for a rival" {
  var game = Table.new(Village.new(8, :meddled))
  game.wait(12)
  expect game.subjects_offered("vbw") == [:cora, :gwen]
  expect game.offers("vbwc") == ["Cora waded an icy pond to save a dog (a reason, Spring 4)"]
  expect game.offers("vbwg") == [
    "Gwen sat up all night with a sick lamb (a reason, Spring 4)",
    "Gwen is sweet on Bram (a reason, Spring 4)",
    "Gwen keeps a crooked scale (a reason, Spring 4)",
  ]
}

test "w says why not, and takes no time, without two points of trust or a story to choose" {
  (keys, reason) = each(
    ("va", "You know of no story that Ada has."),
    ("vafd31\rva", "Ada distrusts you, and won't do that for you."),
  )
  var game = Table.new(Village.new(3, :gentle))
  _ = game.press(keys)
  before = game.app.village
  expect game.press("w").contains(reason) and game.app.village == before
}

test "w goes by the trust on the screen, and two points are enough" {
  var game = Table.new(Village.new(3, :gentle))
  _ = game.press("vafd31")
  game.wait_until(summer_1)
  expect game.press("vaw").contains("Ada distrusts you")
  expect game.press(" va").contains("Ada is wary of you")
  _ = game.press("wd")
  expect game.pick("Dunn snatched a child").contains("You told Ada")
}

test "w follows a story back to its witness, and the notebook keeps the answers" {
  var game = Table.new(Village.new(3, :gentle))
  game.wait_until(calendar.year_start + 4)
  expect game.press("vkl").contains("Kit says Ada let the long ditch choke.")
  (before, praise) = (game.app.village.now(), game.app.village.stock(:ada, :praise))
  trail = [
    (
      "vkwa",
      "Ada let the long ditch choke",
      `Elsa told Kit, on Spring 1, evening: "Ada cleared the long ditch alone".`,
    ),
    (
      "vewa",
      "Ada cleared the long ditch alone",
      `Jory told Elsa, on Spring 1, morning: "Ada was out ditching before dawn".`,
    ),
    (
      "vjwa",
      "Ada was out ditching before dawn",
      `Jory saw it, last winter: "Ada was out ditching before dawn".`,
    ),
  ]
  for (keys, words, answer) in trail {
    _ = game.press(keys)
    expect game.pick(words).contains("who told them that {words}. {answer}")
  }

  expect game.app.village.now() == before + 3
  expect game.app.village.stock(:ada, :praise) == praise

  var later = game.reopened((80, 60))
  for (keys, _, answer) in trail {
    expect words_of(later.press("n2")).contains(answer)
    expect words_of(later.press("1{keys[1..2]}")).contains(answer)
    _ = later.press("n")
  }
}

test "w on her own lie leads to her, and nobody is caught" {
  var game = Table.new(Village.new(3, :gentle))
  _ = game.press("vafd33vawd")
  expect game.pick("Dunn calmed a kicking mule")
    .contains(`You told Ada, on Spring 1, morning: "Dunn calmed a kicking mule".`)
  expect game.app.tidings.is_empty() and game.app.village.times_caught() == 0
}

test "in any year, every answer is true, and the trail ends at a witness, at her or at the meddler" (
  seed: u64,
  year: Year,
  picks: List<u8>,
) {
  var village = Village.new(seed, year)
  while village.now() < calendar.year_start + 50 { players.play_one(edit village, :honest) }
  for pick in picks.first_items(4) {
    leads = village.leads(folk.villagers[pick % 12])
    var lead = leads.get(pick / 12) else leads.last() else continue
    while not village.is_over() {
      memory = village.chronicle.memories[lead.id]
      (who, words) = (memory.holder, phrases.clause(memory.story))
      when: Text = if memory.when < 36 {
        "last winter"
      } else {
        "on {calendar.date_and_hour(memory.when)}"
      }

      teller = memory.parent().map(parent => village.chronicle.memories[parent].holder)
      source: Text = match teller {
        some(:you) => "You told {who.title}"
        some(other) => "{other.title} told {who.title}"
        none if memory.source is :saw(_) => "{who.title} saw it"
        none => "{(village.meddler else :you).title} made it up"
      }

      answer = entries_from(edit village, who, :trace(who, lead))[0]
      expect text_of(diary.line(village, answer)).contains(`. ` + source + ", {when}: \"{words}\".")
      expect (answer is :unmasked(_, _)) == (teller is none and memory.source is not :saw(_))
      if (teller else :you) is :you { break }
      lead = village.leads(teller else :you)
          .first_where(next => next.id == memory.parent() and next.story == memory.story)
        else panic("the trail goes cold")
    }
  }
}

test "a doubt keeps its mark and its date when it's traced, until it's had out" {
  var game = cora_in_love()
  expect game.press("vcafvcwf1").contains("who told them that Finn is scared of a mule.")
  game.wait(1)
  for keys in ["vcwf", "vcdf"] {
    expect game.offers(keys).filter(row => row.contains("a doubt")) == [
      "Finn is scared of a mule (a doubt, Spring 8)",
      "Finn shrieked at a spark (a doubt, Spring 8)",
    ]
  }

  _ = game.press("vcdf")
  expect game.pick("Finn is scared of a mule").contains("It's hotly denied.")
  game.dismiss()
  offers = game.offers("vcwf")
  expect offers.has("Finn is scared of a mule (told you, Spring 9)")
  expect offers.has("Finn shrieked at a spark (a doubt, Spring 8)")
}

test "a doubt keeps its mark if having it out gets her caught" {
  var game = Table.new(Village.new(3, :meddled))
  _ = game.press("vafd34vaad")
  game.wait(1)
  expect words_of_dialog(game.press("vadd1")).contains("You're caught in a lie!")
  game.wait(28)
  expect game.offers("vawd") == ["Dunn is scared of a mule (a doubt, Spring 1)"]
}

fn marked_doubts(village: Village) -> List<Lead> {
  folk.singles.flat_map(single => village.leads(single).filter(lead => lead.clue is :doubt))
}

// Half a year, in which she asks somebody about a doubt of theirs every other watch, if she can.
fn half_year_of_asking(seed: u64) -> Village {
  var village = Village.new(seed, :meddled)
  while village.now() < calendar.year_start + 54 {
    single = folk.singles[village.now() / 2 % folk.singles.size]
    head = head_of(village, single, village.chronicle.now(), village.chronicle.memories.size)
    doubted = folk.singles.first_where(
      other => head.could_wed(other) and not head.doubts_of(other).is_empty()
    )
    if village.now() % 2 == 0 and doubted is some(subject) {
      _ = entries_from(edit village, single, :ask(single, subject))
    } else {
      players.play_one(edit village, :honest)
    }
  }

  village
}

// Traces each story that's marked as a doubt, and each retelling of one by its doubter, twice over.
// Returns how many of the retellings were word for word.
fn expect_doubts_outlast_tracing(seed: u64) -> Size {
  var village = half_year_of_asking(seed), retellings = 0
  (doubts, memories) = (marked_doubts(village), village.chronicle.memories)
  village.chronicle.begin_watch(village.whereabouts)
  for id, memory in memories {
    if memory.holder is :you { continue }
    if not doubts.any(doubt => doubt.id == id or doubt.id == memory.parent()) { continue }
    answered = Lead { id, story: memory.story, clue: :retraced, when: village.chronicle.now() }
    for _ in 0..2 { village.trace(answered) }
    expect marked_doubts(village) == doubts

    // Whatever wasn't marked as a doubt is marked afresh, for its holder and for their teller.
    parent = memory.parent() else panic("it isn't hearsay")
    for due in [answered, Lead { ..answered, id: parent, clue: :traced }] {
      is_doubt = doubts.any(doubt => doubt.id == due.id and doubt.story == due.story)
      expect village.leads(memories[due.id].holder).has(due) != is_doubt
      if is_doubt and due.id == parent { retellings += 1 }
    }
  }

  retellings
}

test "tracing a story to somebody who doubts it leaves their mark too" {
  expect expect_doubts_outlast_tracing(2) > 0
}

test "in any village, no tracing changes which stories are marked as doubts, or their dates" (
  seed: u64,
) {
  _ = expect_doubts_outlast_tracing(seed)
}
