import ./phrases
import ./players { Conscience, Move }
import ./rulebook { Head }
import ./story { Story }

fn text_of(words: Line) -> Text { words.map(part => part.text).join("") }

fn row_of(record: Chronicle, id: MemoryId) -> Text {
  text_of(branch_row(record, Branch { id, lines: "" }))
}

fn says_confronted(record: Chronicle, id: MemoryId) -> Bool {
  row_of(record, id).contains("confronted")
}

// The diary and the denials are written as a confrontation happens, so they can judge the tree.
test "in any year, a row names a confrontation just where there was one, or else what was heard" (
  seed: u64,
  moves: List<Move>,
) {
  game = players.year_of(seed, moves)
  record = game.chronicle
  var confronted = List<(calendar.Watch, Person, Person)>()
  for id, memory in record.memories {
    parent = memory.parent() else continue
    before = record.memories[parent]
    whereabouts = record.watches[memory.when]
    if whereabouts.place_of(:you) == whereabouts.place_of(memory.holder) {
      is_in_diary = game.notes.any(
        note => note.when == memory.when
          and note.entry is :confrontation(doubt, _)
          and doubt == parent
      )
      expect says_confronted(record, id) == (is_in_diary and memory.holder == before.story.about)
    }

    if says_confronted(record, id) {
      expect memory.story == before.story and memory.holder is not :you
      confronted.push((memory.when, before.holder, memory.holder))
    } else {
      heard: Text = if memory.story == before.story {
        ""
      } else {
        " heard: {phrases.clause(memory.story)}"
      }

      denial = if memory.denied is none { "" } else { " (later denied)" }
      expect row_of(record, id) == "{memory.holder.title}{heard}{denial}"
    }
  }

  for memory in record.memories {
    if memory.denied is some(when) {
      expect confronted.has((when, memory.holder, memory.story.about))
    }
  }
}

// What the tree may say of a telling, if the teller's own head bears it out. The words are written
// out again here, since it's what they assert that's being judged.
fn true_cause(teller: Head, had: Story, said: Story, bend: Bend) -> Text? {
  (who, subject) = (teller.who.title, had.about.title)
  if bend is :faithful {
    return if said == had { "It was passed on word for word." } else { none }
  }

  if said == had or said.topic != had.topic or had.topic is :troth(_) { return none }

  fondness = teller.fondness(had.about)
  (is_fond, has_grudge) = (fondness >= 10, fondness <= -6)
  by_habit = not is_fond and not has_grudge
  is_kinder = said.about == had.about and said.tone > had.tone
  is_crueler = said.about == had.about and said.tone < had.tone
  is_taller = said.about == had.about and said.tone == had.tone + had.tone.sign()
  is_moved = said.about != had.about and said.about != teller.who and said.tone == had.tone
  match bend {
    :softened if is_fond and is_kinder => "{who} was fond of {subject}, and put it kindly."
    :soured if has_grudge and is_crueler => "{who} thought ill of {subject}, and twisted it."
    :darkened if by_habit and teller.who.tongue is :sharp and is_crueler =>
      "{who} hears the worst in things."
    :embroidered if by_habit and teller.who.tongue is :tall and is_taller =>
      "{who} makes every tale taller."
    :muddled(_)
      if by_habit
        and teller.who.tongue is :woolly
        and is_moved
        and said.about.home == had.about.home => "{who} mixes people up."
    :blamed(_) if is_fond and is_moved and had.tone < 0 and teller.fondness(said.about) <= -6 =>
      "{who} shielded {subject}, and pinned it on {said.about.title} out of spite."
    else => none
  }
}

test "in any year, each meeting is shown as it was, and each bend had its cause in the teller's head" (
  seed: u64,
  conscience: Conscience,
  moves: List<Move>,
) {
  game = players.busy_year(seed, conscience, moves)
  record = game.chronicle
  for id, memory in record.memories {
    :told(parent, bend) = memory.source else continue
    before = record.memories[parent]
    teller = before.holder

    // A faithful telling needs no cause, and the matchmaker, who has no nature, makes no other.
    head = if bend is :faithful {
      Head { who: teller, prizes: :honesty, known: [] }
    } else {
      expect teller is not :you
      Head.at(record, teller, game.nature_of(teller).prizes, memory.when, id)
    }

    reason = true_cause(head, before.story, memory.story, bend)
      else panic("{teller} had no cause for {bend} in memory {id}")
    place = record.watches[memory.when].place_of(teller)
    setting = "{calendar.date_and_hour(memory.when)}, {place.phrase}"
    expect meeting(record, id).map(text_of) == [
      "{setting}: {teller.title} told {memory.holder.title}.",
      "  had:  {phrases.clause(before.story)}",
      "  said: {phrases.clause(memory.story)}",
      "  {reason}",
    ]
  }
}
