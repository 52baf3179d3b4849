import ./phrases
import ./players { Move }

fn row_of(record: Chronicle, id: MemoryId) -> Text {
  branch_row(record, Branch { id, lines: "" }).map(part => part.text).join("")
}

fn says_confronted(record: Chronicle, id: MemoryId) -> Bool {
  row_of(record, id).contains("confronted")
}

// The diary and the denials are written as a confrontation happens, so they can judge the tree.
test "in any year, a row names a confrontation just where there was one, or else what was heard" (
  seed: u64,
  moves: List<Move>,
) {
  game = players.year_of(seed, moves)
  record = game.chronicle
  var confronted = List<(calendar.Watch, Person, Person)>()
  for id, memory in record.memories {
    parent = memory.parent() else continue
    before = record.memories[parent]
    whereabouts = record.watches[memory.when]
    if whereabouts.place_of(:you) == whereabouts.place_of(memory.holder) {
      is_in_diary = game.notes.any(
        note => note.when == memory.when
          and note.entry is :confrontation(doubt, _)
          and doubt == parent
      )
      expect says_confronted(record, id) == (is_in_diary and memory.holder == before.story.about)
    }

    if says_confronted(record, id) {
      expect memory.story == before.story and memory.holder is not :you
      confronted.push((memory.when, before.holder, memory.holder))
    } else {
      heard: Text = if memory.story == before.story {
        ""
      } else {
        " heard: {phrases.clause(memory.story)}"
      }

      denial = if memory.denied is none { "" } else { " (later denied)" }
      expect row_of(record, id) == "{memory.holder.title}{heard}{denial}"
    }
  }

  for memory in record.memories {
    if memory.denied is some(when) {
      expect confronted.has((when, memory.holder, memory.story.about))
    }
  }
}
