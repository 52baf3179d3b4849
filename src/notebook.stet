// What the matchmaker has written down.
import ./calendar { Watch }
import ./chronicle { MemoryId }
import ./folk { Person, Virtue }
import ./story { Story }

// A MemoryId here is one of her own memories, unless it says otherwise.
pub type Entry =
  | saw(MemoryId)
  | heard(MemoryId)
  | overheard(MemoryId, listener: Person)
  | confided(MemoryId)
  | admitted(MemoryId)
  | gave_reason(MemoryId, weight: Int)
  | wish(Person, prizes: Virtue)
  | opinion(Person, of: Person, total: Int)
  | no_news(Person)
  // What she told somebody: the listener's memory, and their opinion of its subject before and
  // after.
  | told(MemoryId, before: Int, after: Int)
  // The asker's memory, of hearsay that they put to its subject. If it exposed her, it's their
  // memory of her lie, though they may have heard the same story again since.
  | confrontation(MemoryId, Outcome)
  | proposal(position: Size)
  // A villager's memory, of which they said how they came by it, and the words that she asked in.
  | traced(MemoryId, asked: Story)
  // The same, of a slander that they had made up.
  | unmasked(MemoryId, asked: Story)
  // A villager's memory, which was a doubt of theirs when she asked about its subject.
  | doubt(MemoryId)

// Whether it's of a kind that makes up the reply, when she asks what somebody thinks.
pub fn Entry.is_part_of_reply(self) -> Bool {
  self is :opinion(_, _, _) | :admitted(_) | :gave_reason(_, _) | :wish(_, _) | :doubt(_)
}

pub type Outcome = owned | denied | exposed

pub data Note { when: Watch, entry: Entry }
