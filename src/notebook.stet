// What the matchmaker has written down.
import ./calendar { Watch }
import ./chronicle { MemoryId }
import ./folk { Person }

// A MemoryId here is one of her own memories, unless it says otherwise.
pub type Entry = saw(MemoryId) | overheard(MemoryId, listener: Person) | proposal(position: Size)

pub data Note { when: Watch, entry: Entry }
