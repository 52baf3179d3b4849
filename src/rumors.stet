// Gathers memories into rumors. A rumor is everything that descends from one event or one lie.
import ./calendar { Watch }
import ./chronicle { Chronicle, EventId, MemoryId }
import ./story { Story }

pub type Origin = event(EventId) | lie(MemoryId)

pub data Rumor {
  origin: Origin,
  when: Watch,
  // The first is the original.
  versions: List<Story>,
  tellings: Size = 0,
  // Whether the matchmaker started it or passed it on.
  is_hers: Bool = false,
}

pub fn origin_of(record: Chronicle, id: MemoryId) -> Origin {
  trail = record.trail(id)
  first = trail[trail.size - 1]
  if record.memories[first].source is :saw(event) { :event(event) } else { :lie(first) }
}

// Every story that was told at least once, with the most changed first.
pub fn all(record: Chronicle) -> List<Rumor> {
  var by_origin = Map<Origin, Rumor>()
  for id, memory in record.memories {
    origin = origin_of(record, id)
    edit rumor = by_origin.get_or_insert(origin, Rumor { origin, when: memory.when, versions: [] })
    rumor.versions.push_unique(memory.story)
    if memory.parent() is some(parent) {
      rumor.tellings += 1
      if record.memories[parent].holder is :you { rumor.is_hers = true }
    }
  }

  told = by_origin.values().filter(rumor => rumor.tellings > 0)
  told.sorted_by(rumor => (-rumor.versions.size, -rumor.tellings))
}

// `lines` are what's drawn to the left of it, such as "│ └─".
pub data Branch { id: MemoryId, lines: Text }

// The rumor's memories, each followed by those that came from it. At the top are the witnesses, or
// the liar.
pub fn family_tree(record: Chronicle, origin: Origin) -> List<Branch> {
  var roots = List<MemoryId>(), children = List.filled(record.memories.size, List<MemoryId>())
  for id, memory in record.memories {
    match memory.parent() {
      some(parent) => children[parent].push(id)
      none => if origin_of(record, id) == origin { roots.push(id) }
    }
  }

  var tree = List<Branch>()
  grow(edit tree, children, roots, "")
  tree
}

fn grow(edit tree: List<Branch>, children: [List<MemoryId>], siblings: [MemoryId], indent: Str) {
  for at, id in siblings {
    is_last = at == siblings.size - 1
    tree.push(Branch { id, lines: indent + if is_last { "└─" } else { "├─" } })
    grow(edit tree, children, children[id], indent + if is_last { "  " } else { "│ " })
  }
}
