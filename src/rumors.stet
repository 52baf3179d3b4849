// Gathers memories into rumors. A rumor is everything that descends from one event, one lie of the
// matchmaker's or one slander of the meddler's.
part rumors_proofs

import ./calendar { Watch }
import ./chronicle { Chronicle, EventId, Memory, MemoryId }
import ./story { Story }

pub type Origin = event(EventId) | lie(MemoryId) | slander(MemoryId)

pub data Rumor {
  origin: Origin,
  when: Watch,
  // The first is the original.
  versions: List<Story>,
  tellings: Size = 0,
  // Whether the matchmaker started it or passed it on.
  is_hers: Bool = false,
}

// The event, the lie or the slander that this memory descends from.
spec fn ancestor(memories: [Memory], id: MemoryId) -> Origin? {
  decreases id

  match (try memories.get(id)).source {
    :saw(event) => :event(event)
    :invented => :lie(id)
    :slander => :slander(id)
    :told(parent, _) => if parent < id { ancestor(memories, parent) } else { none }
  }
}

pub fn origin_of(record: Chronicle, id: MemoryId) -> Origin {
  claim result == ancestor(record.memories, id)

  trail = record.trail(id)
  first = trail[trail.size - 1]
  proof one_ancestor(record, trail, trail.size - 1)
  match record.memories[first].source {
    :saw(event) => :event(event)
    :slander => :slander(first)
    else => :lie(first)
  }
}

// Every story that was told at least once, with the most changed first.
pub fn all(record: Chronicle) -> List<Rumor> {
  var by_origin = Map<Origin, Rumor>()
  for id, memory in record.memories {
    origin = origin_of(record, id)
    edit rumor = by_origin.get_or_insert(origin, Rumor { origin, when: memory.when, versions: [] })
    rumor.versions.push_unique(memory.story)
    if memory.parent() is some(parent) {
      rumor.tellings += 1
      if record.memories[parent].holder is :you { rumor.is_hers = true }
    }
  }

  told = by_origin.values().filter(rumor => rumor.tellings > 0)
  told.sorted_by(rumor => (-rumor.versions.size, -rumor.tellings))
}

// `lines` are what's drawn to the left of it, such as "│ └─".
pub data Branch { id: MemoryId, lines: Text }

// The rumor's memories, each followed by those that came from it. At the top are the witnesses, or
// whoever made it up.
pub fn family_tree(record: Chronicle, origin: Origin) -> List<Branch> {
  // It has nothing that belongs to another rumor, and leaves out nothing of this one.
  claim every branch in result { ancestor(record.memories, branch.id) == origin }
  claim every id in 0..record.memories.size {
    if ancestor(record.memories, id) == origin { shows(result, id) }
  }

  var roots = List<MemoryId>(), children = List.filled(record.memories.size, List<MemoryId>())
  for id, memory in record.memories {
    invariant every done in 0..id {
      match record.memories[done].parent() {
        some(parent) => children[parent].has(done)
        none => ancestor(record.memories, done) != origin or roots.has(done)
      }
    }

    match memory.parent() {
      some(parent) => children[parent].push(id)
      none => if origin_of(record, id) == origin { roots.push(id) }
    }
  }

  var tree = List<Branch>()
  grow(edit tree, children, roots, "")
  prove every at in 0..tree.size { ancestor(record.memories, tree[at].id) == origin } by {
    only_kin(record, origin, children, roots, tree, at)
  }

  // By induction: a memory is a root, or its parent is shown along with all of its children.
  prove every id in 0..record.memories.size {
    if ancestor(record.memories, id) == origin { shows(tree, id) }
  }

  tree
}

fn grow(edit tree: List<Branch>, children: [List<MemoryId>], siblings: [MemoryId], indent: Str) {
  claim tree.starts_with(old tree)
  claim every id in siblings { shows(tree, id) }
  claim every row in (old tree).size..tree.size {
    siblings.has(tree[row].id) or hangs(tree, children, row)
  }

  claim every row in (old tree).size..tree.size { has_brood(tree, children, tree[row].id) }

  for at, id in siblings {
    is_last = at == siblings.size - 1
    tree.push(Branch { id, lines: indent + if is_last { "└─" } else { "├─" } })
    grow(edit tree, children, children[id], indent + if is_last { "  " } else { "│ " })
  }
}

spec fn shows(tree: [Branch], id: MemoryId) -> Bool {
  any branch in tree { branch.id == id }
}
