// Why a family tree holds just the memories that descend from its origin.
part of rumors

proof fn one_ancestor(record: Chronicle, trail: [MemoryId], steps: Size) {
  require steps < trail.size, every step in trail { step < record.memories.size }
  require every at in 1..trail.size { record.memories[trail[at - 1]].parent() == trail[at] }
  claim ancestor(record.memories, trail[0]) == ancestor(record.memories, trail[steps])

  if steps > 0 { one_ancestor(record, trail, steps - 1) }
}

// Whether this row is the child of one above it.
spec fn hangs(tree: [Branch], children: [List<MemoryId>], row: Size) -> Bool {
  row < tree.size and any above in 0..row {
    tree[above].id < children.size and children[tree[above].id].has(tree[row].id)
  }
}

// Whether all of this memory's children are shown.
spec fn has_brood(tree: [Branch], children: [List<MemoryId>], id: MemoryId) -> Bool {
  id < children.size and every child in children[id] { shows(tree, child) }
}

// A row has the right ancestor, since it's a root or hangs from a row that has.
proof fn only_kin(
  record: Chronicle,
  origin: Origin,
  children: [List<MemoryId>],
  roots: [MemoryId],
  tree: [Branch],
  row: Size,
) {
  require row < tree.size
  require every root in roots { ancestor(record.memories, root) == origin }
  require every parent, brood in children {
    every child in brood {
      child < record.memories.size and record.memories[child].parent() == parent
    }
  }

  require every at in 0..tree.size { roots.has(tree[at].id) or hangs(tree, children, at) }
  claim ancestor(record.memories, tree[row].id) == origin

  prove every above in 0..row { ancestor(record.memories, tree[above].id) == origin } by {
    only_kin(record, origin, children, roots, tree, above)
  }
}
