import ./folk { Whereabouts }
import ./minds { deed }
import ./players

test "a family tree puts each telling under the memory that it came from" {
  var record = Chronicle.new(Whereabouts { places: [folk.Place.well; folk.head_count] })
  record.happen(:well, deed(:ada, :rent, 2), [:ada, :ivy])
  record.happen(:well, deed(:bram, :wolf, 1), [:bram])
  cora = record.tell(1, :cora, :soured)
  dunn = record.tell(1, :dunn, :faithful)
  elsa = record.tell(cora, :elsa, :faithful)

  expect all(record) == [
    Rumor {
      origin: :event(0),
      when: 0,
      versions: [deed(:ada, :rent, 2), deed(:ada, :rent, -2)],
      tellings: 3,
    },
  ]
  expect family_tree(record, :event(0)).map(branch => (branch.lines[..], branch.id))
    == [("├─", 0), ("└─", 1), ("  ├─", cora), ("  │ └─", elsa), ("  └─", dunn)]
}

test "every telling of a whole year is in exactly one tree" {
  record = players.played_year(5, :lying, :gentle).chronicle
  var times_shown = List.filled(record.memories.size, 0)
  for rumor in all(record) {
    tree = family_tree(record, rumor.origin)
    expect record.memories[tree[0].id].story == rumor.versions[0]
    if rumor.origin is :lie(_) { expect rumor.is_hers }
    for branch in tree { times_shown[branch.id] += 1 }
  }

  for id, memory in record.memories {
    if memory.source is :told(_, _) { expect times_shown[id] == 1 }
  }
}
