const gift = Story { about: :ada, topic: :deed(:rent), tone: 2 }

// Ada does a good deed at home, and then Ivy meets Cora at the well.
fn deed_then_meeting() -> Chronicle {
  var whereabouts = Whereabouts.at_home(), chronicle = Chronicle.new(whereabouts)
  chronicle.happen(:rose, gift, [:ivy, :cora])
  whereabouts.move(:ivy, :well)
  whereabouts.move(:cora, :well)
  chronicle.begin_watch(whereabouts)
  chronicle
}

test "only somebody who is there sees what happens" {
  expect deed_then_meeting().memories
    == [Memory { holder: :ivy, when: 0, story: gift, source: :saw(0) }]
}

test "a retold story is bent, and its trail leads back to the witness" {
  var chronicle = deed_then_meeting()
  heard = chronicle.tell(0, :cora, :soured)
  expect chronicle.memories[heard].story.tone == -2 and chronicle.memories[heard].when == 1
  expect chronicle.trail(heard) == [heard, 0]
}

test "a lie's trail leads back to the matchmaker" {
  var whereabouts = Whereabouts.at_home()
  whereabouts.move(:jory, :tavern)
  var chronicle = Chronicle.new(whereabouts)
  lie = chronicle.invent(gift)
  heard = chronicle.tell(lie, :jory, :faithful)
  expect chronicle.trail(heard) == [heard, lie] and chronicle.memories[lie].holder == :you
}

test "a memory with no meeting or event behind it isn't accounted for" {
  var chronicle = deed_then_meeting()
  heard = chronicle.tell(0, :cora, :soured)
  honest = chronicle.memories[heard]
  forged = each(
    Memory { ..honest, holder: :dunn },
    Memory { ..honest, when: 0 },
    Memory { ..honest, story: gift },
    Memory { ..honest, source: :told(heard, :faithful) },
    Memory { ..honest, source: :saw(0) },
    Memory { ..honest, source: :invented },
    Memory { ..honest, denied: 1 },
  )
  expect is_accounted_for(chronicle.watches, chronicle.events, [chronicle.memories[0], honest], 1)
  expect not is_accounted_for(
    chronicle.watches,
    chronicle.events,
    [chronicle.memories[0], forged],
    1,
  )
}
