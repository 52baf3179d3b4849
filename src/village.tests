fn idle_year(seed: u64) -> Village {
  var village = Village.new(seed)
  while not village.is_over() { village.pass_watch() }
  village
}

test "a year begins with everybody at work, and each feast brings them all to the green" {
  village = idle_year(1)
  first = village.chronicle.watches[calendar.year_start]
  expect Person.all.all(person => first.place_of(person) == person.work)
  for watch, whereabouts in village.chronicle.watches {
    if calendar.is_feast(watch) { expect whereabouts.people_at(:green).size == folk.head_count }
  }
}

test "left alone, the village bends its stories in every way, and passes them far" {
  chronicle = idle_year(1).chronicle
  bends = chronicle.memories.filter_map(memory => if memory.source is :told(_, bend) {
    bend
  } else {
    none
  })

  expect bends.has(:faithful) and bends.has(:softened) and bends.has(:soured)
  expect bends.has(:darkened) and bends.has(:embroidered)
  expect bends.any(bend => bend is :muddled(_)) and bends.any(bend => bend is :blamed(_))
  expect any id in 0..chronicle.memories.size { chronicle.trail(id).size >= 6 }
}

test "the same seed gives the same year, and another seed another" {
  expect idle_year(2) == idle_year(2) and idle_year(2).natures != idle_year(3).natures
}

test "the notebook has what the matchmaker saw and overheard, and nothing else" {
  village = idle_year(4)
  for note in village.notes {
    if note.entry is :saw(id) | :overheard(id, _) {
      expect village.chronicle.memories[id].holder == :you
    }
  }

  expect village.notes.count(note => note.entry is :saw(_) | :overheard(_, _))
    == village.chronicle.memories.count(memory => memory.holder is :you)
}
