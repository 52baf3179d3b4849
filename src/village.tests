import ./players { played_year }

// A deed in the virtue that the judge prizes.
pub fn deed_of(village: Village, doer: Person, judge: Person, tone: Tone) -> Story {
  Story { about: doer, topic: :deed(story.tales_of(village.nature_of(judge).prizes)[0]), tone }
}

// A feast is about to begin, in a village with no other past than this. Ada is promised to Dunn,
// and likes him at +40, though the meddler has just told her ill of him.
pub fn feast_with_a_doubt(feast: Watch) -> Village {
  together = Whereabouts { places: [Place.green; folk.head_count] }
  var village = Village {
    ..Village.new(3, :meddled),
    chronicle: Chronicle.new(together),
    whereabouts: together,
    notes: [],
  }

  meddler = village.meddler else panic("nobody meddles")
  (praise, ill_deed, adas) = (
    deed_of(village, :dunn, :ada, 3),
    deed_of(village, :dunn, :ada, -1),
    deed_of(village, :ada, :dunn, 3),
  )
  trifle = story.Tale.all.first_where(tale => tale.virtue != village.nature_of(:ada).prizes)
    else panic("there's one virtue")
  village.chronicle.happen(:green, Story { about: :dunn, topic: :deed(trifle), tone: 1 }, [
    :ada,
    :dunn,
  ])

  var apart = copy together
  apart.move(:you, :well)
  while village.now() < feast { village.chronicle.begin_watch(apart) }
  for told in [praise, adas, Story { about: :dunn, topic: :feeling(:ada), tone: 3 }] {
    village.chronicle.happen(:green, told, [:ada, :dunn])
  }

  village.register.betroth(:ada, :dunn)
  village.witness_troth(:ada, :dunn, story.promised)
  slander = village.chronicle.slander(meddler, ill_deed)
  _ = village.chronicle.tell(slander, :ada, :faithful)
  village
}

test "a year begins with everybody at work, and each feast brings them all to the green" {
  village = players.year_of(1, [], :gentle)
  first = village.chronicle.watches[calendar.year_start]
  expect Person.all.all(person => first.place_of(person) == person.work)
  for watch, whereabouts in village.chronicle.watches {
    if calendar.is_feast(watch) { expect whereabouts.people_at(:green).size == folk.head_count }
  }
}

test "the same seed gives the same year, and another seed another" {
  expect players.year_of(2, [], :gentle) == players.year_of(2, [], :gentle)
    and players.year_of(2, [], :gentle).natures != players.year_of(3, [], :gentle).natures
}

test "the notebook has what the matchmaker saw and overheard, and nothing else" {
  village = players.year_of(4, [], :gentle)
  for note in village.notes {
    if note.entry is :saw(id) | :overheard(id, _) {
      expect village.chronicle.memories[id].holder == :you
    }
  }

  expect village.notes.count(note => note.entry is :saw(_) | :overheard(_, _))
    == village.chronicle.memories.count(memory => memory.holder is :you)
}

test "the village's number picks an elder to meddle, and a gentle year has none" {
  meddlers = List.filled_by(
    40,
    seed => Village.new(u64(seed), :meddled).meddler else panic("nobody meddles"),
  )
  expect Set.of(meddlers) == Set.of(folk.elders)
  expect Village.new(3, :meddled) == Village { ..Village.new(3, :gentle), meddler: meddlers[3] }
  expect Village.new(3, :meddled).revealed_meddler() is none
  expect not played_year(3, :honest, :gentle).chronicle.memories
    .any(memory => memory.source is :slander)
}
