import ./players { entries_from, played_year, visit }

// A deed in the virtue that the judge prizes.
pub fn deed_of(village: Village, doer: Person, judge: Person, tone: Tone) -> Story {
  Story { about: doer, topic: :deed(story.tales_of(village.nature_of(judge).prizes)[0]), tone }
}

// A feast is about to begin, in a village with no other past than this. Ada is promised to Dunn,
// and likes him at +40, though the meddler has just told her ill of him.
pub fn feast_with_a_doubt(feast: Watch) -> Village {
  together = Whereabouts { places: [Place.green; folk.head_count] }
  var village = Village {
    ..Village.new(3, :meddled),
    chronicle: Chronicle.new(together),
    whereabouts: together,
    notes: [],
  }

  meddler = village.meddler else panic("nobody meddles")
  (praise, ill_deed, adas) = (
    deed_of(village, :dunn, :ada, 3),
    deed_of(village, :dunn, :ada, -1),
    deed_of(village, :ada, :dunn, 3),
  )
  trifle = story.Tale.all.first_where(tale => tale.virtue != village.nature_of(:ada).prizes)
    else panic("there's one virtue")
  village.chronicle.happen(:green, Story { about: :dunn, topic: :deed(trifle), tone: 1 }, [
    :ada,
    :dunn,
  ])

  var apart = copy together
  apart.move(:you, :well)
  while village.now() < feast { village.chronicle.begin_watch(apart) }
  for told in [praise, adas, Story { about: :dunn, topic: :feeling(:ada), tone: 3 }] {
    village.chronicle.happen(:green, told, [:ada, :dunn])
  }

  village.register.betroth(:ada, :dunn)
  village.announce(:ada, :dunn, story.promised)
  slander = village.chronicle.slander(meddler, ill_deed)
  _ = village.chronicle.tell(slander, :ada, :faithful)
  village
}

test "a year begins with everybody at work, and each feast brings them all to the green" {
  village = players.year_of(1, [], :gentle)
  first = village.chronicle.watches[calendar.year_start]
  expect Person.all.all(person => first.place_of(person) == person.work)
  for watch, whereabouts in village.chronicle.watches {
    if calendar.is_feast(watch) { expect whereabouts.people_at(:green).size == folk.head_count }
  }
}

test "left alone, the village bends its stories in every way, and passes them far" {
  chronicle = players.year_of(1, [], :gentle).chronicle
  bends = chronicle.memories.filter_map(memory => if memory.source is :told(_, bend) {
    bend
  } else {
    none
  })

  expect bends.has(:faithful) and bends.has(:softened) and bends.has(:soured)
  expect bends.has(:darkened) and bends.has(:embroidered)
  expect bends.any(bend => bend is :muddled(_)) and bends.any(bend => bend is :blamed(_))
  expect any id in 0..chronicle.memories.size { chronicle.trail(id).size >= 6 }
}

test "the same seed gives the same year, and another seed another" {
  expect players.year_of(2, [], :gentle) == players.year_of(2, [], :gentle)
    and players.year_of(2, [], :gentle).natures != players.year_of(3, [], :gentle).natures
}

test "the notebook has what the matchmaker saw and overheard, and nothing else" {
  village = players.year_of(4, [], :gentle)
  for note in village.notes {
    if note.entry is :saw(id) | :overheard(id, _) {
      expect village.chronicle.memories[id].holder == :you
    }
  }

  expect village.notes.count(note => note.entry is :saw(_) | :overheard(_, _))
    == village.chronicle.memories.count(memory => memory.holder is :you)
}

test "a villager confides their wish first, and then their secrets" {
  var village = Village.new(1, :gentle)
  expect entries_from(edit village, :ada, :listen(:ada))[0]
    == :wish(:ada, village.nature_of(:ada).prizes)
  for tone in [3, -2] {
    :confided(id) = entries_from(edit village, :ada, :listen(:ada))[0] else panic("no secret")
    expect village.chronicle.memories[id].story.tone == tone
      and village.stock(:ada, :secret).has(id)
  }

  expect not entries_from(edit village, :ada, :listen(:ada)).any(entry => entry is :confided(_))
}

test "praise raises the listener's opinion once" {
  var village = Village.new(1, :gentle)
  praise = village.stock(:finn, :praise)[0]
  :told(_, before, after) =
    entries_from(edit village, :ada, :pass_on(:ada, praise))[0] else panic("not told")
  expect after > before
  :told(_, once, twice) =
    entries_from(edit village, :ada, :pass_on(:ada, praise))[0] else panic("not told")
  expect twice == once
}

test "the matchmaker can talk only to somebody who's there, and only from her own memory" {
  var village = Village.new(1, :gentle)
  visit(edit village, :ada)
  expect village.objection(:listen(:ada)) is none and village.objection(:listen(:bram)) == :not_here
  expect village.objection(:listen(:you)) == :not_here
  expect village.objection(:ask(:ada, :ada)) == :about_themselves
  expect village.objection(:pass_on(:ada, each(0, 1_000_000))) == :not_her_memory
  expect players.year_of(1, [], :gentle).objection(:wait) == :year_is_over
}

// The same village, but for a great deal that this villager doesn't know. Everybody else has
// another nature and has been privately courted or wronged, two are secretly betrothed, and each of
// `secrets` has been seen by its holder alone. The meddler does know what each single prizes.
fn unbeknown_to(villager: Person, village: Village, secrets: [(Person, Story)]) -> Village {
  var world = copy village, sights = copy secrets
  others = folk.villagers.filter(other => other != villager)
  for other in others {
    world.natures[Int(other)] = village.nature_of(others[(Int(other) + 5) % others.size])
    if villager == village.meddler and other.is_young() {
      world.natures[Int(other)].prizes = village.nature_of(other).prizes
    }

    tone: Tone = if (Int(other) + village.now()) % 2 == 0 { 3 } else { -3 }
    sights.push((other, Story { about: villager, topic: :feeling(other), tone }))
    sights.push((other, Story { about: villager, topic: :deed(:rent), tone }))
  }

  known = village.mind_of(villager).beliefs
  for (holder, told) in sights {
    // Troths, exposures and unmaskings don't happen in private.
    if not others.has(holder) or told.topic is :troth(_) | :lying | :meddling { continue }

    // A listener who has had a story already cuts its teller short, which is the listener's doing.
    could_be_old_news = told.about != villager
      and village.chronicle.are_together(holder, villager)
      and known.any(belief => belief.story.topic == told.topic)
    could_be_slander = villager == village.meddler and told.topic is :deed(_) and told.tone < 0
    if not could_be_old_news
        and not (could_be_slander and village.chronicle.are_together(holder, villager)) {
      world.chronicle.happen(world.chronicle.place_of(holder), told, [holder])
    }
  }

  free = others.filter(other => other.is_young() and village.register.is_free(other))
  if free.get(village.now() % 4) is some(one)
      and free.last_where(other => one.may_marry(other)) is some(other) {
    world.register.betroth(one, other)
    promise = Story { about: one, topic: :troth(other), tone: story.promised }
    for holder in [one, other] {
      world.chronicle.happen(world.chronicle.place_of(holder), promise, [holder])
    }
  }

  world
}

type Act = walked(Place) | did(Story) | told(Person, Story) | confronted(Story) | proposed(Person)

// Where the villager would go next, and what they do with this watch, by the same dice. It stops at
// a question, since the answer is somebody else's, and tells them something new.
fn acts_of(villager: Person, take village: Village, luck: u64) -> List<Act> {
  var rng = random.stream(luck, village.now())
  village.plan_rounds(edit rng)
  var acts: List<Act> = [:walked(village.whereabouts.place_of(villager))]

  first = village.chronicle.memories.size
  village.live(villager, edit rng)
  for memory in village.chronicle.memories[first..] {
    if memory.parent() is some(parent) {
      had = village.chronicle.memories[parent]
      expect had.holder == villager
      if had.story.about == memory.holder { return acts + [:confronted(had.story)] }
      acts.push(:told(memory.holder, memory.story))
    } else if memory.story.topic is :troth(other) {
      return acts + [:proposed(if other == villager { memory.story.about } else { other })]
    } else if memory.holder == villager {
      acts.push(:did(memory.story))
    }
  }

  acts
}

// Tries each of these villagers in both worlds, at every watch of a year, and returns what they
// did.
fn acts_in_both_worlds(
  seed: u64,
  year: Year,
  villagers: [Person],
  secrets: [(Person, Story)],
) -> List<Act> {
  var village = Village.new(seed, year), all_acts = List<Act>()
  while village.now() < calendar.year_end - 1 {
    var begun = copy village
    begun.chronicle.begin_watch(begun.whereabouts)
    for villager in villagers {
      luck = seed +% u64(Int(villager))
      acts = acts_of(villager, begun, luck)
      expect acts_of(villager, unbeknown_to(villager, begun, secrets), luck) == acts
      all_acts.append(acts)
    }

    players.play_one(edit village, :honest)
  }

  all_acts
}

test "nobody's walks, quarrels, gossip or courting are changed by what they don't know" {
  acts = acts_in_both_worlds(each(u64(1), 2, 3), each(Year.all), folk.villagers, [])
  feelings = acts.filter_map(act => if act is :did(told) and told.topic is :feeling(_) {
    told.tone
  } else {
    none
  })

  // The year has to have had quarrels, compliments and declarations, and all the rest.
  expect feelings.has(-1) and feelings.has(1) and feelings.has(2)
  expect acts.any(act => act is :proposed(_)) and acts.any(act => act is :confronted(_))
  expect acts.any(act => act is :told(_, _))
}

test "in any village, no secret changes what a villager does" (
  seed: u64,
  year: Year,
  who: u8,
  secrets: List<(Person, Story)>,
) {
  villager = folk.villagers[who % folk.villagers.size]
  expect not acts_in_both_worlds(seed, year, [villager], secrets).is_empty()
}

test "the village's number picks an elder to meddle, and a gentle year has none" {
  meddlers = List.filled_by(
    40,
    seed => Village.new(u64(seed), :meddled).meddler else panic("nobody meddles"),
  )
  expect Set.of(meddlers) == Set.of(folk.elders)
  expect Village.new(3, :meddled) == Village { ..Village.new(3, :gentle), meddler: meddlers[3] }
  expect Village.new(3, :meddled).revealed_meddler() is none
  expect not played_year(3, :honest, :gentle).chronicle.memories
    .any(memory => memory.source is :slander)
}
