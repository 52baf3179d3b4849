// What the villagers do by themselves, and that nothing unknown to them sways it.
import ./players

test "left alone, the village bends its stories in every way, and passes them far" {
  chronicle = players.year_of(1, [], :gentle).chronicle
  bends = chronicle.memories.filter_map(memory => if memory.source is :told(_, bend) {
    bend
  } else {
    none
  })

  expect bends.has(:faithful) and bends.has(:softened) and bends.has(:soured)
  expect bends.has(:darkened) and bends.has(:embroidered)
  expect bends.any(bend => bend is :muddled(_)) and bends.any(bend => bend is :blamed(_))
  expect any id in 0..chronicle.memories.size { chronicle.trail(id).size >= 6 }
}

// The same village, but for a great deal that this villager doesn't know. Everybody else has
// another nature and has been privately courted or wronged, two are secretly betrothed, and each of
// `secrets` has been seen by its holder alone. The meddler does know what each single prizes.
fn unbeknown_to(villager: Person, village: Village, secrets: [(Person, Story)]) -> Village {
  var world = copy village, sights = copy secrets
  others = folk.villagers.filter(other => other != villager)
  for other in others {
    world.natures[Int(other)] = village.nature_of(others[(Int(other) + 5) % others.size])
    if villager == village.meddler and other.is_young() {
      world.natures[Int(other)].prizes = village.nature_of(other).prizes
    }

    tone: Tone = if (Int(other) + village.now()) % 2 == 0 { 3 } else { -3 }
    sights.push((other, Story { about: villager, topic: :feeling(other), tone }))
    sights.push((other, Story { about: villager, topic: :deed(:rent), tone }))
  }

  known = village.mind_of(villager).beliefs
  for (holder, told) in sights {
    // Troths, exposures and unmaskings don't happen in private.
    if not others.has(holder) or told.topic is :troth(_) | :lying | :meddling { continue }

    // A listener who has had a story already cuts its teller short, which is the listener's doing.
    could_be_old_news = told.about != villager
      and village.chronicle.are_together(holder, villager)
      and known.any(belief => belief.story.topic == told.topic)
    could_be_slander = villager == village.meddler and told.topic is :deed(_) and told.tone < 0
    if not could_be_old_news
        and not (could_be_slander and village.chronicle.are_together(holder, villager)) {
      world.chronicle.happen(world.chronicle.place_of(holder), told, [holder])
    }
  }

  free = others.filter(other => other.is_young() and village.register.is_free(other))
  if free.get(village.now() % 4) is some(one)
      and free.last_where(other => one.may_marry(other)) is some(other) {
    world.register.betroth(one, other)
    promise = Story { about: one, topic: :troth(other), tone: story.promised }
    for holder in [one, other] {
      world.chronicle.happen(world.chronicle.place_of(holder), promise, [holder])
    }
  }

  world
}

type Act = walked(Place) | did(Story) | told(Person, Story) | confronted(Story) | proposed(Person)

// Where the villager would go next, and what they do with this watch, by the same dice. It stops at
// a question, since the answer is somebody else's, and tells them something new.
fn acts_of(villager: Person, take village: Village, luck: u64) -> List<Act> {
  var rng = random.stream(luck, village.now())
  village.plan_rounds(edit rng)
  var acts: List<Act> = [:walked(village.whereabouts.place_of(villager))]

  first = village.chronicle.memories.size
  village.live(villager, edit rng)
  for memory in village.chronicle.memories[first..] {
    if memory.parent() is some(parent) {
      had = village.chronicle.memories[parent]
      expect had.holder == villager
      if had.story.about == memory.holder { return acts + [:confronted(had.story)] }
      acts.push(:told(memory.holder, memory.story))
    } else if memory.story.topic is :troth(other) {
      return acts + [:proposed(if other == villager { memory.story.about } else { other })]
    } else if memory.holder == villager {
      acts.push(:did(memory.story))
    }
  }

  acts
}

// Tries each of these villagers in both worlds, at every watch of a year, and returns what they
// did.
fn acts_in_both_worlds(
  seed: u64,
  year: Year,
  villagers: [Person],
  secrets: [(Person, Story)],
) -> List<Act> {
  var village = Village.new(seed, year), all_acts = List<Act>()
  while village.now() < calendar.year_end - 1 {
    var begun = copy village
    begun.chronicle.begin_watch(begun.whereabouts)
    for villager in villagers {
      luck = seed +% u64(Int(villager))
      acts = acts_of(villager, begun, luck)
      expect acts_of(villager, unbeknown_to(villager, begun, secrets), luck) == acts
      all_acts.append(acts)
    }

    players.play_one(edit village, :honest)
  }

  all_acts
}

test "nobody's walks, quarrels, gossip or courting are changed by what they don't know" {
  acts = acts_in_both_worlds(each(u64(1), 2, 3), each(Year.all), folk.villagers, [])
  feelings = acts.filter_map(act => if act is :did(told) and told.topic is :feeling(_) {
    told.tone
  } else {
    none
  })

  // The year has to have had quarrels, compliments and declarations, and all the rest.
  expect feelings.has(-1) and feelings.has(1) and feelings.has(2)
  expect acts.any(act => act is :proposed(_)) and acts.any(act => act is :confronted(_))
  expect acts.any(act => act is :told(_, _))
}

test "in any village, no secret changes what a villager does" (
  seed: u64,
  year: Year,
  who: u8,
  secrets: List<(Person, Story)>,
) {
  villager = folk.villagers[who % folk.villagers.size]
  expect not acts_in_both_worlds(seed, year, [villager], secrets).is_empty()
}
