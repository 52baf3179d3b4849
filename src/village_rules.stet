// The terms in which Village.play claims the rules of NOTES.md, in the order of its claims. They
// look like the code on purpose, and must never be merged with it.
part of village

// Rounds

// Whether each villager is where they have just chosen to walk.
spec fn have_all_chosen(whereabouts: Whereabouts) -> Bool {
  every villager in folk.villagers {
    any conduct.destination(walker, _, _) returned place {
      walker.who == villager and whereabouts.place_of(villager) == place
    }
  }
}

// Gossip

// Whether this is the teller's mind in this watch, and it has a cause for the bend.
spec fn is_bent_by(teller: Mind, record: Chronicle, parent: MemoryId, bend: story.Bend) -> Bool {
  record.memories.get(parent) is some(had)
    and had.holder == teller.who
    and teller.now == record.now()
    and gossip.has_cause(teller, had.story, bend)
}

// Whether the bend has its cause in the mind that was last recalled, which is the teller's.
spec fn has_cause_if_bent(record: Chronicle, parent: MemoryId, bend: story.Bend) -> Bool {
  bend is :faithful
    or (last Village.mind_of returned teller and is_bent_by(teller, record, parent, bend))
}

// Whether a villager would be told a story that was already about them.
spec fn is_brought_home(record: Chronicle, parent: MemoryId, listener: Person) -> Bool {
  listener is not :you and record.memories.get(parent)?.story.about == listener
}

// Whether the teller has just chosen to confront the listener with this, if it's about the
// listener.
spec fn is_chosen_if_confronting(record: Chronicle, parent: MemoryId, listener: Person) -> Bool {
  not is_brought_home(record, parent, listener)
    or (last conduct.choose_talk returned :confront(hearsay) and hearsay.id == parent)
}

// Whether she's getting somebody to put this memory to its subject.
spec fn is_had_out(parent: MemoryId, action: Action) -> Bool {
  action is :have_out(_, id) and id == parent
}

// Lies

// Whether this memory came straight from the matchmaker, who had made it up.
spec fn came_of_a_lie(record: Chronicle, id: MemoryId) -> Bool {
  record.memories.get(id)?.source is some(:told(parent, _))
    and record.memories.get(parent)?.source == :invented
}

// Whether an entry of the notebook exposes her only over a story that she made up.
spec fn is_lie_if_exposed(village: Village, entry: Entry) -> Bool {
  if entry is :confrontation(id, :exposed) { came_of_a_lie(village.chronicle, id) } else { true }
}

// Whether she has just been exposed, if this memory came of a lie.
spec fn is_exposed_if_lie(record: Chronicle, id: MemoryId) -> Bool {
  not came_of_a_lie(record, id)
    or (last Village.note(_, entry) returned _ and entry is :confrontation(_, :exposed))
}

// How much more often the chronicle has her caught in a lie than the diary does.
spec fn Village.unnoted_exposures(self) -> Int {
  @chronicle.events.count(event => event.story.topic is :lying)
    - @notes.count(note => note.entry is :confrontation(_, :exposed))
}

// Trust

// Her standing as the screen showed it, which goes by the memories and the time of the last watch.
data Standing { memories: [Memory], watch: Int }

spec fn Standing.trust_of(self, who: Person) -> Int {
  mind.due_trust(@watch, mind.all_learned(@memories, who, @memories.size))
}

// Whether she'd be hearing a story of its own teller, such as a secret or a feeling of theirs.
spec fn tells_of_self(
  record: Chronicle,
  parent: MemoryId,
  listener: Person,
  bend: story.Bend,
) -> Bool {
  listener is :you
    and record.memories.get(parent) is some(had)
    and had.story.bent(bend).about == had.holder
}

// Whether she sees something that isn't in full view.
spec fn is_for_her_ears(onlookers: [Person]) -> Bool {
  onlookers.has(:you) and onlookers != Person.all
}

// Any story of themselves takes all three points.
spec fn is_trusted_if_secret(
  shown: Standing,
  record: Chronicle,
  parent: MemoryId,
  listener: Person,
  bend: story.Bend,
) -> Bool {
  if record.memories.get(parent) is some(had) and tells_of_self(record, parent, listener, bend) {
    shown.trust_of(had.holder) == 3
  } else {
    true
  }
}

// With less than two, she learns their feelings only by what they do in full view.
spec fn is_trusted_if_confession(shown: Standing, told: Story, onlookers: [Person]) -> Bool {
  not is_for_her_ears(onlookers) or shown.trust_of(told.about) >= 2
}

// A wish takes two as well.
spec fn is_trusted_if_wish(shown: Standing, entry: Entry) -> Bool {
  if entry is :wish(who, _) { shown.trust_of(who) >= 2 } else { true }
}

// Doubts

spec fn is_doubt_in(thinker: Mind, subject: Person, id: MemoryId) -> Bool {
  any belief in thinker.beliefs { belief.id == id and mind.is_doubt(thinker, subject, belief) }
}

// Whether a doubt is in the mind that was last recalled, which is that of the one she's asking.
spec fn is_real_if_doubt(village: Village, entry: Entry, action: Action) -> Bool {
  if entry is :doubt(id) {
    village.meddler is not none
      and action is :ask(villager, subject)
      and last Village.mind_of returned speaker
      and speaker.who == villager
      and speaker.now == village.chronicle.now()
      and is_doubt_in(speaker, subject, id)
  } else {
    true
  }
}

// The meddler

// Whether this is a slander in its maker's mouth, with the matchmaker standing by.
spec fn is_slander_before_her(record: Chronicle, parent: MemoryId) -> Bool {
  record.memories.get(parent) is some(had)
    and had.source is :slander
    and record.are_together(had.holder, :you)
}

// Whether she's tracing a slander of theirs, if this story unmasks somebody.
spec fn is_traced_if_unmasked(record: Chronicle, told: Story, action: Action) -> Bool {
  told.topic is not :meddling
    or (action is :trace(_, lead)
      and record.memories.get(lead.id) is some(asked)
      and asked.source is :slander
      and asked.holder == told.about)
}

// Troths

// Whether they have been asked in this watch, and said yes.
spec fn said_yes(asked: Person, suitor: Person, occasion: Occasion) -> Bool {
  any Village.proposal returned put {
    put.asked == asked
      and put.suitor == suitor
      and put.occasion == occasion
      and put.answer.verdict is :yes
  }
}

// Whether both of this person's couple have said yes at the altar in this watch.
spec fn have_vowed(book: Register, person: Person) -> Bool {
  every couple in book.couples {
    if couple.has(person) {
      said_yes(couple.one, couple.other, :altar) and said_yes(couple.other, couple.one, :altar)
    }
  }
}

// Whether this person has given or had a no at the altar in this watch.
spec fn was_refused_at_altar(person: Person) -> Bool {
  any Village.proposal returned put {
    put.occasion is :altar
      and put.answer.verdict is not :yes | :not_yet(_)
      and (put.asked == person or put.suitor == person)
  }
}
