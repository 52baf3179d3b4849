// The terms in which Village.play and its helpers claim the rules of NOTES.md. A helper repeats one
// of play's claims where that keeps the proof short.
part of village

// Whether it's a villager's mind in this watch, with nothing but their own memories.
spec fn Village.is_mind_now(self, thinker: Mind) -> Bool {
  thinker.who is not :you
    and thinker.now == @chronicle.now()
    and every belief in thinker.beliefs { mind.is_own(@chronicle, thinker.who, belief) }
}

spec fn is_bent_by(teller: Mind, record: Chronicle, parent: MemoryId, bend: story.Bend) -> Bool {
  record.memories.get(parent) is some(had)
    and had.holder == teller.who
    and teller.now == record.now()
    and gossip.has_cause(teller, had.story, bend)
}

// Whether the bend has its cause in the mind that was last recalled, which is the teller's.
spec fn is_caused(record: Chronicle, parent: MemoryId, bend: story.Bend) -> Bool {
  bend is :faithful
    or (last Village.mind_of returned teller and is_bent_by(teller, record, parent, bend))
}

spec fn came_of_a_lie(record: Chronicle, id: MemoryId) -> Bool {
  record.memories.get(id)?.source is some(:told(parent, _))
    and record.memories.get(parent)?.source == :invented
}

// Whether an entry of the notebook exposes her only over a story that she made up.
spec fn is_fair(village: Village, entry: Entry) -> Bool {
  if entry is :confrontation(id, :exposed) { came_of_a_lie(village.chronicle, id) } else { true }
}

// Whether she has just been exposed, if this memory came of a lie.
spec fn is_exposed_if_lie(record: Chronicle, id: MemoryId) -> Bool {
  not came_of_a_lie(record, id)
    or (last Village.note(_, entry) returned _ and entry is :confrontation(_, :exposed))
}

// How much more often the chronicle has her caught in a lie than the diary does.
spec fn Village.unnoted_exposures(self) -> Int {
  @chronicle.events.count(event => event.story.topic is :lying)
    - @notes.count(note => note.entry is :confrontation(_, :exposed))
}

// This villager's trust in her, with these memories, in the watch `now`.
spec fn trust_of(memories: [Memory], who: Person, now: Int) -> Int {
  mind.due_trust(now, mind.all_learned(memories, who, memories.size))
}

spec fn is_open_hearted(memories: [Memory], who: Person, now: Int) -> Bool {
  trust_of(memories, who, now) >= 2
}

// In the watch before the one that has just begun, which is what the screen showed.
spec fn Village.trust_shown_by(self, villager: Person) -> Int {
  trust_of(@chronicle.memories, villager, @chronicle.now() - 1)
}

spec fn Village.was_open_hearted(self, villager: Person) -> Bool { @trust_shown_by(villager) >= 2 }

// Whether she'd be hearing a story of its own teller. A secret is one.
spec fn tells_of_self(had: Memory, listener: Person, bend: story.Bend) -> Bool {
  listener is :you and had.story.bent(bend).about == had.holder
}

// Whether she'd be hearing of the teller's own feelings.
spec fn bares_heart(had: Memory, listener: Person, bend: story.Bend) -> Bool {
  had.story.topic is :feeling(_) and tells_of_self(had, listener, bend)
}

// Whether a villager would be told a story that was already about them.
spec fn is_brought_home(record: Chronicle, parent: MemoryId, listener: Person) -> Bool {
  listener is not :you and record.memories.get(parent)?.story.about == listener
}

spec fn is_asked_if_own(record: Chronicle, parent: MemoryId, listener: Person) -> Bool {
  not is_brought_home(record, parent, listener)
    or (last conduct.choose_talk returned :confront(hearsay) and hearsay.id == parent)
}

// Whether they have been asked in this watch, and said yes.
spec fn said_yes(asked: Person, suitor: Person, occasion: Occasion) -> Bool {
  any Village.proposal returned put {
    put.asked == asked
      and put.suitor == suitor
      and put.occasion == occasion
      and put.answer.verdict is :yes
  }
}

spec fn have_vowed(book: Register, person: Person) -> Bool {
  every couple in book.couples {
    if couple.has(person) {
      said_yes(couple.one, couple.other, :altar) and said_yes(couple.other, couple.one, :altar)
    }
  }
}

// Whether this person has given or had a no at the altar in this watch.
spec fn was_refused_at_altar(person: Person) -> Bool {
  any Village.proposal returned put {
    put.occasion is :altar
      and put.answer.verdict is not :yes | :not_yet(_)
      and (put.asked == person or put.suitor == person)
  }
}

// Whether this is a slander in its maker's mouth, with the matchmaker standing by.
spec fn is_slander_before_her(record: Chronicle, parent: MemoryId) -> Bool {
  record.memories.get(parent) is some(had)
    and had.source is :slander
    and record.are_together(had.holder, :you)
}

spec fn is_unmasked_justly(record: Chronicle, told: Story, action: Action) -> Bool {
  told.topic is not :meddling
    or (action is :trace(_, lead)
      and record.memories.get(lead.id) is some(asked)
      and asked.source is :slander
      and asked.holder == told.about)
}

spec fn is_doubt_in(thinker: Mind, subject: Person, id: MemoryId) -> Bool {
  any belief in thinker.beliefs { belief.id == id and mind.is_doubt(thinker, subject, belief) }
}

// Whether a doubt is in the mind that was last recalled, which is that of the one she's asking.
spec fn is_real_if_doubt(village: Village, entry: Entry, action: Action) -> Bool {
  if entry is :doubt(id) {
    village.meddler is not none
      and action is :ask(villager, subject)
      and last Village.mind_of returned speaker
      and speaker.who == villager
      and speaker.now == village.chronicle.now()
      and is_doubt_in(speaker, subject, id)
  } else {
    true
  }
}
