// The record of the year: where everybody was, what happened, and who remembers what.
//
// This is the only module that can make a memory, so its claims hold for the whole game.
import bytes { Bytes }
import ./calendar { Watch }
import ./folk { Person, Place, Whereabouts }
import ./story { Bend, Story }

// Positions in the chronicle's lists, which only grow.
pub type EventId = Size
pub type MemoryId = Size

// Something that really happened.
pub data Event { when: Watch, place: Place, story: Story }

pub type Source =
  | saw(EventId)
  | told(parent: MemoryId, bend: Bend)  // The parent is the teller's own memory.
  | invented                            // by the matchmaker
  | slander                             // made up by the meddler

pub data Memory {
  holder: Person,
  when: Watch,
  story: Story,
  source: Source,
  // When the story's subject denied it to the holder's face.
  denied: Watch? = none,
}

pub type Chronicle {
  // One for each watch so far. The last is the present one.
  pub readonly watches: List<Whereabouts>,
  pub readonly events: List<Event> = [],
  pub readonly memories: List<Memory> = [],
}
  claim 1 <= @watches.size <= calendar.year_end
  claim every id in 0..@memories.size { is_accounted_for(@watches, @events, @memories, id) }

  // The matchmaker bends nothing, and nor does anybody who confronts a villager.
  claim every memory in @memories {
    if memory.source is :told(parent, bend) and @memories.get(parent) is some(had) {
      bend is :faithful or may_bend(had, memory.holder)
    }
  }

  // Whatever she saw somebody do, they remember too. That's why they never deny it.
  // allow(slow-guard): a year has a few thousand memories, and few of them are her own sights.
  claim every memory in @memories {
    if memory.holder is :you and memory.source is :saw(_) {
      @memories.any(other => other.holder == memory.story.about and other.source == memory.source)
    }
  }

  // She's never caught in a lie unless she has made something up.
  // allow(slow-guard): she's caught a few dozen times at most.
  claim every event in @events {
    if event.story.topic is :lying { @memories.any(memory => memory.source is :invented) }
  }

  // Nobody is unmasked unless they have made something up.
  // allow(slow-guard): it takes a watch to unmask somebody.
  claim every event in @events {
    if event.story.topic is :meddling {
      @memories.any(memory => memory.source is :slander and memory.holder == event.story.about)
    }
  }

  // The past is never rewritten, and nothing is forgotten. A memory can only be marked as denied.
  claim every method {
    @watches.starts_with(old @watches)
      and @events.starts_with(old @events)
      and @memories.size >= (old @memories).size
      and every id, was in old @memories {
        @memories[id] == Memory { ..was, denied: @memories[id].denied }
      }
  }

  // Only `invent` makes a lie of hers, and only `slander` makes one of the meddler's.
  claim every method except [invent] {
    every id in (old @memories).size..@memories.size { @memories[id].source is not :invented }
  }

  claim every method except [slander] {
    every id in (old @memories).size..@memories.size { @memories[id].source is not :slander }
  }

pub Chronicle is Bytes

fn were_together(watches: [Whereabouts], when: Watch, one: Person, other: Person) -> Bool {
  when < watches.size and watches[when].places[Int(one)] == watches[when].places[Int(other)]
}

// Whether a memory has an honest pedigree. Only claims use this, and loading a saved game.
fn is_accounted_for(watches: [Whereabouts], events: [Event], memories: [Memory], id: Size) -> Bool {
  if id >= memories.size { return false }
  memory = memories[id]
  if memory.when >= watches.size { return false }
  if memory.denied is some(when)
      and not were_together(watches, when, memory.holder, memory.story.about) {
    return false
  }

  match memory.source {
    :saw(event) => event < events.size
      and events[event].when == memory.when
      and events[event].place == watches[memory.when].places[Int(memory.holder)]
      and events[event].story == memory.story
    :told(parent, bend) => parent < id
      and memories[parent].when <= memory.when
      and memories[parent].holder != memory.holder
      and were_together(watches, memory.when, memories[parent].holder, memory.holder)
      and memories[parent].story.bent(bend) == memory.story
    :invented => memory.holder is :you
    :slander => folk.elders.has(memory.holder)
  }
}

// Whether a teller who has this memory can ever bend it for this listener. Only claims use this,
// and loading a saved game.
pub fn may_bend(had: Memory, listener: Person) -> Bool {
  had.holder is not :you and (listener is :you or had.story.about != listener)
}

pub fn Chronicle.new(first: Whereabouts) -> Chronicle { Chronicle { watches: [first] } }

pub fn Chronicle.now(self) -> Watch { @watches.size - 1 }

// Where somebody is now.
pub fn Chronicle.place_of(self, person: Person) -> Place { @watches[@now()].place_of(person) }

// Everybody who is where this person is now, including them.
pub fn Chronicle.company_of(self, person: Person) -> List<Person> {
  @watches[@now()].people_at(@place_of(person))
}

pub fn Chronicle.are_together(self, one: Person, other: Person) -> Bool {
  @place_of(one) == @place_of(other)
}

pub fn Chronicle.begin_watch(edit self, whereabouts: Whereabouts) {
  require @watches.size < calendar.year_end

  @watches.push(whereabouts)
}

// Records something that happens now. Only those of `onlookers` who are at the place can see it.
pub fn Chronicle.happen(edit self, place: Place, story: Story, onlookers: [Person]) {
  proved require if onlookers.has(:you) {
    onlookers.has(story.about) and @place_of(story.about) == place
  }

  proved require if story.topic is :lying { @memories.any(memory => memory.source is :invented) }
  proved require if story.topic is :meddling {
    @memories.any(memory => memory.source is :slander and memory.holder == story.about)
  }

  witnesses = onlookers.filter(holder => @place_of(holder) == place)
  sights =
    witnesses.map(holder => Memory { holder, when: @now(), story, source: :saw(@events.size) })
  @events.push(Event { when: @now(), place, story })
  @memories.append(sights)
}

// The holder of `parent` tells it to somebody who is with them. Returns the listener's new memory.
pub fn Chronicle.tell(edit self, parent: MemoryId, listener: Person, bend: Bend) -> MemoryId {
  require parent < @memories.size and @memories[parent].holder != listener
  require @are_together(@memories[parent].holder, listener)
  proved require bend is :faithful
    or (@memories.get(parent) is some(had) and may_bend(had, listener))

  story = @memories[parent].story.bent(bend)
  @memories.push(Memory { holder: listener, when: @now(), story, source: :told(parent, bend) })
  @memories.size - 1
}

// The matchmaker makes something up.
pub fn Chronicle.invent(edit self, story: Story) -> MemoryId {
  @memories.push(Memory { holder: :you, when: @now(), story, source: :invented })
  @memories.size - 1
}

// The meddler makes something up.
pub fn Chronicle.slander(edit self, meddler: Person, story: Story) -> MemoryId {
  require folk.elders.has(meddler)

  @memories.push(Memory { holder: meddler, when: @now(), story, source: :slander })
  @memories.size - 1
}

// The subject of this memory denies it to its holder.
pub fn Chronicle.deny(edit self, id: MemoryId) {
  require id < @memories.size and @are_together(@memories[id].holder, @memories[id].story.about)

  @memories[id].denied = @now()
}

pub fn Memory.parent(self) -> MemoryId? {
  if @source is :told(parent, _) { parent } else { none }
}

// Whether this memory came straight from the matchmaker, who had made it up.
pub fn Chronicle.is_lie(self, id: MemoryId) -> Bool {
  @memories[id].parent() is some(parent) and @memories[parent].source is :invented
}

// Whether a villager came by this memory by being asked if it's true. That's the only reason to
// bring somebody a story that was already about them, though a bend can make it so in the telling,
// and the matchmaker can overhear talk of herself.
pub fn Chronicle.is_confrontation(self, id: MemoryId) -> Bool {
  hearer = @memories[id].holder
  hearer is not :you
    and @memories[id].parent() is some(parent)
    and @memories[parent].story.about == hearer
}

// The memories by which a story reached this one, from it back to a witness or to whoever made
// it up.
pub fn Chronicle.trail(self, id: MemoryId) -> List<MemoryId> {
  require id < @memories.size
  claim terminates
  claim result.size > 0 and result[0] == id
  claim every step in result { step < @memories.size }
  claim every at in 1..result.size { @memories[result[at - 1]].parent() == result[at] }
  claim @memories[result[result.size - 1]].source is :saw(_) | :invented | :slander

  var trail: List<MemoryId> = [id], last = id
  while @memories[last].parent() is some(parent) {
    invariant trail.size > 0 and trail[0] == id and trail[trail.size - 1] == last
    decreases last

    trail.push(parent)
    last = parent
  }

  trail
}
