// NOTES.md's rules on what a villager knows and how much it counts, for the claims to judge the
// code by. They spell out their numbers, and share no helper with it.
part of mind

spec fn is_wrong_to(who: Person, belief: Belief) -> Bool {
  belief.basis is :seen
    and belief.story.tone < 0
    and belief.story.topic is :feeling(other) | :troth(other)
    and other == who
}

spec fn is_scandal(belief: Belief) -> Bool {
  belief.story.topic is :lying and belief.story.tone <= -2
}

// Whether it's talk of her lying, heard nine days or more after every time that they saw her
// caught.
spec fn is_news(talk: Belief, beliefs: [Belief]) -> Bool {
  is_scandal(talk) and talk.basis is not :seen and every sight in beliefs {
    if is_scandal(sight) and sight.basis is :seen { talk.when - sight.when >= 27 }
  }
}

// Whether this belief takes all credit from that villager's word, during the watch `now`.
spec fn discredits(belief: Belief, teller: Person, now: Int) -> Bool {
  teller is not :you
    and belief.story.about == teller
    and belief.story.topic is :meddling
    and belief.story.tone <= -2
    and (belief.basis is :seen or now - belief.when < 27)
}

// Whether the belief at this position is news of her lying from the last nine days, whose teller
// had credit as they told it.
spec fn costs_trust(beliefs: [Belief], at: Int, now: Int) -> Bool {
  talk = beliefs.get(at) else return false
  is_news(talk, beliefs) and now - talk.when < 27 and every earlier in 0..at {
    if talk.basis is :heard(teller, _) { not discredits(beliefs[earlier], teller, talk.when) }
  }
}

// In the matchmaker, during the watch `now`.
pub spec fn due_trust(now: Int, beliefs: [Belief]) -> Int {
  seen = beliefs.count(belief => is_scandal(belief) and belief.basis is :seen)
  seen_lately =
    beliefs.count(belief => is_scandal(belief) and belief.basis is :seen and now - belief.when < 27)
  heard_lately = any at in 0..beliefs.size { costs_trust(beliefs, at, now) }

  max(3 - seen - seen_lately - if heard_lately { 1 } else { 0 }, 0)
}

spec fn due_faith(teller: Person, who: Person, now: Int, beliefs: [Belief]) -> Int {
  if teller is :you { return due_trust(now, beliefs) }
  if any belief in beliefs { discredits(belief, teller, now) } { return 0 }
  if any belief in beliefs { belief.story.about == teller and is_wrong_to(who, belief) } {
    return 1
  }

  if teller.home == who.home { 3 } else { 2 }
}

// Whether they made it up, or it's talk of the same ill deed as one that they did.
spec fn is_known_for_slander(belief: Belief, beliefs: [Belief]) -> Bool {
  belief.basis is :made_up
    or (belief.basis is :heard(_, _) and belief.story.tone < 0 and any own in beliefs {
      own.basis is :made_up
        and own.story.about == belief.story.about
        and own.story.topic == belief.story.topic
    })
}

spec fn due_credence(thinker: Mind, belief: Belief) -> Int {
  lost = max(thinker.now - belief.when, 0) / 27
  if belief.is_denied or is_known_for_slander(belief, thinker.beliefs) { return 0 }
  if is_wrong_to(thinker.who, belief) { return 3 }
  :heard(teller, _) = belief.basis else return max(3 - lost, 1)
  max(due_faith(teller, thinker.who, thinker.now, thinker.beliefs) - lost, 0)
}

spec fn due_care(thinker: Mind, told: Story) -> Int {
  who = thinker.who
  could_wed = Int(who) < 8 and Int(told.about) < 8 and who.home != told.about.home
  match told.topic {
    :deed(tale) if tale.virtue == thinker.prizes => 3
    :troth(_) if told.tone == 1 => 0
    :feeling(other) | :troth(other) if other == who => 2
    :lying => 2
    :deed(_) => 1
    :troth(_) if told.tone == -2 => 1
    :feeling(other) if told.tone < 0 and other.home == who.home => 1
    :feeling(_) if told.tone >= 2 and could_wed => -1
    else => 0
  }
}

// Whether it's word of a promise to them that they saw broken, by either of the two. Only seeing a
// promise made after that shows that it's a new one.
pub spec fn is_known_broken(thinker: Mind, promise: Belief) -> Bool {
  (who, suitor) = (thinker.who, promise.story.about)
  promise.story == Story { about: suitor, topic: :troth(who), tone: 2 }
    and any jilting in thinker.beliefs {
      jilting.basis is :seen
        and (jilting.story == Story { about: suitor, topic: :troth(who), tone: -2 }
          or jilting.story == Story { about: who, topic: :troth(suitor), tone: -2 })
        and not (promise.basis is :seen and promise.when > jilting.when)
    }
}

spec fn due_weight(thinker: Mind, belief: Belief) -> Int {
  if is_known_broken(thinker, belief) { return 0 }
  belief.story.tone * due_care(thinker, belief.story) * due_credence(thinker, belief)
}

spec fn due_unsettled(thinker: Mind, belief: Belief) -> Bool {
  belief.basis is :heard(_, _)
    and belief.story.topic is :deed(_) | :feeling(_)
    and due_credence(thinker, belief) > 0
    and every other in thinker.beliefs {
      if other.story == belief.story and thinker.told.has((other.id, belief.story.about)) {
        other.is_denied
      }
    }
}

// Whether it's hearsay that the suitor fails in the virtue that they prize, which they still
// believe and haven't put to the suitor.
pub spec fn is_doubt(thinker: Mind, suitor: Person, belief: Belief) -> Bool {
  belief.story.about == suitor
    and belief.story.tone < 0
    and belief.story.topic is :deed(tale)
    and tale.virtue == thinker.prizes
    and due_unsettled(thinker, belief)
}

pub spec fn has_doubt(thinker: Mind, suitor: Person) -> Bool {
  any belief in thinker.beliefs { is_doubt(thinker, suitor, belief) }
}

// With no fresh news, time only ever mends their trust in the matchmaker.
pub proof fn trust_only_mends(beliefs: [Belief], earlier: Watch, later: Watch) {
  require earlier <= later

  claim due_trust(earlier, beliefs) <= due_trust(later, beliefs)
}

// Nothing that they see or hear ever wins her trust back, and no talk takes more than a point.
pub proof fn news_never_mends_trust(beliefs: [Belief], news: Belief) {
  claim due_trust(news.when, beliefs + [news]) <= due_trust(news.when, beliefs)
  claim if news.basis is not :seen {
    due_trust(news.when, beliefs + [news]) >= due_trust(news.when, beliefs) - 1
  }
}

// Whether this belief is one of that person's own memories, as it was seen or told.
pub spec fn is_own(record: Chronicle, who: Person, belief: Belief) -> Bool {
  belief.id < record.memories.size
    and record.memories[belief.id].holder == who
    and belief == as_believed(record.memories, belief.id)
}

// What its holder knows of a memory. It's sworn if the teller saw it or made it up.
spec fn as_believed(memories: [Memory], id: MemoryId) -> Belief {
  memory = memories[id]
  basis: Basis = if memory.source is :told(parent, _) and memories.get(parent) is some(tellers) {
    :heard(tellers.holder, tellers.source is not :told(_, _))
  } else if memory.source is :slander {
    :made_up
  } else {
    :seen
  }

  Belief { id, story: memory.story, when: memory.when, basis, is_denied: memory.denied is not none }
}

// What this person learned by the memory at this position. It's nothing unless they hold it.
spec fn learned_at(memories: [Memory], who: Person, id: MemoryId) -> Belief? {
  if id < memories.size and memories[id].holder == who { as_believed(memories, id) } else { none }
}

// What they passed on by it, and to whom. It's nothing unless they were its teller.
spec fn passed_on_at(memories: [Memory], who: Person, id: MemoryId) -> (MemoryId, Person)? {
  memory = try memories.get(id)
  :told(parent, _) = memory.source else return none
  if memories.get(parent)?.holder == who { (parent, memory.holder) } else { none }
}

// Those two, over the first `size` positions.
pub spec fn all_learned(memories: [Memory], who: Person, size: Size) -> [Belief] {
  if size == 0 { return [] }
  earlier = all_learned(memories, who, size - 1)
  if learned_at(memories, who, size - 1) is some(belief) { earlier + [belief] } else { earlier }
}

spec fn all_passed_on(memories: [Memory], who: Person, size: Size) -> [(MemoryId, Person)] {
  if size == 0 { return [] }
  earlier = all_passed_on(memories, who, size - 1)
  if passed_on_at(memories, who, size - 1) is some(telling) { earlier + [telling] } else { earlier }
}

// Whether this person learned and passed on the same things in both. All else may differ: what
// happened, where anybody stood, what others remember, and how a story came to their teller.
spec fn look_alike(one: [Memory], other: [Memory], who: Person) -> Bool {
  every id: MemoryId {
    learned_at(one, who, id) == learned_at(other, who, id)
      and passed_on_at(one, who, id) == passed_on_at(other, who, id)
  }
}

// A mind is untouched by what its owner doesn't know, and so is all that's decided from it.
pub proof fn the_unknown_changes_no_mind(
  one: Chronicle,
  other: Chronicle,
  who: Person,
  prizes: Virtue,
) {
  require one.now() == other.now() and look_alike(one.memories, other.memories, who)
  claim recall(one, who, prizes) == recall(other, who, prizes)

  alike_throughout(one.memories, other.memories, who, one.memories.size, other.memories.size)
}

proof fn alike_throughout(
  one: [Memory],
  other: [Memory],
  who: Person,
  size: Size,
  other_size: Size,
) {
  require look_alike(one, other, who)
  require size == other_size
    or (size >= one.size and other_size > size)
    or (other_size >= other.size and size > other_size)
  claim all_learned(one, who, size) == all_learned(other, who, other_size)
  claim all_passed_on(one, who, size) == all_passed_on(other, who, other_size)
  decreases size + other_size

  if size > other_size {
    alike_throughout(one, other, who, size - 1, other_size)
  } else if other_size > size {
    alike_throughout(one, other, who, size, other_size - 1)
  } else if size > 0 {
    alike_throughout(one, other, who, size - 1, size - 1)
  }
}
