// What one villager believes, and how much each belief counts with them.
//
// A villager's every decision is a function of their Mind, which holds nothing of anybody else's.
part mind_rules

import ./calendar { Watch }
import ./chronicle { Chronicle, Memory, MemoryId }
import ./folk { Person, Virtue }
import ./story { Story }

// `is_sworn` means that the teller claimed to know it at first hand. Only the meddler has anything
// that's `made_up`.
pub type Basis = seen | heard(teller: Person, is_sworn: Bool) | made_up

// A memory as its holder knows it. They can't tell who had it before the teller, or how it bent.
pub data Belief { id: MemoryId, story: Story, when: Watch, basis: Basis, is_denied: Bool = false }

// How firmly something is believed.
pub const full_credence = 3
pub type Credence = Int where 0 <= it <= full_credence

// A belief loses a point of credence each time this many watches go by.
pub const fading_time = calendar.watches_per_season

pub type Mind {
  pub readonly who: Person,
  pub readonly prizes: Virtue,
  pub readonly now: Watch,
  pub readonly beliefs: List<Belief>,
  // Those of them that they made up.
  pub readonly slanders: List<Belief>,
  // Which of their beliefs they have passed on, and to whom.
  told: List<(MemoryId, Person)>,
  // In each Person's word, by their position.
  faith: List<Credence>,
}
  claim @slanders == @beliefs.filter(belief => belief.basis is :made_up)
  claim @faith.size == folk.head_count
  claim every teller: Person {
    @faith[Int(teller)] == due_faith(teller, @who, @now, @beliefs)
  }

pub fn Mind.new(
  who: Person,
  prizes: Virtue,
  now: Watch,
  take beliefs: List<Belief>,
  take told: List<(MemoryId, Person)> = [],
) -> Mind {
  faith = Person.all.map(teller => faith_in(teller, who, now, beliefs))
  slanders = beliefs.filter(belief => belief.basis is :made_up)
  Mind { who, prizes, now, beliefs, slanders, told, faith }
}

pub fn recall(record: Chronicle, who: Person, prizes: Virtue) -> Mind {
  claim result.who == who and result.prizes == prizes and result.now == record.now()
  claim every belief in result.beliefs { is_own(record, who, belief) }
  claim every id, memory in record.memories {
    if memory.holder == who { result.beliefs.has(as_believed(record.memories, id)) }
  }

  claim result.beliefs.size == record.memories.count(memory => memory.holder == who)
  claim result.beliefs == all_learned(record.memories, who, record.memories.size)
  claim result.told == all_passed_on(record.memories, who, record.memories.size)

  var beliefs = List<Belief>(), told = List<(MemoryId, Person)>()
  for id, memory in record.memories {
    invariant beliefs == all_learned(record.memories, who, id)
    invariant told == all_passed_on(record.memories, who, id)

    if memory.holder == who { beliefs.push(belief_in(record, id)) }
    if memory.parent() is some(parent) and record.memories[parent].holder == who {
      told.push((parent, memory.holder))
    }
  }

  Mind.new(who, prizes, record.now(), beliefs, told)
}

pub fn belief_in(record: Chronicle, id: MemoryId) -> Belief {
  memory: Memory = record.memories[id]
  basis: Basis = match memory.parent() {
    some(parent) => :heard(record.memories[parent].holder, record.memories[parent].parent() is none)
    none => if memory.source is :slander { :made_up } else { :seen }
  }

  Belief { id, story: memory.story, when: memory.when, basis, is_denied: memory.denied is not none }
}

pub fn Belief.teller(self) -> Person? {
  if @basis is :heard(teller, _) { teller } else { none }
}

// Whether it's a wrong that was done to this person's face.
pub fn Belief.is_grudge_of(self, who: Person) -> Bool {
  @basis is :seen and @story.other() == who and @story.tone < 0
}

fn faith_in(teller: Person, who: Person, now: Watch, beliefs: [Belief]) -> Credence {
  claim result == due_faith(teller, who, now, beliefs)

  if teller is :you { return faith_in_matchmaker(now, beliefs) }
  if is_discredited(teller, now, beliefs) { return 0 }
  if beliefs.any(belief => belief.story.about == teller and belief.is_grudge_of(who)) { return 1 }
  if teller.is_kin(who) { 3 } else { 2 }
}

// Whether they have seen this villager unmasked, or heard of it less than a season before this
// watch.
fn is_discredited(teller: Person, when: Watch, beliefs: [Belief]) -> Bool {
  claim result == any belief in beliefs { discredits(belief, teller, when) }

  beliefs.any(
    belief => belief.story.topic is :meddling
      and belief.story.about == teller
      and belief.story.tone <= -2
      and teller is not :you
      and (belief.basis is :seen or when - belief.when < fading_time)
  )
}

// Whether they had it from somebody that they know for the meddler.
pub fn Mind.is_from_meddler(self, belief: Belief) -> Bool {
  belief.teller() is some(teller) and teller is not :you and @faith[Int(teller)] == 0
}

// What a lie costs. Each one that they saw exposed takes two points for a season and one for good,
// and talk of a lie takes one more for a season, if it's news to them, and isn't from somebody
// that they already knew for the meddler.
fn faith_in_matchmaker(now: Watch, beliefs: [Belief]) -> Credence {
  claim result == due_trust(now, beliefs)

  var points_lost = 0, has_heard_news = false
  for done, belief in beliefs {
    invariant has_heard_news == any at in 0..done { costs_trust(beliefs, at, now) }

    if not belief.shows_her_lying() { continue }
    is_recent = now - belief.when < fading_time
    if belief.basis is :seen {
      points_lost += if is_recent { 2 } else { 1 }
    } else if is_recent and not has_seen_lately(belief.when, beliefs) {
      is_ignored =
        belief.teller() is some(teller) and is_discredited(teller, belief.when, beliefs[..done])
      if not is_ignored { has_heard_news = true }
    }
  }

  if has_heard_news { points_lost += 1 }
  max(full_credence - points_lost, 0)
}

// A story that has been softened doesn't.
fn Belief.shows_her_lying(self) -> Bool { @story.topic is :lying and @story.tone <= -2 }

// Whether they saw her caught less than a season before this watch, or have since.
fn has_seen_lately(when: Watch, beliefs: [Belief]) -> Bool {
  beliefs.any(
    belief => belief.shows_her_lying()
      and belief.basis is :seen
      and when - belief.when < fading_time
  )
}

// It applies to everything that the matchmaker has ever told them, so one lie taints the rest.
pub fn Mind.trust(self) -> Credence {
  claim result == due_trust(@now, @beliefs)

  @faith[Int(Person.you)]
}

// The trust at which they open their hearts to the matchmaker.
pub const open_hearted = 2

// The trust that decides what they'll confide in the watch that's being played. Trust can mend as a
// watch begins, so this goes by the one before, which is what the screen showed her.
pub fn Mind.shown_trust(self) -> Credence {
  require @now > 0
  claim result == due_trust(@now - 1, @beliefs)

  faith_in_matchmaker(@now - 1, @beliefs)
}

pub fn Mind.age_of(self, belief: Belief) -> Size { max(@now - belief.when, 0) }

// Hearsay fades to nothing, what was seen never quite does, and a grudge doesn't fade at all.
pub fn Mind.credence(self, belief: Belief) -> Credence {
  claim result == due_credence(self, belief)

  if belief.is_denied { return 0 }
  if belief.is_grudge_of(@who) { return full_credence }
  faded = @age_of(belief) / fading_time
  match belief.basis {
    :seen => max(full_credence - faded, 1)
    :heard(_, _) if @is_own_slander(belief.story) => 0
    :heard(teller, _) => max(@faith[Int(teller)] - faded, 0)
    :made_up => 0
  }
}

// They know it when it comes back to them, even if it's milder or worse.
fn Mind.is_own_slander(self, told: Story) -> Bool {
  told.tone < 0
    and @slanders.any(
      slander => slander.story.about == told.about and slander.story.topic == told.topic
    )
}

// How much such a story matters to them. It's negative if they're jealous of it.
fn Mind.care(self, told: Story) -> Int {
  match told.topic {
    :deed(tale) => if tale.virtue == @prizes { 3 } else { 1 }
    :lying => 2
    :meddling => 0
    :troth(_) if told.is_not_yet() => 0
    :feeling(other) | :troth(other) if other == @who => 2
    :feeling(other) if told.tone < 0 => if other.is_kin(@who) { 1 } else { 0 }
    :feeling(_) => if told.tone >= 2 and @who.may_marry(told.about) { -1 } else { 0 }
    :troth(_) => if told.is_jilting() { 1 } else { 0 }
  }
}

// Whether it's a promise to them that either of the two has since broken. They'd have seen a new
// promise for themselves, so any talk of one is of the old.
//
// This decides what the promise counts for with the one that it was made to. So it goes by their
// own eyes, and a broken one stays broken even if the two make it up. Whether a promise is still
// news is another question, which gossip.is_stale_promise answers.
fn Mind.saw_broken(self, promise: Belief) -> Bool {
  promise.story.is_promise()
    and promise.story.other() == @who
    and @beliefs.any(
      jilting => jilting.basis is :seen
        and jilting.story.is_jilting()
        and jilting.story.troth_with(@who) == promise.story.about
        and (jilting.when >= promise.when or promise.basis is not :seen)
    )
}

// What a belief does for its subject in this villager's eyes.
pub fn Mind.weigh(self, belief: Belief) -> Int {
  claim result == due_weight(self, belief)
  claim -27 <= result <= 27

  // What was denied to their face counts for nothing, and a wrong done to it is never outlived.
  claim if belief.is_denied { result == 0 }
  claim if is_wrong_to(@who, belief) and not belief.is_denied { result <= -6 }

  // Ill talk never helps its subject, and a good deed never harms its doer.
  claim if belief.story.tone < 0 { result <= 0 }
  claim if belief.story.tone > 0 and belief.story.topic is :deed(_) { result >= 0 }

  if @saw_broken(belief) { return 0 }
  belief.story.tone * @care(belief.story) * @credence(belief)
}

pub fn Mind.has_told(self, belief: Belief, listener: Person) -> Bool {
  @told.has((belief.id, listener))
}

// Whether it's hearsay of a deed or a feeling, which they still believe and haven't put to its
// subject. An answer settles the story whoever else tells it, but a denied one can be told afresh.
pub fn Mind.is_unsettled(self, belief: Belief) -> Bool {
  claim result == due_unsettled(self, belief)

  belief.basis is :heard(_, _)
    and belief.story.topic is :deed(_) | :feeling(_)
    and @credence(belief) > 0
    and not @beliefs.any(
      other => other.story == belief.story
        and not other.is_denied
        and @has_told(other, belief.story.about)
    )
}
