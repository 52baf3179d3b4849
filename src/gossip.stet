// What a villager chooses to pass on, how they bend it, and what they'll own up to.
import ./calendar
import ./courtship
import ./folk { Person }
import ./mind { Belief, Mind }
import ./opinion { liking }
import ./story { Bend, Story }

// How long a story stays worth repeating.
pub const news_time = 4 * calendar.watches_per_day

// A throw of the dice, in percent.
pub type Roll = Int where 0 <= it < 100

// Nobody spreads tales of themselves, or tells somebody what they must know better.
fn suits_listener(teller: Mind, belief: Belief, listener: Person) -> Bool {
  if belief.story.about == teller.who or belief.story.about == listener { return false }
  if belief.story.topic is :troth(other) and other == listener { return false }
  belief.teller() != listener and not teller.has_told(belief, listener)
}

// Whether it's a promise between two people that the teller doesn't think are pledged now.
//
// This decides what's worth telling, which only has to be true today. So it covers anybody's
// promise, takes a neighbor's word for the jilting, and is undone if the two make it up.
// Mind.saw_broken decides what a promise counts for, and differs in all three.
fn is_stale_promise(teller: Mind, told: Story) -> Bool {
  told.is_promise() and courtship.partner_of(teller, told.about) != told.other()
}

// Bad news travels faster than good, and a scandal fastest.
pub fn relish(told: Story) -> Int {
  told.tone.abs() + if told.topic is :lying | :meddling { 4 } else if told.tone < 0 { 1 } else { 0 }
}

// What they could tell this listener, the juiciest first.
pub fn news_for(teller: Mind, listener: Person) -> List<Belief> {
  claim every belief in result { teller.beliefs.has(belief) }

  claim every belief in result {
    belief.story.about != teller.who and belief.basis is not :made_up
  }

  // Chronicle.is_confrontation relies on this.
  claim every belief in result { belief.story.about != listener }

  var news = teller.beliefs.filter(
    belief => teller.age_of(belief) < news_time
      and teller.credence(belief) > 0
      and suits_listener(teller, belief, listener)
      and not is_stale_promise(teller, belief.story)
  )
  news.sort_by(belief => (-relish(belief.story), -belief.when))
  news
}

// People stand by their kin unless they're given good cause not to.
pub fn fondness(teller: Mind, subject: Person) -> Int {
  liking(teller, subject) + if subject.is_kin(teller.who) { opinion.warm } else { 0 }
}

// Whether what a family tree says of this bend is true of the teller. Only claims use this.
pub fn has_cause(teller: Mind, told: Story, bend: Bend) -> Bool {
  feeling = fondness(teller, told.about)
  is_neutral = -6 < feeling < 10
  match bend {
    :faithful => true
    :softened => feeling >= 10
    :soured => feeling <= -6
    :darkened => is_neutral and teller.who.tongue is :sharp
    :embroidered => is_neutral and teller.who.tongue is :tall
    :muddled(other) => is_neutral and teller.who.tongue is :woolly and other.is_kin(told.about)
    :blamed(enemy) => feeling >= 10 and told.tone < 0 and fondness(teller, enemy) <= -6
  }
}

// How this teller will bend the story.
pub fn choose_bend(teller: Mind, told: Story, roll: Roll) -> Bend {
  claim result is :faithful or has_cause(teller, told, result)

  // Nobody pins a story on themselves, so gossip never turns into a confession.
  claim if told.about != teller.who { told.bent(result).about != teller.who }

  // A friend's story gets no worse, and only an ill one is ever pinned on somebody else.
  claim if fondness(teller, told.about) >= opinion.warm {
    told.bent(result).tone >= told.tone and (told.bent(result).about == told.about or told.tone < 0)
  }

  // An enemy's story gets no better, and stays theirs.
  claim if fondness(teller, told.about) <= opinion.cool {
    told.bent(result).tone <= told.tone and told.bent(result).about == told.about
  }

  // Who is promised to whom is too well known to be worth twisting.
  if told.topic is :troth(_) { return :faithful }

  feeling = fondness(teller, told.about)
  bend = if feeling >= opinion.warm {
    fond_bend(teller, told, roll)
  } else if feeling <= opinion.cool {
    spiteful_bend(feeling, roll)
  } else {
    habitual_bend(teller.who, told, roll)
  }

  if told.bent(bend) == told { :faithful } else { bend }
}

fn fond_bend(teller: Mind, told: Story, roll: Roll) -> Bend {
  if roll < 40 and told.tone < 0 and told.topic is :deed(_) and worst_enemy(teller) is some(enemy) {
    return :blamed(enemy)
  }

  if roll < 65 { :softened } else { :faithful }
}

fn spiteful_bend(feeling: Int, roll: Roll) -> Bend {
  odds = if feeling <= opinion.hostile { 75 } else { 40 }
  if roll < odds { :soured } else { :faithful }
}

fn habitual_bend(teller: Person, told: Story, roll: Roll) -> Bend {
  match teller.tongue {
    :tall if roll < 60 => :embroidered
    :sharp if roll < 30 => :darkened
    :woolly
      if roll < 40
        and told.about.sibling() is some(sibling)
        and sibling != teller
        and not told.mentions(sibling) => :muddled(sibling)
    else => :faithful
  }
}

pub fn worst_enemy(thinker: Mind) -> Person? {
  others = folk.villagers.filter(other => not other.is_kin(thinker.who))
  enemy = try others.min_by(other => liking(thinker, other))
  if liking(thinker, enemy) <= opinion.cool { enemy } else { none }
}

// Recent hearsay about somebody that they haven't yet put to that person.
pub fn fresh_hearsay(asker: Mind, subject: Person) -> List<Belief> {
  claim every belief in result { asker.beliefs.has(belief) and belief.story.about == subject }
  claim every belief in result { belief.basis is :heard(_, _) }

  asker.beliefs.filter(
    belief => belief.story.about == subject
      and belief.story.topic is :deed(_) | :feeling(_)
      and belief.basis is :heard(teller, _)
      and teller != subject
      and asker.credence(belief) > 0
      and asker.age_of(belief) < mind.fading_time
      and not asker.has_told(belief, subject)
  )
}

// The taller the tale, the likelier they are to ask about it when they meet its subject.
pub fn confronting_chance(told: Story) -> Int { [5, 30, 75][told.tone.abs() - 1] }

// Whether a story of themselves is near enough to let stand. Talk of a feeling is, if they have
// come to feel that way by now, so a lie can come true.
pub fn owns_up(subject: Mind, told: Story) -> Bool {
  if subject.beliefs.any(belief => belief.basis is :seen and is_much_the_same(belief.story, told)) {
    return true
  }

  :feeling(other) = told.topic else return false
  if told.tone > 0 {
    liking(subject, other) >= opinion.warm
  } else {
    liking(subject, other) <= opinion.cool
  }
}

fn is_much_the_same(one: Story, other: Story) -> Bool {
  if one.about != other.about or (one.tone > 0) != (other.tone > 0) { return false }
  if (one.tone - other.tone).abs() > 1 { return false }
  match (one.topic, other.topic) {
    (:deed(tale), :deed(other_tale)) => tale.virtue == other_tale.virtue
    else => one.topic == other.topic
  }
}
